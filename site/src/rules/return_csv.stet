// A filed return for a spreadsheet, as four tables one below another.
import csv
import ./returns { Report, Return, day_after, in_order }

// It leaves out whether the return is settled, so that the file is the same whenever it's made.
pub fn return_csv(filed: Return) -> Text {
  report = filed.report
  tables = [heading(filed), balances(report), corrections(report), movements(report)]

  // Excel needs this mark to read the file as UTF-8.
  "\u{feff}{tables.join("\r\n")}"
}

fn heading(filed: Return) -> Text {
  report = filed.report
  var out = csv.Writer.for_people(',', [:words, :words, :words])
  out.write_row(["Return", "Holder", "Permit", "First day", "Last day", "Currency", "Total duty"])
  out.write_row([
    filed.reference,
    report.holder,
    report.permit_number,
    if report.after is some(after) { "{day_after(after)}" } else { "" },
    "{report.last_day}",
    report.currency,
    "{report.duty()}",
  ])
  out.take_text()
}

fn balances(report: Report) -> Text {
  var out = csv.Writer.for_people(',', [:words, :words, :words])
  out.write_row([
    "Lot", "Material", "Unit", "Opening", "Corrections", "Arrived", "Exported", "Scrapped", "Sold",
    "Closing", "Duty", "Mark",
  ])
  for id in in_order(report.rows) {
    row = report.rows[id]
    out.write_row([
      row.lot.reference,
      row.lot.material,
      row.lot.unit,
      "{row.opening}",
      "{row.corrected()}",
      "{row.moved(:arrival)}",
      "{row.moved(:exported)}",
      "{row.moved(:scrapped)}",
      "{row.moved(:sold)}",
      "{row.closing()}",
      "{row.duty}",
      if row.is_overdue { "Overdue" } else { "" },
    ])
  }

  out.take_text()
}

fn corrections(report: Report) -> Text {
  var out = csv.Writer.for_people(',', [:words, :words, :words, :general, :words, :words])
  out.write_row([
    "Lot", "Material", "Unit", "Date", "Correction", "Reference", "Reported", "Present",
  ])
  for id in in_order(report.rows) {
    (row, lot) = (report.rows[id], report.rows[id].lot)
    for it in row.corrections {
      out.write_row([
        lot.reference,
        lot.material,
        lot.unit,
        "{it.entry.date}",
        "{it.entry.kind.label}",
        it.entry.reference,
        "{it.reported.abs()}",
        "{it.present.abs()}",
      ])
    }

    if row.duty_correction is some(duty) {
      out.write_row([
        lot.reference,
        lot.material,
        report.currency,
        "",
        "Duty",
        "",
        "{duty.reported}",
        "{duty.present}",
      ])
    }
  }

  out.take_text()
}

fn movements(report: Report) -> Text {
  var out = csv.Writer.for_people(',', [:words, :words, :words, :general, :words, :words, :words])
  out.write_row([
    "Lot", "Material", "Unit", "Date", "Kind", "Reference", "Product", "Amount", "Balance",
  ])
  for id in in_order(report.rows) {
    lot = report.rows[id].lot
    for it in report.rows[id].lines {
      out.write_row([
        lot.reference,
        lot.material,
        lot.unit,
        "{it.date}",
        "{it.kind.label}",
        it.reference,
        it.product,
        "{it.amount}",
        "{it.balance}",
      ])
    }
  }

  out.take_text()
}
