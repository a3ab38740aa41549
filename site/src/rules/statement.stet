// A lot's draws with a running balance, as customs would ask to see them.
import csv
import time
import ./book { Book }
import ./journal { Kind, kind_of }
import ./lots { Lot }
import ./units { Amount }

pub data Line {
  date: time.Date,
  kind: Kind,
  reference: Text,
  product: Text,
  amount: Amount,
  balance: Amount,
}

// The first line is the arrival. The others are negative, and run by their entries' dates and then
// as they were logged, which needn't be the order in which they drew on the lot.
pub fn statement(book: Book, lot: Lot) -> List<Line> {
  var balance: Amount = lot.arrival.quantity
  (date, reference) = (lot.arrival.date, lot.arrival.reference)
  var lines: List<Line> = [
    Line { date, kind: :arrival, reference, product: "", amount: balance, balance },
  ]
  for draw in lot.draws.sorted_by(it => (it.need.date.day_number(), Int(it.need.outflow))) {
    outflow = book.outflows[draw.need.outflow]
    balance -= draw.amount
    lines.push(Line {
      date: outflow.date,
      kind: kind_of(outflow.fate),
      reference: outflow.reference,
      product: if outflow.contents is :goods(goods) {
        book.products[goods.product].name
      } else {
        ""
      },
      amount: -draw.amount,
      balance,
    })
  }

  lines
}

// The statements of all these lots, one after another, for a spreadsheet.
pub fn statements_csv(book: Book, lots: [Lot]) -> Text {
  var out =
    csv.Writer.for_people(',', [:words, :words, :words, :general, :general, :words, :words, :words])
  out.write_row([
    "Lot", "Material", "Unit", "Deadline", "Date", "Kind", "Reference", "Product", "Amount",
    "Balance",
  ])
  for lot in lots {
    material = book.materials[lot.arrival.material]
    for it in statement(book, lot) {
      out.write_row([
        lot.arrival.reference,
        material.name,
        material.unit,
        "{lot.deadline}",
        "{it.date}",
        "{it.kind.label}",
        it.reference,
        it.product,
        "{it.amount}",
        "{it.balance}",
      ])
    }
  }

  // Excel needs this mark to read the file as UTF-8.
  "\u{feff}{out.take_text()}"
}
