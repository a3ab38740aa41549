// The tables of a draft or a filed return. They're plain ones, since they have to print whole and
// in one order. They read nothing from the book, which may since have been edited or converted.
import locale
import ../words
import ../rules/journal { Kind }
import ../rules/permit { Currency }
import ../rules/returns { LotLabel, Report, Row, in_order }
import ../rules/units { LotId }

pub view ReportTables(report: Report) {
  <Lots report={report}/>
  <Corrections title="Corrections" rows={report.rows} currency={report.currency}/>
  <Movements rows={report.rows}/>
}

view Sheet(label: Str, columns: [Str], figures: [Str], children: view()) {
  <div class="sheet" tabindex="0" role="region" aria-label={label}>
    <table>
      <thead>
        <tr>
          for heading in columns { <th>{heading}</th> }
          for heading in figures { <th class="number">{heading}</th> }
        </tr>
      </thead>
      children()
    </table>
  </div>
}

view LotCell(lot: LotLabel) {
  <td class="name">
    <span class="two-lines">{lot.reference}" "<small>"{lot.material}, {lot.unit}"</small></span>
  </td>
}

view Lots(report: Report) {
  live lots = in_order(report.rows)

  <section class="balances">
    <h2>"Lots"</h2>
    <Sheet
      label="Lots"
      columns={["Lot"]}
      figures={[
        "Opening", "Corrections", "Arrived", "Exported", "Scrapped", "Sold", "Closing", "Duty",
      ]}
    >
      <tbody>
        for id in @lots key id {
          row = report.rows.get(id) else continue
          <tr>
            <LotCell lot={row.lot}/>
            <td class="number">{words.number(row.opening)}</td>
            <td class="number">
              if row.corrected() > 0 { "+" } {words.number(row.corrected())}
            </td>
            for kind in Kind.all { <td class="number">{words.number(row.moved(kind))}</td> }
            <td class="number">
              {words.number(row.closing())}
              if row.is_overdue { " " <small class="mark danger">"Overdue"</small> }
            </td>
            <td class="number">{words.charge(row.duty, report.currency)}</td>
          </tr>
        }
        if @lots.is_empty() {
          <tr><td class="muted" colspan="9">"No lot has anything to report."</td></tr>
        }
      </tbody>
      <tfoot>
        <tr>
          <th colspan="8" scope="row">"Total duty"</th>
          <td class="number">{words.charge(report.duty(), report.currency)}</td>
        </tr>
      </tfoot>
    </Sheet>
  </section>
}

pub view Corrections(title: Str, rows: Map<LotId, Row>, currency: Currency) {
  live lots = in_order(rows).filter(id => rows[id].is_corrected())

  <section class="corrections">
    <h2>{title}</h2>
    if @lots.is_empty() {
      <p class="muted">"There's nothing to correct."</p>
    } else {
      <Sheet
        label={title}
        columns={["Lot", "Date", "Reference", "Entry"]}
        figures={["Reported", "Present"]}
      >
        <tbody>
          for id in @lots key id {
            row = rows.get(id) else continue
            for i, it in row.corrections key i {
              <tr>
                <LotCell lot={row.lot}/>
                <td>{locale.date(it.entry.date)}</td>
                <td class="name">{it.entry.reference}</td>
                <td>{it.entry.kind.label}</td>
                <td class="number">{words.number(it.reported.abs())}</td>
                <td class="number">{words.number(it.present.abs())}</td>
              </tr>
            }
            if row.duty_correction is some(duty) {
              <tr>
                <LotCell lot={row.lot}/>
                <td></td>
                <td></td>
                <td>"Duty"</td>
                <td class="number">{words.charge(duty.reported, currency)}</td>
                <td class="number">{words.charge(duty.present, currency)}</td>
              </tr>
            }
          }
        </tbody>
      </Sheet>
    }
  </section>
}

view Movements(rows: Map<LotId, Row>) {
  live lots = in_order(rows).filter(id => not rows[id].lines.is_empty())

  <section class="movements">
    <h2>"Arrivals and draws"</h2>
    if @lots.is_empty() {
      <p class="muted">"Nothing arrived or was drawn in this period."</p>
    } else {
      <Sheet
        label="Arrivals and draws"
        columns={["Lot", "Date", "Reference", "Entry"]}
        figures={["Amount", "Balance"]}
      >
        <tbody>
          for id in @lots key id {
            row = rows.get(id) else continue
            for i, line in row.lines key i {
              <tr>
                <td class="name">{row.lot.reference}</td>
                <td>{locale.date(line.date)}</td>
                <td class="name">{line.reference}</td>
                <td class="name">
                  {line.kind.label} if not line.product.is_empty() { " of {line.product}" }
                </td>
                <td class="number">"{words.number(line.amount)} {row.lot.unit}"</td>
                <td class="number">"{words.number(line.balance)} {row.lot.unit}"</td>
              </tr>
            }
          }
        </tbody>
      </Sheet>
    }
  </section>
}
