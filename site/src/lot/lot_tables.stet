// The tables on a lot's screen.
import fields
import locale
import extra/data_table
import ../desk
import ../desk/calendar
import ../words
import ../rules/forecast { Outlook, remedies }
import ../rules/lots { Lot }
import ../rules/statement { Line, statement }
import ../rules/units { Amount }

data RemedyRow { product: Text, per_piece: Amount, outright: Int?, extra: Int }
RemedyRow is fields.Fields

pub view Remedies(outlook: Outlook) {
  live rows = remedies(desk.book, desk.outlooks, outlook, desk.pace, calendar.today)
    .map(it => RemedyRow {
      product: desk.book.products[it.product].name,
      per_piece: it.per_piece,
      outright: it.outright,
      extra: it.extra,
    })

  live columns = [
    data_table.column("product", "Product"),
    data_table.column("per_piece", "In each piece"),
    data_table.column("outright", "Pieces to clear it today"),
    data_table.column("extra", "Or on top of the pace, by the deadline"),
  ]
  live table = data_table.table(@rows, row => row.product, @columns)

  if outlook.status is :overdue | :closed { return }
  <section class="remedies">
    <h2>"What would clear it"</h2>
    <p class="muted">
      "Any one row is enough. Exports draw on the earliest deadline first, so each count includes what the unexpired lots ahead of this one need. It only saves those if it leaves by their deadlines too."
      if desk.book.products.any((_, it) => it.recipe_for(calendar.today) != it.latest_recipe()) {
        " A recipe that was changed today applies from tomorrow, so today's pieces go by the one before."
      }
    </p>
    <data_table.Table
      table={@table}
      label="What would clear it"
      empty="No product's recipe uses this material now."
    >
      view cell(row, field) {
        match field {
          "product" => "{row.product}"
          "per_piece" => "{words.quantity(row.per_piece, outlook.lot.arrival.material)}"
          "outright" => if row.outright is some(pieces) { "{locale.number(pieces)}" } else { "–" }
          else => if row.extra > 0 {
            <b>"{locale.number(row.extra)} more"</b>
          } else {
            "None needed"
          }
        }
      }
    </data_table.Table>
    if @table.page_count > 1 { <data_table.Footer table={@table}/> }
  </section>
}

// A statement has to print whole, and its balances only make sense in one order. So it's a plain
// table, with no pages or sorting.
pub view Statement(lot: Lot) {
  live lines = statement(desk.book, lot)

  <section class="statement">
    <h2>"Statement"</h2>
    <div class="scrolls" tabindex="0" role="region" aria-label="Statement">
      <table>
        <thead>
          <tr>
            <th>"Date"</th>
            <th>"Reference"</th>
            <th>"Entry"</th>
            <th class="number">"Amount"</th>
            <th class="number">"Balance"</th>
          </tr>
        </thead>
        <tbody>
          for i, line in @lines key i {
            <tr>
              <td>{locale.date(line.date)}</td>
              <td>{line.reference}</td>
              <td>
                {line.kind.label} if not line.product.is_empty() { " of {line.product}" }
              </td>
              <td class="number">{words.quantity(line.amount, lot.arrival.material)}</td>
              <td class="number">{words.quantity(line.balance, lot.arrival.material)}</td>
            </tr>
          }
        </tbody>
      </table>
    </div>
  </section>
}
