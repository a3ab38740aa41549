// Every lot, with where it's heading.
import browser
import fields
import icons { Icon }
import locale
import time
import extra/data_table { DataTable, FilterOption }
import ../desk
import ../desk/calendar
import ../lot_parts { Legend, LotBar, Part, StatusBadge }
import ../words
import ../rules/forecast { Outlook, Status, remedies }
import ../rules/statement { statements_csv }
import ../rules/units { Amount, Money }

// The fields that the table sorts and searches by. `position` finds the rest in the outlooks.
data Row {
  position: Int,
  lot: Text,
  material: Text,
  status: Status,
  deadline: time.Date,
  remaining: Amount,
  exposed: Money,
}

Row is fields.Fields

fn row_of(position: Int, outlook: Outlook) -> Row {
  Row {
    position,
    lot: outlook.lot.arrival.reference,
    material: desk.book.materials[outlook.lot.arrival.material].name,
    status: outlook.status,
    deadline: outlook.lot.deadline,
    remaining: outlook.lot.remaining,
    exposed: outlook.duty.at_risk + outlook.duty.overdue,
  }
}

pub view LotsTable(outlooks: List<Outlook>) {
  var shows_closed = false

  live closed = outlooks.count(it => it.status == :closed)
  live rows = List
    .filled_by(outlooks.size, i => row_of(i, outlooks[i]))
    .filter(row => @shows_closed or row.status != :closed)
  live columns = [
    data_table.column("lot", "Lot", also_shows: ["material"]),
    data_table.column("deadline", "Deadline"),
    data_table.column("bar", "Drawdown", sortable: false, has_data: false),
    data_table.column("remaining", "Remaining", numeric: true),
    data_table.column("exposed", "Duty exposed", numeric: true),
    data_table.column("status", "Status"),
    data_table.column("outlook", "Outlook", sortable: false, has_data: false),
  ]
  live table = data_table.table(@rows, row => "{row.position}", @columns, default_sort: "deadline")

  <section class="lots">
    <header>
      <h2>"Lots"</h2>
      <Legend parts={Part.all}/>
    </header>
    <DataTable table={@table} label="Lots" empty="Every lot is closed.">
      view filters() {
        <label>
          <input type="checkbox" checked={edit @shows_closed}/>"Show closed lots ({@closed})"
        </label>
      }
      view buttons() {
        <button class="ghost" on.click={download_statements()}>
          <Icon name={icons.download}/>"Download statements"
        </button>
      }
      view cell(row, field) {
        outlook = outlooks.get(row.position) else return
        match field {
          "lot" => <span class="two-lines">
            <a class="row-link" href="/lots/{Int(outlook.lot.id)}">{row.lot}</a>" "
            <small>{row.material}</small>
          </span>
          "deadline" => <span class="two-lines">
            {locale.date(row.deadline)}" "<small>{words.countdown(outlook.days_left)}</small>
          </span>
          "bar" => <LotBar outlook={outlook}/>
          "remaining" => "{words.quantity(row.remaining, outlook.lot.arrival.material)}"
          "exposed" => {
            if row.exposed > 0 { "{words.money(row.exposed)}" } else { "–" }
          }
          "status" => <StatusBadge status={row.status}/>
          else => "{outlook_text(outlooks, outlook)}"
        }
      }
    </DataTable>
  </section>
}

fn outlook_text(outlooks: [Outlook], outlook: Outlook) -> Text {
  if outlook.clears_on is some(date) { return "Clears by {locale.date(date)}" }
  match outlook.status {
    :at_risk => match remedies(desk.book, outlooks, outlook, desk.pace, calendar.today).first() {
      some(remedy) => "Needs {words.extra_goods(remedy)}"
      none => "No recipe uses it"
    }
    :overdue => "Too late to export"
    else => "–"
  }
}

fn download_statements() {
  Files.download(
    File([statements_csv(desk.book, desk.ledger.lots)], "statements-{calendar.today}.csv")
  )
}
