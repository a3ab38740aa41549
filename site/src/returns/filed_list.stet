// The returns that have been filed, the newest first.
import fields
import time
import extra/data_table
import ../desk
import ../words
import ../rules/returns { Return }
import ../rules/units { Money }

// The fields that the table sorts by. The period goes by its last day.
data Row { position: Int, reference: Text, period: time.Date, duty: Money, is_settled: Bool }
Row is fields.Fields

fn row_of(position: Int, filed: Return) -> Row {
  Row {
    position,
    reference: filed.reference,
    period: filed.report.last_day,
    duty: filed.report.duty(),
    is_settled: filed.is_settled,
  }
}

pub view SettledBadge(is_settled: Bool) {
  <span class="badge" class.success={is_settled}>
    if is_settled { "Settled" } else { "Unsettled" }
  </span>
}

pub view FiledList() {
  live rows = List.filled_by(desk.book.returns.size, i => row_of(i, desk.book.returns[i]))
  live columns = [
    data_table.column("reference", "Return", cell_class: "wrap"),
    data_table.column("period", "Period"),
    data_table.column("duty", "Duty", numeric: true),
    data_table.column("is_settled", "Status"),
  ]
  live table = data_table.table(@rows, row => "{row.position}", @columns, default_sort: "-period")

  <section class="filed">
    <h2>"Filed returns"</h2>
    <p class="muted">"Only the latest can be withdrawn, and only while it's unsettled."</p>
    <data_table.Table table={@table} label="Filed returns" empty="No return has been filed yet.">
      view cell(row, field) {
        filed = desk.book.returns.get(row.position) else return
        match field {
          "reference" => <a class="row-link" href="/returns/{row.position + 1}">{row.reference}</a>
          "period" => "{words.period(filed.report)}"
          "duty" => "{words.charge(row.duty, filed.report.currency)}"
          else => <SettledBadge is_settled={row.is_settled}/>
        }
      }
    </data_table.Table>
    if @table.page_count > 1 { <data_table.Footer table={@table}/> }
  </section>
}
