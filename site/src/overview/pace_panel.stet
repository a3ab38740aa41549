// The export pace behind the forecast, and a slider that tries another.
import locale
import ../desk
import ../desk/calendar
import ../words
import ../rules/forecast { safe_percent }
import ../rules/pace { Percent }

pub view PacePanel(edit percent: Percent) {
  live safe = safe_percent(desk.book, desk.ledger.lots, desk.pace, calendar.today)
  live busiest = desk.pace.pieces.map((id, count) => (id, count)).sorted_by(((_, count)) => -count)

  <section class="pace">
    <h2>"Export pace"</h2>
    if @busiest.is_empty() {
      <p class="muted">
        "No goods were exported in the last {words.days(desk.pace.days)}, so the forecast expects none."
      </p>
    } else {
      <p class="muted">
        "Pieces in 30 days, "
        if @percent == 100 { "going by" } else { "at {@percent}% of" }
        " the last {desk.pace.days}."
      </p>
      <ul class="list">
        for (id, count) in @busiest key id {
          monthly = F64(count) * 30.0 / F64(desk.pace.days) * F64(@percent) / 100.0
          <li>
            <div>{desk.book.products.get(id)?.name else ""}</div>" "
            <b>{locale.number(monthly, max_decimals: 1)}</b>
          </li>
        }
      </ul>
      <div class="card what-if">
        <label>
          <span>"What if exports ran at " <b>"{@percent}%"</b> " of this pace?"</span>
          <input type="range" aria-label="Pace" min="0" max="300" value={edit @percent}/>
        </label>
        <p class="safe">
          match @safe {
            some(0) => "No unexpired stock is waiting to leave."
            some(enough) => "At {enough}% or more, every unexpired lot clears."
            none => "Even three times the pace leaves a lot at risk."
          }
        </p>
        <div class="row">
          if @safe is some(enough) and enough > 0 {
            <button class="small" disabled={@percent == enough} on.click={@percent = enough}>
              "Try {enough}%"
            </button>
          }
          <button class="small" disabled={@percent == 100} on.click={@percent = 100}>
            "Reset"
          </button>
        </div>
      </div>
    }
  </section>
}
