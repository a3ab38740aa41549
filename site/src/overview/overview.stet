// The first screen, which says how the permit stands today.
import locale
import ../desk
import ../desk/calendar
import ../forms/entry_dialog { AddButtons }
import ../shell { Shell }
import ../words
import ../rules/forecast { Outlook, Status, forecast, total_duty }
import ../rules/pace { Percent }
import ../rules/returns { paid }
import ./first_steps { FirstSteps }
import ./lots_table { LotsTable }
import ./pace_panel { PacePanel }
import ./stock_panel { StockPanel }

view Overview() at "/" in Shell {
  permit = desk.book.permit

  <title>"Drawdown"</title>
  <header>
    <hgroup>
      <h1>
        {if permit.holder.is_blank() { "Your permit" } else { permit.holder }}
      </h1>
      <p>
        if not permit.number.is_blank() { "Permit {permit.number} · " }
        "{permit.months.with_noun("month", "months")} to export · {locale.date(calendar.today, :long)}"
      </p>
    </hgroup>
    <AddButtons/>
  </header>
  if not desk.waiting.is_empty() {
    <p class="notice waiting">
      "{desk.waiting.size.with_noun("lot has", "lots have")} corrections waiting for the next return."
      <a class="button small" href="/returns">"See the corrections"</a>
    </p>
  }
  if desk.book.arrivals.is_empty() {
    // What was paid on lots that have all been removed is still a credit.
    if not desk.book.returns.is_empty() { <Totals outlooks={[]} percent={100}/> }
    <FirstSteps/>
  } else {
    <Standing/>
  }
}

// A pace that's being tried lasts only while this is shown, so no other screen is affected by it.
view Standing() {
  var percent: Percent = 100

  live outlooks = forecast(desk.book, desk.ledger.lots, desk.pace, @percent, calendar.today)
  live short = desk.ledger.short_outflows().size

  <Totals outlooks={@outlooks} percent={@percent}/>
  if @short > 0 {
    <p class="notice unmatched">
      "{@short.with_noun("entry needs", "entries need")} more material than the eligible lots had. An arrival may be missing, or the rest may have been bought locally."
      <a class="button small" href="/log?unmatched=true">"Review"</a>
    </p>
  }
  <div class="columns">
    <StockPanel outlooks={@outlooks} percent={@percent}/>
    <PacePanel percent={edit @percent}/>
  </div>
  <LotsTable outlooks={@outlooks}/>
}

fn lots_that_are(status: Status, outlooks: [Outlook]) -> Text {
  outlooks.count(it => it.status == status).with_noun("lot", "lots")
}

view Totals(outlooks: List<Outlook>, percent: Percent) {
  live duty = total_duty(outlooks)
  live settled = paid(desk.book.returns)
  live unpaid = @duty.payable - @settled

  <dl class="totals">
    <div class="at-risk" class.is-zero={@duty.at_risk == 0}>
      <dt>
        "Duty at risk" if percent != 100 { " at {percent}% of the pace" }
      </dt>
      <dd class.is-long={@duty.at_risk >= 1_000_000}>{words.money(@duty.at_risk)}</dd>
      <dd>"{lots_that_are(:at_risk, outlooks)} heading past the deadline"</dd>
    </div>
    <div class="overdue" class.is-zero={@duty.overdue == 0}>
      <dt>"Overdue"</dt>
      <dd>{words.money(@duty.overdue)}</dd>
      <dd>"{lots_that_are(:overdue, outlooks)} past it already"</dd>
    </div>
    <div>
      <dt>"Payable"</dt>
      <dd>{words.money(@duty.payable)}</dd>
      <dd>"on local sales and scrap"</dd>
      <dd class="payment">"{words.money(@settled)} paid"</dd>
      <dd class="payment">
        "{words.money(@unpaid.abs())} {if @unpaid < 0 { "credit" } else { "still to pay" }}"
      </dd>
    </div>
    <div>
      <dt>"On track"</dt>
      <dd>{words.money(@duty.on_track)}</dd>
      <dd>"on stock that leaves in time"</dd>
    </div>
    <div>
      <dt>"Cleared"</dt>
      <dd>{words.money(@duty.cleared)}</dd>
      <dd>"by exports and free scrap"</dd>
    </div>
  </dl>
}
