// The screen that drafts the next return, and lists the filed ones.
import locale
import time
import ../desk
import ../desk/calendar
import ../forms/form_parts { Field }
import ../shell { Shell }
import ../words
import ../rules/drafting { draft }
import ../rules/returns { Report, day_after, last_filed_day }
import ../rules/units { Day }
import ./filed_list { FiledList }
import ./filing_form { FilingForm }
import ./report_tables { Corrections, ReportTables }

type Drafted = no_day | refused(message: Text) | ready(Report)

fn draft_to(last_day: time.Date?) -> Drafted {
  date = last_day else return :no_day
  day = Day.of(date) else return :refused("Enter a year from 1990 to 2199.")
  :ready(draft(desk.book, desk.ledger.lots, day, calendar.today) catch refusal {
    return :refused(refusal.message)
  })
}

// The last day is in the address, so that Back returns to the draft after a look at the log.
view Returns(edit last_day: time.Date? = none) at "/returns" in Shell {
  live drafted = draft_to(@last_day)
  live report = if @drafted is :ready(found) { some(found) } else { none }

  <title>"Returns · Drawdown"</title>
  <header>
    <hgroup>
      <h1>"Returns"</h1>
      <p>
        "A filed return never changes. If the book drifts from what it reported, the next one carries the corrections."
      </p>
    </hgroup>
  </header>
  <section class="next">
    <h2>"Next return"</h2>
    <div class="fields">
      <div class="field">
        <Field label="Last day" hint={start_hint()}>
          <input type="date" value={edit @last_day}/>
        </Field>
        if @drafted is :refused(message) {
          <small class="field-error" role="alert">{message}</small>
        }
      </div>
      <FilingForm report={@report} on.filed={@last_day = none}/>
    </div>
    if @report is some(report) {
      <p class="period"><span class="badge">"Draft"</span>" {words.caption(report)}"</p>
    }
  </section>
  if @report is some(report) {
    <ReportTables report={report}/>
  } else if not desk.waiting.is_empty() {
    <Corrections
      title="Corrections waiting"
      rows={desk.waiting}
      currency={desk.book.permit.currency}
    />
  }
  <FiledList/>
}

fn start_hint() -> Text {
  after =
    last_filed_day(desk.book.returns) else return "The first return has everything up to this day."
  "The period starts on {locale.date(day_after(after))}."
}
