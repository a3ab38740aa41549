// One lot's own screen, which also prints as its statement.
import icons { Icon }
import locale
import time
import ../desk
import ../forms/entry_dialog { edit_entry, sell_rest }
import ../lot_parts { Legend, LotBar, Part, StatusBadge, amount_of }
import ../rules/duty { suspended }
import ../rules/forecast { Outlook }
import ../rules/units { LotId }
import ../shell { Shell }
import ../words
import ./lot_tables { Remedies, Statement }

view LotScreen(id: Int) at "/lots/{id}" in Shell {
  live found = desk.outlooks.first_where(it => it.lot.id == LotId(id))

  if @found is some(outlook) {
    <title>"{outlook.lot.arrival.reference} · Drawdown"</title>
    <Heading outlook={outlook}/>
    <Verdict outlook={outlook}/>
    <div class="columns"><Balance outlook={outlook}/><DutySplit outlook={outlook}/></div>
    <Remedies outlook={outlook}/>
    <Statement lot={outlook.lot}/>
  } else {
    <title>"Not found · Drawdown"</title>
    <div class="empty">
      <h1>"This lot isn't in the book."</h1><a href="/">"Go to the overview"</a>
    </div>
  }
}

view Heading(outlook: Outlook) {
  arrival = outlook.lot.arrival

  <header>
    <hgroup>
      <h1>"Lot {arrival.reference} " <StatusBadge status={outlook.status}/></h1>
      <p>
        "{words.stock(arrival.quantity, arrival.material)} · arrived {locale.date(arrival.date)} · due out {locale.date(outlook.lot.deadline)}"
        if not desk.book.permit.number.is_blank() { " · permit {desk.book.permit.number}" }
      </p>
    </hgroup>
    <div class="row screen-only">
      <button on.click={edit_entry(:arrival, :arrival(outlook.lot.id))}>
        <Icon name={icons.pencil}/>"Edit or extend"
      </button>
      <button on.click={Window.print()}><Icon name={icons.printer}/>"Print"</button>
    </div>
  </header>
}

fn verdict(outlook: Outlook) -> Text {
  overstays = words.estimate(outlook.projection.overstays, outlook.lot.arrival.material)
  when = words.countdown(outlook.days_left)
  if outlook.clears_on is some(date) {
    spare = words.days(time.days_between(date, outlook.lot.deadline))
    return "At the recent pace it clears by {locale.date(date)}, with {spare} to spare."
  }

  match outlook.status {
    :overdue => "Its deadline passed {when}. Exports can't draw on what's left, which owes {words.money(outlook.duty.overdue)}."
    :at_risk => "It's due out {when}. At the recent pace {overstays} will overstay, and owe {words.money(outlook.duty.at_risk)}."
    else => "Nothing is left of it."
  }
}

view Verdict(outlook: Outlook) {
  <div class="verdict card">
    <div class="row">
      <p>{verdict(outlook)}</p>
      if outlook.status == :overdue {
        <button class="end screen-only" on.click={sell_rest(outlook.lot.id)}>
          "Sell the rest locally"
        </button>
      }
    </div>
    <LotBar outlook={outlook}/>
    <Legend parts={Part.all.filter(part => amount_of(part, outlook) > 0)}/>
  </div>
}

view Balance(outlook: Outlook) {
  (lot, material) = (outlook.lot, outlook.lot.arrival.material)

  <section>
    <h2>"Material"</h2>
    <dl class="account balance">
      for part in [Part.exported, :scrapped, :sold] {
        <div>
          <dt><span class="swatch part-{part.name}"></span>{part.label}</dt>
          <dd>{words.quantity(amount_of(part, outlook), material)}</dd>
        </div>
      }
      <div>
        <dt><span class="swatch remaining"></span>"Remaining"</dt>
        <dd>{words.quantity(lot.remaining, material)}</dd>
      </div>
      <div><dt>"Imported"</dt><dd>{words.quantity(lot.arrival.quantity, material)}</dd></div>
    </dl>
  </section>
}

view DutySplit(outlook: Outlook) {
  (split, arrival) = (outlook.duty, outlook.lot.arrival)

  <section>
    <h2>"Duty"</h2>
    <dl class="account duty">
      <div><dt>"Cleared"</dt><dd>{words.money(split.cleared)}</dd></div>
      <div><dt>"Payable"</dt><dd>{words.money(split.payable)}</dd></div>
      <div><dt>"On track"</dt><dd>{words.money(split.on_track)}</dd></div>
      <div>
        <dt>
          if outlook.status == :overdue { "Overdue" } else { "At risk" }
        </dt>
        <dd>{words.money(split.at_risk + split.overdue)}</dd>
      </div>
      <div>
        <dt>"{words.rate(arrival.duty_rate)} of {words.money(arrival.value)}"</dt>
        <dd>{words.money(suspended(arrival))}</dd>
      </div>
    </dl>
  </section>
}
