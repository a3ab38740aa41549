// Compares the forecast and the duty with a model, which exports at the pace one day at a time.
import time
import ./book { Book }
import ./entries { Goods, Outflow }
import ./fixtures { day, send }
import ./forecast { Status, forecast, remedies, safe_percent }
import ./ledger { replay }
import ./model { Outcome, deadline_of, in_each, lots_in_order, play }
import ./pace { Percent, recent_pace }
import ./permit { PaceDays, Permit }
import ./plans { Plan, Stuff, amount_of, day_of, lot_id, number_of }
import ./units { Count, LotId, ProductId }

// Today is so many days after March 1.
type Later = Int where 0 <= it <= 45

fn today_at(later: Later) -> time.Date { day_of(301).plus_days(later) else panic("a date") }

// The halves of a material that the recent exports would take by the latest recipes, and in how
// many days.
fn recent_use(plan: Plan, stuff: Stuff, pace_days: PaceDays, today: time.Date) -> (Int, Int) {
  first = (plan.lots.map(it => it.on) + plan.log.map(it => it.on)).min() else panic("it has a lot")
  days = min(pace_days, max(time.days_between(day_of(number_of(first)), today) + 1, 30))
  var halves = 0
  for entry in plan.log {
    :goods(ware, count, _) = entry.load else continue
    date = day_of(number_of(entry.on))
    if entry.fate == :exported and date <= today < (date.plus_days(days) else panic("a date")) {
      halves += count * in_each(plan, ware, 1231, stuff)
    }
  }

  (halves, days)
}

// What each lot is left with, in an Amount's smallest units, and the day on which it was emptied.
data Ending { left: Int, emptied_on: time.Date? = none }

fn endings(plan: Plan, pace_days: PaceDays, percent: Percent, today: time.Date) -> List<Ending> {
  outcome = play(plan)
  var lots = List.filled_by(plan.lots.size, lot => Ending {
    left: amount_of(outcome.taken(lot, none)).units,
  })

  for stuff in Stuff.all {
    (halves, days) = recent_use(plan, stuff, pace_days, today)
    queue = lots_in_order(plan).filter(lot => plan.lots[lot].stuff == stuff)
    dues = queue.map(lot => day_of(deadline_of(plan, plan.lots[lot])))
    var so_far = 0
    for passed in 1..=92 {
      date = today.plus_days(passed) else panic("a date")
      var wanted = amount_of(halves).units * percent * passed / (days * 100) - so_far
      so_far += wanted
      for at, lot in queue {
        taken = if date <= dues[at] { min(wanted, lots[lot].left) } else { 0 }
        wanted -= taken
        lots[lot].left -= taken
        if taken > 0 and lots[lot].left == 0 { lots[lot].emptied_on = date }
      }
    }
  }

  lots
}

test "each lot overstays, or clears on the day, as the model says" (
  plan: Plan,
  pace_days: PaceDays,
  percent: Percent,
  later: Later,
) {
  var book = plan.book()
  book.save_permit(Permit { ..book.permit, pace_days })
  today = today_at(later)
  outlooks = forecast(book, replay(book).lots, recent_pace(book, today), percent, today)
  (outcome, ends) = (play(plan), endings(plan, pace_days, percent, today))
  expect outlooks.size == plan.lots.size
  for lot, end in ends {
    found = outlooks.first_where(it => it.lot.id == lot_id(lot)) else panic("a lot is missing")
    due = day_of(deadline_of(plan, plan.lots[lot]))
    status: Status = if outcome.taken(lot, none) == 0 {
      :closed
    } else if due < today {
      :overdue
    } else if end.left > 0 {
      :at_risk
    } else {
      :on_track
    }

    expect found.status == status
    expect found.days_left == time.days_between(today, due)
    expect found.projection.overstays.units == end.left
    expect found.clears_on == end.emptied_on
  }
}

test "the safe pace is the lowest at which no lot is at risk" (plan: Plan, later: Later) {
  (book, today) = (plan.book(), today_at(later))
  (lots, pace) = (replay(book).lots, recent_pace(book, today))
  percents = List.filled_by(301, n => Percent.of(n) else panic("it's up to 300"))
  expect safe_percent(book, lots, pace, today) == percents.first_where(
    percent => forecast(book, lots, pace, percent, today).all(it => it.status != :at_risk)
  )
}

fn is_cleared_by(
  take book: Book,
  lot: LotId,
  product: ProductId,
  pieces: Int,
  on: time.Date,
) -> Bool {
  if Count.of(pieces) is some(count) {
    goods = Goods { product, count }
    send(edit book, Outflow {
      reference: "EX",
      date: day("{on}"),
      fate: :exported,
      contents: :goods(goods),
    })
  }

  replay(book).lots.any(it => it.id == lot and it.remaining == 0)
}

// Today is the day of the plan's last record, so it's often that of a recipe's change, or a
// deadline. There's no pace, so the extra pieces have to clear a lot by themselves.
test "the pieces that are named for a lot clear it when they're logged, and today no fewer do" (
  plan: Plan,
) {
  dates = plan.lots.map(it => it.on) + plan.log.map(it => it.on) + plan.changes.map(it => it.on)
  (book, today) = (plan.book(), day_of(number_of(dates.max() else panic("it has a lot"))))
  pace = recent_pace(book, today)
  outlooks = forecast(book, replay(book).lots, pace, 0, today)
  for it in outlooks {
    for remedy in remedies(book, outlooks, it, pace, today) {
      expect is_cleared_by(book, it.lot.id, remedy.product, remedy.extra, it.lot.deadline)
      if remedy.outright is some(pieces) {
        expect is_cleared_by(book, it.lot.id, remedy.product, pieces, today)
        expect not is_cleared_by(book, it.lot.id, remedy.product, pieces - 1, today)
      } else {
        expect not is_cleared_by(book, it.lot.id, remedy.product, 1000, today)
      }
    }
  }
}

// Goes through a lot half by half, and spends the allowance on the scrap that was in time.
fn owing_units(plan: Plan, outcome: Outcome, lot: Int) -> Int {
  one = amount_of(1).units
  var allowed = plan.lots[lot].halves * one * plan.allowance / 100, owing = 0
  for half in outcome.halves.filter(it => it.lot == lot) {
    entry = plan.log[half.taken_by else continue]
    if entry.fate == :exported { continue }
    is_in_time = number_of(entry.on) <= deadline_of(plan, plan.lots[lot])
    free = if entry.fate == :scrapped and is_in_time { min(one, allowed) } else { 0 }
    allowed -= free
    owing += one - free
  }

  owing
}

test "a lot's duty is payable on its sales, and on scrap that's late or over the allowance" (
  plan: Plan,
) {
  (book, outcome, today) = (plan.book(), play(plan), today_at(30))
  outlooks = forecast(book, replay(book).lots, recent_pace(book, today), 100, today)
  for lot, it in plan.lots {
    found =
      outlooks.first_where(other => other.lot.id == lot_id(lot)) else panic("a lot is missing")
    whole = amount_of(it.halves).units
    expect found.duty.payable.units
      == (it.duty_cents * owing_units(plan, outcome, lot) + whole / 2) / whole
  }
}
