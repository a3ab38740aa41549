import ./entries { Arrival }
import ./fixtures { arrival, cart, carts, day, receive, send, steel, workshop }
import ./ledger { replay }
import ./pace { recent_pace }
import ./units { Count }

fn outlooks_on(book: Book, today: Str, percent: Percent = 100) -> List<Outlook> {
  forecast(book, replay(book).lots, recent_pace(book, day(today)), percent, day(today))
}

// On June 30, 180 carts in 90 days is 5 kg of steel a day. The four lots have 100, 150, 300 and
// 200 kg left, and are due out in -29, 10, 40 and 130 days.
fn four_lots() -> Book {
  var book = workshop()
  receive(edit book, arrival("2025-12-01", steel, 100))
  receive(edit book, arrival("2026-01-10", steel, 600))
  receive(edit book, arrival("2026-02-09", steel, 300))
  receive(edit book, arrival("2026-05-07", steel, 200))
  send(edit book, carts("2026-06-15", 180))
  book
}

test "each lot is told how much of it will overstay, and what that will cost" {
  outlooks = outlooks_on(four_lots(), "2026-06-30")
  expect outlooks.map(it => it.status) == [:overdue, :at_risk, :at_risk, :on_track]
  expect outlooks.map(it => it.days_left) == [-29, 10, 40, 130]
  expect outlooks.map(it => it.projection.overstays) == [100, 100, 150, 0]
  expect outlooks[3].clears_on == day("2026-09-18")
  expect total_duty(outlooks)
    == Duty { cleared: 75, on_track: 158.33, at_risk: 66.67, overdue: 100 }
}

test "a remedy covers the lots ahead, but not one that has expired" {
  (book, today) = (four_lots(), "2026-06-30")
  outlooks = outlooks_on(book, today)
  found =
    outlooks.map(it => remedies(book, outlooks, it, recent_pace(book, day(today)), day(today)))
  expect found[0].is_empty()
  expect found[1] == [Remedy { product: cart, per_piece: 2.5, extra: 40, outright: 60 }]
  expect found[2] == [Remedy { product: cart, per_piece: 2.5, extra: 100, outright: 180 }]
  expect found[3] == [Remedy { product: cart, per_piece: 2.5, extra: 0, outright: 260 }]
}

test "a lot is still at risk on the day of its deadline, and is overdue on the next" {
  expect outlooks_on(four_lots(), "2026-07-10")[1].status == :at_risk
  expect outlooks_on(four_lots(), "2026-07-11")[1].status == :overdue
}

test "with no exports everything is at risk, and with enough nothing is" {
  expect outlooks_on(four_lots(), "2026-06-30", 0).count(it => it.status == :at_risk) == 3
  expect outlooks_on(four_lots(), "2026-06-30", 300).count(it => it.status == :at_risk) == 0
}

type DaysLeft = Int where -3 <= it <= 12
type Kilos = Int where 1 <= it <= 40
type Daily = Int where 1 <= it <= 4

// Logs `extra` carts on the first of June, and then `daily` on each of the days after it.
fn play_out(take book: Book, extra: Int, daily: Daily) -> List<Lot> {
  if Count.of(extra) is some(count) { send(edit book, carts("2026-06-01", count)) }
  for date in day("2026-06-02").through(day("2026-06-14")) {
    send(edit book, carts("{date}", daily))
  }

  replay(book).lots
}

test "the forecast comes true if the pace holds, and so does a remedy" (
  stock: List<(DaysLeft, Kilos)>,
  daily: Daily,
) {
  today = day("2026-06-01")
  var book = workshop()
  for i, (days_left, kilos) in stock[..min(stock.size, 6)] {
    own_deadline = day("{today.plus_days(days_left) else panic("a date")}")
    entry = arrival("2026-01-10", steel, Amount(kilos))
    receive(edit book, Arrival { ..entry, reference: "IM {i}", own_deadline })
  }

  pace = Pace { days: 1, pieces: Map.of_pairs([(cart, Int(daily))]) }
  outlooks = forecast(book, replay(book).lots, pace, 100, today)
  expect play_out(book, 0, daily).map(lot => lot.remaining)
    == outlooks.map(it => it.projection.overstays)
  for i, it in outlooks {
    if it.status != :at_risk { continue }
    extra = remedies(book, outlooks, it, pace, today)[0].extra
    expect play_out(book, extra, daily)[i].remaining == 0
    expect play_out(book, extra - 1, daily)[i].remaining > 0
  }
}
