import ./fixtures { arrival, carts, day, receive, send, steel, steel_yard, workshop }
import ./forecast { forecast }
import ./ledger { replay }
import ./pace { recent_pace }
import ./permit { Permit }

// At 5 kg a day, the first lot has 150 kg left and 10 days, and the second 200 kg and 130 days.
fn two_lots() -> Runway {
  var book = workshop()
  receive(edit book, arrival("2026-01-10", steel, 600))
  receive(edit book, arrival("2026-05-07", steel, 200))
  send(edit book, carts("2026-06-15", 180))
  today = day("2026-06-30")
  pace = recent_pace(book, today)
  runway(forecast(book, replay(book).lots, pace, 100, today), pace.rate(book, steel, 100), today)
}

fn edges(band: Band, days: [Int]) -> List<(Amount, Amount)> {
  band.points.filter(it => days.has(it.day)).map(it => (it.low, it.high))
}

test "bands follow the log, and then the forecast, each on top of the last" {
  found = two_lots()
  days = [-55, -54, -15, 4, 10, 30, 130]
  expect edges(found.bands[0], days)
    == [(0, 600), (0, 600), (0, 150), (0, 130), (0, 100), (0, 100), (0, 100)]
  expect edges(found.bands[1], days)
    == [(600, 600), (600, 800), (150, 350), (130, 330), (100, 300), (100, 200), (100, 100)]
  expect (found.first_day, found.last_day, found.peak) == (-178, 151, 800)
}

test "only a lot that overstays is drawn after its deadline" {
  found = two_lots()
  expect found.bands[0].during(:at_risk)[0] == Point { day: 10, low: 0, high: 100 }
  expect found.bands[0].during(:overdue).is_empty() and found.bands[1].during(:at_risk).is_empty()
}

test "stock and the pace go by the day on which goods left, and not when they were made" {
  var book = steel_yard(arrived: ["2026-07-01"])
  send(edit book, carts("2026-08-20", 200, made_on: "2026-08-10"))
  send(edit book, carts("2026-09-01", 100, made_on: "2026-07-15"))
  book.save_permit(Permit { ..book.permit, pace_days: 7 })
  today = day("2026-09-01")
  pace = recent_pace(book, today)
  outlooks = forecast(book, replay(book).lots, pace, 100, today)
  band = runway(outlooks, pace.rate(book, steel, 100), today).bands[0]
  expect edges(band, [-13, -12, -1, 0]) == [(0, 1000), (0, 500), (0, 500), (0, 250)]
  expect pace.pieces.values() == [100]
}
