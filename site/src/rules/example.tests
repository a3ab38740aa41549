import ./fixtures { day }
import ./forecast { Status, forecast }
import ./ledger { replay }
import ./pace { recent_pace }

test "on any day, the example has lots of every status, and no export is short" (days: u16) {
  today = day("2025-01-01").plus_days(days % 20_000) else panic("a date")
  book = example_book(today)
  ledger = replay(book)
  outlooks = forecast(book, ledger.lots, recent_pace(book, today), 100, today)
  expect Status.all.all(status => outlooks.any(it => it.status == status))
  expect ledger.shortfalls.is_empty()
}
