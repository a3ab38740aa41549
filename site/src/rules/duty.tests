import ./book { Book }
import ./fixtures { arrival, carts, loose_steel, receive, send, steel, workshop }
import ./ledger { replay }

// 100 kg that carry a duty of 2.00 each, and are due out on July 10.
fn with_one_lot() -> Book {
  var book = workshop()
  receive(edit book, arrival("2026-01-10", steel, 100, value: 2000))
  book
}

test "each kilo's duty follows its fate" {
  var book = with_one_lot()
  send(edit book, carts("2026-02-01", 12))
  send(edit book, loose_steel("2026-02-02", :scrapped, 8))
  send(edit book, loose_steel("2026-02-03", :sold, 11))
  lot = replay(book).lots[0]
  expect split_duty(lot, 5, 20, false)
    == Duty { cleared: 70, payable: 28, on_track: 62, at_risk: 40 }
  expect split_duty(lot, 0, 51, true) == Duty { cleared: 60, payable: 38, overdue: 102 }
  expect split_duty(lot, 100, 0, false) == Duty { cleared: 76, payable: 22, on_track: 102 }
}

test "scrap is only free until the deadline" {
  var book = with_one_lot()
  send(edit book, loose_steel("2026-07-10", :scrapped, 1))
  send(edit book, loose_steel("2026-07-11", :scrapped, 2))
  expect free_scrap(replay(book).lots[0], 5) == 1
}

expect suspended(Arrival { ..arrival("2026-01-10", steel, 1, value: 10.10), duty_rate: 5 }) == 0.51
expect divide(1, 1, 2) == (0.33, 0.67) and divide(1, 5, 0) == (1, 0)
