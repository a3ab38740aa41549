import ./book { Book }
import ./entries { Arrival }
import ./fixtures {
  arrival, day, draft_to, far_future, file, im_1, im_2, inv_1, loose_steel, receive, steel, wheels,
  yard_with_r_1,
}
import ./refusal { Refusal }

fn settle(edit book: Book, at: Int, is_settled: Bool = true) {
  book.settle_return(copy book.returns[at], is_settled)
}

fn withdraw(edit book: Book, at: Int) { book.withdraw_return(copy book.returns[at]) }

test "what's paid is the duty of just the settled returns, credits included" {
  var book = yard_with_r_1()
  book.save_outflow(inv_1, loose_steel("2026-08-31", :sold, 40, lot: im_1), far_future())
  file(edit book, "R-2", "2026-09-30")
  expect paid(book.returns) == 0
  settle(edit book, 0)
  expect paid(book.returns) == 100
  settle(edit book, 1)
  expect paid(book.returns) == 40
  settle(edit book, 0, is_settled: false)
  expect paid(book.returns) == -60
}

test "only the latest return can be withdrawn, and not while it's settled" {
  var book = yard_with_r_1()
  file(edit book, "R-2", "2026-09-30")
  expect withdraw(edit book, 0) fails Refusal.return_not_latest
  settle(edit book, 1)
  expect withdraw(edit book, 1) fails Refusal.return_is_settled
  settle(edit book, 1, is_settled: false)
  withdraw(edit book, 1)
  expect book == yard_with_r_1()
}

test "a return that has been filed again isn't taken for the one that was shown" {
  var book = yard_with_r_1()
  shown = copy book.returns[0]
  withdraw(edit book, 0)
  file(edit book, "R-1", "2026-08-30")
  expect book.settle_return(shown, true) fails Refusal.return_gone
  expect book.withdraw_return(shown) fails Refusal.return_gone
}

fn make_wheels(edit book: Book, lot: LotId) {
  book.save_arrival(lot, Arrival { ..book.arrivals[lot], material: wheels }, far_future())
}

test "a lot's material can be changed only while no return has reported it" {
  var book = yard_with_r_1()
  later = receive(edit book, arrival("2026-09-01", steel, 5))
  expect make_wheels(edit book, later) succeeds
  expect make_wheels(edit book, each(im_1, im_2)) fails Refusal.lot_is_reported
  withdraw(edit book, 0)
  expect make_wheels(edit book, im_2) succeeds
}
