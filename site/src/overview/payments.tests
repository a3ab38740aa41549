// What the overview says about returns.
import test_tabs { BrowserTab, css }
import ../helpers { file_as, open_book, open_draft, open_return, retype, sheet, totals, waiting }
import ../rules/fixtures { file, im_1, im_2, inv_1, yard_in_august, yard_with_r_1 }

with test_tabs

// What's payable, what's paid and the rest.
fn payments(tab: BrowserTab) -> List<Text> {
  tab.click("Overview")
  [totals(tab)[2]] + tab.texts(css(".payment"))
}

fn settle(tab: BrowserTab, reference: Str) {
  open_return(tab, reference)
  tab.click("Mark as settled")
}

test "a sale that's cut after its duty was paid is a credit, until the next return is settled" {
  tab = open_book(yard_with_r_1())
  before = totals(tab)
  expect payments(tab) == ["$100.00", "$0.00 paid", "$100.00 still to pay"] and waiting(tab) is none
  settle(tab, "R-1")
  expect payments(tab) == ["$100.00", "$100.00 paid", "$0.00 still to pay"]
    and totals(tab) == before

  retype(tab, "INV-1", "Quantity", "40")
  tab.click("Save changes")
  expect payments(tab) == ["$40.00", "$100.00 paid", "$60.00 credit"]
    and waiting(tab) == "1 lot has"
  open_draft(tab, "2026-09-30")
  expect sheet(tab, "corrections") == [
    "IM-1 Steel, kg | Aug 31, 2026 | INV-1 | Local sale | 100 | 40",
    "IM-1 Steel, kg |  |  | Duty | $100.00 | $40.00",
  ]
  expect sheet(tab, "balances")[0]
    == "IM-1 Steel, kg | 400 | +60 | 0 | 0 | 0 | 0 | 460 | $60.00 credit"

  file_as(tab, "R-2")
  expect payments(tab) == ["$40.00", "$100.00 paid", "$60.00 credit"] and waiting(tab) is none
  settle(tab, "R-2")
  expect payments(tab) == ["$40.00", "$40.00 paid", "$0.00 still to pay"]
}

test "the overview links to the corrections, even while no return can be drafted" {
  var book = yard_in_august()
  file(edit book, "R-1", "2027-02-28")
  book.remove_arrival(im_2)
  tab = open_book(book)
  tab.click("See the corrections")
  expect sheet(tab, "corrections") == ["IM-2 Steel, kg | Aug 1, 2026 | IM-2 | Arrival | 1,000 | 0"]
}

test "the corrections and the credit still show once every lot has been removed" {
  var book = yard_with_r_1()
  book.settle_return(copy book.returns[0], true)
  book.remove_outflow(inv_1)
  book.remove_arrival(im_1)
  book.remove_arrival(im_2)
  tab = open_book(book)
  expect payments(tab) == ["$0.00", "$100.00 paid", "$100.00 credit"]
    and waiting(tab) == "2 lots have"
}
