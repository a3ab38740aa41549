import test_tabs { css, wait }
import ../helpers { cart_works, column, open_book, totals }
import ../rules/fixtures
import ../rules/permit { Permit }

with test_tabs

test "the totals account for all of the suspended duty" {
  tab = open_book(cart_works())
  expect totals(tab) == ["$590.00", "$90.00", "$25.00", "$1,350.00", "$1,305.00"]
  expect tab.is_visible("2 lots heading past the deadline")
    and tab.is_visible("1 lot past it already")
}

test "each open lot is listed with where it's heading" {
  tab = open_book(cart_works())
  expect column(tab, 1) == ["IM-A Steel", "IM-B Steel", "IM-C Steel", "IM-D Steel"]
  expect column(tab, 2) == [
    "Feb 1, 2027 28 days ago",
    "Mar 11, 2027 in 10 days",
    "Apr 10, 2027 in 40 days",
    "Jul 9, 2027 in 130 days",
  ]
  expect column(tab, 4) == ["90 kg", "150 kg", "280 kg", "200 kg"]
  expect column(tab, 5) == ["$90.00", "$200.00", "$390.00", "–"]
  expect column(tab, 6) == ["Overdue", "At risk", "At risk", "On track"]
  expect column(tab, 7) == [
    "Too late to export",
    "Needs 40 more × Cart",
    "Needs 92 more × Cart",
    "Clears by May 20, 2027",
  ]
}

test "a lot's bar shows each part of it to scale" {
  tab = open_book(cart_works())
  bar = "tbody tr:nth-child(2) .lot-bar"
  expect tab.name_of(css(bar)) == "Exported: 450 kg, Leaves in time: 50 kg, Will overstay: 100 kg"
  expect tab.attribute(css("{bar} .part-exported"), "style") == "width: 75%;"
}

test "closed lots are shown on request" {
  tab = open_book(cart_works())
  tab.click("Show closed lots (1)")
  expect column(tab, 1)[3] == "IM-W Wheels" and column(tab, 6)[3] == "Closed"
}

test "a page that's left open sees a deadline pass" {
  var book = cart_works()
  book.save_permit(Permit { ..book.permit, ends: fixtures.day("2027-03-01") })
  tab = open_book(book)
  expect column(tab, 6) == ["Overdue", "At risk", "At risk", "At risk"]
  wait(16h)
  expect column(tab, 6) == ["Overdue", "Overdue", "Overdue", "Overdue"]
}
