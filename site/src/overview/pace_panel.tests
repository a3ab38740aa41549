import test_tabs { css, role, wait }
import ../helpers { cart_works, column, open_book, totals }
import ../rules/permit { Permit }

with test_tabs

test "another pace changes the forecast, says that it has, and isn't kept" {
  tab = open_book(cart_works())
  expect tab.texts(css(".pace li")) == ["Cart 60"]
  tab.type("Pace", "200")
  expect tab.texts(css(".pace li")) == ["Cart 120"]
  expect tab.is_visible("Duty at risk at 200% of the pace")
  expect totals(tab) == ["$100.00", "$90.00", "$25.00", "$1,840.00", "$1,305.00"]
  expect column(tab, 7)[1..3] == ["Needs 20 more × Cart", "Clears by Apr 8, 2027"]
  expect tab.count(css("polygon.part-at_risk")) == 1
  tab.click("Reset")
  expect tab.is_visible("Duty at risk") and totals(tab)[0] == "$590.00"
  expect tab.is_disabled("Undo")
}

test "the pace that's offered is the least that clears every lot" {
  var book = cart_works()
  book.save_permit(Permit { ..book.permit, pace_days: 45 })
  tab = open_book(book)

  // IM-B needs 15 kg a day, and the pace is 10.
  expect tab.is_visible("At 150% or more, every unexpired lot clears.")
  tab.click("Try 150%")
  expect totals(tab)[0] == "$0.00"
  tab.type("Pace", "149")
  expect totals(tab)[0] == "$2.00"
}

test "with no recent exports, everything is at risk" {
  var book = cart_works()
  book.save_permit(Permit { ..book.permit, pace_days: 7 })
  tab = open_book(book)
  expect tab.is_visible("No goods were exported in the last 7 days, so the forecast expects none.")
  expect totals(tab)[0] == "$1,940.00"
}

test "how much of a lot would overstay at another pace can be read without a mouse" {
  tab = open_book(cart_works())
  tab.type("Pace", "200")
  tab.focus("IM-B")
  tab.press("tab")
  wait(1s)
  expect tab.texts(role(:tooltip))
    == ["Exported: 450 kg, Leaves in time: 100 kg, Will overstay: 50 kg"]
}
