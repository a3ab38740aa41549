import test_tabs { css, open_tab }
import ../helpers { cart_works, column, open_book, totals }
import ../rules/book { Book }

with test_tabs

test "the log has every entry, newest first, with the lots that it drew on" {
  tab = open_book(cart_works(), "/log")
  expect column(tab, 1) == ["INV-1", "SC-1", "EX-1", "IM-D", "IM-W", "IM-C", "IM-B", "IM-A"]
  expect column(tab, 2)[..2] == ["Feb 16, 2027", "Feb 15, 2027"]
  expect column(tab, 3)[..4] == ["Local sale", "Scrap", "Export", "Arrival"]
  expect column(tab, 4)[1..4]
    == ["20 kg of Steel", "180 × Cart made Feb 10, 2027", "200 kg of Steel $8,000.00 at 10%"]
  expect tab.texts(css(".chip"))[..5]
    == ["IM-A 10 kg", "IM-C 20 kg", "IM-B 450 kg", "IM-W 720 pcs", "Due out Jul 9, 2027"]
}

test "removing an arrival redraws the exports that used it" {
  tab = open_book(cart_works(), "/log")
  tab.click("Remove IM-W")
  expect tab.texts(css(".unmatched")) == ["No lot for 720 pcs of Wheels"]
}

test "a lot that another entry names stays, and the page says why" {
  tab = open_book(cart_works(), "/log")
  tab.click("Remove IM-C")
  expect column(tab, 1).has("IM-C")
  expect tab.is_visible("Another entry names this lot. Change that entry first.")
}

test "a double click removes one entry" {
  tab = open_book(cart_works(), "/log")
  tab.double_click("Remove INV-1")
  expect column(tab, 1).size == 7
}

test "a removal can be undone and redone, and outlasts a reload" {
  tab = open_book(cart_works(), "/log")
  expect tab.is_disabled("Undo")
  tab.click("Remove INV-1")
  tab.click("Undo")
  expect column(tab, 1)[0] == "INV-1"
  tab.click("Redo")
  tab.reload()
  tab.click("Overview")
  expect totals(tab)[1..3] == ["$100.00", "$15.00"]
}

test "two tabs share the book, and neither can undo over the other's work" {
  first = open_book(cart_works(), "/log")
  second = open_tab("/log")
  first.click("Remove INV-1")
  second.click("Remove SC-1")
  expect column(first, 1)[0] == "EX-1" and column(second, 1)[0] == "EX-1"
  expect first.is_disabled("Undo") and second.is_enabled("Undo")
}

test "an empty log says so" {
  expect open_book(Book(), "/log").is_visible("Nothing has been logged yet.")
}

test "the overview leads to the entries that the lots couldn't cover" {
  tab = open_book(cart_works())
  expect tab.count(css(".unmatched")) == 0
  tab.click("Log")
  tab.click("Remove IM-W")
  tab.click("Overview")
  expect tab.has_text(css(".unmatched"), "1 entry needs more material than the eligible lots had.")
  tab.click("Review")
  expect column(tab, 1) == ["EX-1"]
  tab.click("Undo")
  expect tab.is_visible("Every entry is fully matched.")
}

test "a tab whose own save has failed doesn't undo over another tab's work" {
  first = open_book(cart_works(), "/log")
  second = open_tab("/log")
  first.set_storage_full(true)
  first.click("Remove INV-1")
  first.set_storage_full(false)
  second.click("Remove SC-1")
  first.click("Undo")
  expect column(second, 1)[..2] == ["INV-1", "EX-1"]
}
