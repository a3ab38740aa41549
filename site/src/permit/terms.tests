import test_tabs { css, open_tab }
import ../helpers { cart_works, column, open_book, totals }
import ../rules/fixtures { day, saved_with }
import ../rules/permit { Permit }

with test_tabs

test "new terms redraw the lots that are already logged" {
  tab = open_book(cart_works(), "/permit")
  tab.type("Time to export", "7")
  tab.type("Scrap allowance", "0")
  tab.type("Currency", "EUR")
  tab.click("Save the terms")
  tab.click("Overview")

  // IM-A is now in time for the export, so the sale comes from IM-B, and all of the scrap is owed.
  expect column(tab, 1) == ["IM-B Steel", "IM-C Steel", "IM-D Steel"]
  expect column(tab, 2)[0] == "Apr 11, 2027 in 41 days"
  expect totals(tab)[1..3] == ["€0.00", "€80.00"]
}

test "a shorter look back speeds up the pace" {
  tab = open_book(cart_works(), "/permit")
  tab.type("Recent pace", "45")
  tab.click("Save the terms")
  tab.click("Overview")
  expect column(tab, 5) == ["$90.00", "$100.00", "–", "–"]
}

test "terms that make no sense aren't saved" {
  tab = open_book(cart_works(), "/permit")
  tab.type("Time to export", "0")
  tab.type("Currency", "euro")
  tab.click("Save the terms")
  expect tab.texts(css(".field-error"))
    == ["Enter from 1 to 120 months.", "Enter three capital letters, such as USD."]
  expect tab.is_disabled("Undo")
}

test "the form follows an undo" {
  tab = open_book(cart_works(), "/permit")
  tab.type("Time to export", "7")
  tab.click("Save the terms")
  tab.click("Undo")
  expect tab.value("Time to export") == "6"
}

test "the example stops calling itself one when it's given another holder" {
  tab = open_tab("/permit")
  tab.type("Time to export", "10")
  tab.click("Save the terms")
  expect tab.is_visible("Start your own book")
  tab.type("Holder", "Mine")
  tab.click("Save the terms")
  expect not tab.is_visible("Start your own book")
}

test "the permit can't be made to end before a lot arrived" {
  tab = open_book(cart_works(), "/permit")
  tab.type("Permit ends", "2027-01-08")
  tab.click("Save the terms")
  expect tab.texts(css(".field-error")) == ["The log has an arrival after that day."]
  expect tab.is_disabled("Undo")

  // IM-D arrived on this day.
  tab.type("Permit ends", "2027-01-09")
  tab.click("Save the terms")
  expect tab.is_visible("Saved the terms.")
}

test "a book that was saved with a lot after the permit's end opens, and its terms can be mended" {
  book = cart_works()
  tab = open_book(saved_with(book, Permit { ..book.permit, ends: day("2026-09-30") }), "/permit")
  tab.type("Scrap allowance", "0")
  tab.click("Save the terms")
  expect tab.is_visible("Saved the terms.")
  tab.type("Permit ends", "2027-09-30")
  tab.click("Save the terms")
  tab.click("Overview")
  expect totals(tab)[..3] == ["$590.00", "$90.00", "$70.00"]
}
