// How forms show the quantities that they start with.
import test_tabs { BrowserTab, open_blank_tab, open_tab, role }
import ../helpers { cart_works, column, open_book }
import ../rules/fixtures { arrival, cart, loose_steel, receive, send, steel, steel_yard, workshop }
import ../rules/recipes { PerPiece }
import ../rules/units { Amount }

with test_tabs

fn expect_save_changes_nothing(tab: BrowserTab, button: Str) {
  saved = tab.stored(:unsent, "book")
  tab.click(button)
  expect not tab.is_visible(role(:dialog)) and tab.stored(:unsent, "book") == saved
}

test "an arrival's quantity has no needless zeros, and is saved as it was" {
  tab = open_book(steel_yard(), "/log")
  tab.click("Edit IM-1")
  expect tab.value("Quantity") == "1000"
  expect_save_changes_nothing(tab, "Save changes")
  expect tab.is_disabled("Undo")
  for typed in ["12.5", "0.0001"] {
    tab.click("Edit IM-1")
    tab.type("Quantity", typed)
    tab.click("Save changes")
    tab.click("Edit IM-1")
    expect tab.value("Quantity") == typed
    expect_save_changes_nothing(tab, "Save changes")
  }
}

fn expect_shortest(tab: BrowserTab, label: Str, amount: Amount) {
  shown = tab.value(label)
  expect Amount.read(shown) == amount
  expect not (shown.has('.') and (shown.ends_with("0") or shown.ends_with(".")))
}

test "every form shows a quantity exactly, in the fewest digits" {
  set_time_limit(120s)
  amount = PerPiece.of(Amount.units(101 * 10.pow(each(0..=5)))) else panic("it's in range")
  var book = workshop()
  book.save_product(cart, "Cart", Map.of_pairs([(steel, amount)]))
  receive(edit book, arrival("2026-01-10", steel, amount))
  send(edit book, loose_steel("2026-01-01", :scrapped, amount))
  tab = open_book(book)
  for (address, opener, label, button) in [
    ("/log", "Edit IM 2026-01-10", "Quantity", "Save changes"),
    ("/log", "Edit OUT 2026-01-01", "Quantity", "Save changes"),
    ("/recipes", "Edit Cart", "Amount 1", "Save product"),
  ] {
    tab.visit(address)
    tab.click(opener)
    expect_shortest(tab, label, amount)
    expect_save_changes_nothing(tab, button)
  }

  tab.click("Change the recipe for Cart")
  expect_shortest(tab, "Amount 1", amount)
  tab.visit("/lots/4")
  tab.click("Sell the rest locally")
  expect_shortest(tab, "Quantity", amount)
  tab.close()
}

test "a quantity that could be read two ways in the clerk's language is saved as it was" {
  for language in ["en", "de", "fr"] {
    var book = workshop()
    receive(edit book, arrival("2026-01-10", steel, 1.125))
    open_book(book).close()
    tab = open_blank_tab()
    tab.set_language(language)
    tab.visit("/log")
    tab.click("Edit IM 2026-01-10")
    expect tab.value("Quantity") == "1.125"
    expect_save_changes_nothing(tab, "Save changes")
    tab.close()
  }
}

test "a quantity that wasn't touched doesn't clash with another tab's correction" {
  tab = open_book(cart_works(), "/log")
  other = open_tab("/log")
  tab.click("Edit IM-D")
  tab.type("Duty rate", "20")
  other.click("Edit IM-D")
  other.type("Quantity", "250")
  other.click("Save changes")

  // The first press only points out what the other tab has changed.
  tab.click("Save changes")
  expect tab.is_visible(role(:dialog)) and tab.value("Quantity") == "250"
  tab.click("Save changes")
  expect column(other, 4)[3] == "250 kg of Steel $8,000.00 at 20%"
}

test "goods that are saved untouched stay as they were" {
  tab = open_book(cart_works(), "/log")
  tab.click("Edit EX-1")
  expect_save_changes_nothing(tab, "Save changes")
}
