// How forms show the quantities that they start with.
import test_tabs { BrowserTab, role }
import ../helpers { open_book }
import ../rules/fixtures { arrival, cart, loose_steel, receive, send, steel, steel_yard, workshop }
import ../rules/recipes { PerPiece }
import ../rules/units { Amount }

with test_tabs

fn expect_save_changes_nothing(tab: BrowserTab, button: Str) {
  saved = tab.stored(:unsent, "book")
  tab.click(button)
  expect not tab.is_visible(role(:dialog)) and tab.stored(:unsent, "book") == saved
}

test "an arrival's quantity has no needless zeros, and is saved as it was" {
  tab = open_book(steel_yard(), "/log")
  tab.click("Edit IM-1")
  expect tab.value("Quantity") == "1000"
  expect_save_changes_nothing(tab, "Save changes")
  expect tab.is_disabled("Undo")
  for typed in ["12.5", "0.0001"] {
    tab.click("Edit IM-1")
    tab.type("Quantity", typed)
    tab.click("Save changes")
    tab.click("Edit IM-1")
    expect tab.value("Quantity") == typed
    expect_save_changes_nothing(tab, "Save changes")
  }
}

fn expect_shortest(tab: BrowserTab, label: Str, amount: Amount) {
  shown = tab.value(label)
  expect Amount.read(shown) == amount
  expect not (shown.has('.') and (shown.ends_with("0") or shown.ends_with(".")))
}

type Digits = Int where 1 <= it <= 99_999
type Zeros = Int where 0 <= it <= 4

test "every form shows any quantity exactly, in the fewest digits" (digits: Digits, zeros: Zeros) {
  set_time_limit(120s)
  amount = PerPiece.of(Amount.units(digits * 10.pow(zeros))) else panic("it's in range")
  var book = workshop()
  book.save_product(cart, "Cart", Map.of_pairs([(steel, amount)]))
  receive(edit book, arrival("2026-01-10", steel, amount))
  send(edit book, loose_steel("2026-01-01", :scrapped, amount))
  tab = open_book(book)
  for (address, opener, label, button) in [
    ("/log", "Edit IM 2026-01-10", "Quantity", "Save changes"),
    ("/log", "Edit OUT 2026-01-01", "Quantity", "Save changes"),
    ("/recipes", "Edit Cart", "Amount 1", "Save product"),
  ] {
    tab.visit(address)
    tab.click(opener)
    expect_shortest(tab, label, amount)
    expect_save_changes_nothing(tab, button)
  }

  tab.click("Change the recipe for Cart")
  expect_shortest(tab, "Amount 1", amount)
  tab.visit("/lots/4")
  tab.click("Sell the rest locally")
  expect_shortest(tab, "Quantity", amount)
  tab.close()
}
