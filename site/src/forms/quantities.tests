// How forms show the quantities that they start with.
import test_tabs { BrowserTab, role }
import ../helpers { open_book }
import ../rules/fixtures { steel_yard }

with test_tabs

fn expect_save_changes_nothing(tab: BrowserTab, button: Str) {
  saved = tab.stored(:unsent, "book")
  tab.click(button)
  expect not tab.is_visible(role(:dialog)) and tab.stored(:unsent, "book") == saved
}

test "an arrival's quantity has no needless zeros, and is saved as it was" {
  tab = open_book(steel_yard(), "/log")
  tab.click("Edit IM-1")
  expect tab.value("Quantity") == "1000"
  expect_save_changes_nothing(tab, "Save changes")
  expect tab.is_disabled("Undo")
  for typed in ["12.5", "0.0001"] {
    tab.click("Edit IM-1")
    tab.type("Quantity", typed)
    tab.click("Save changes")
    tab.click("Edit IM-1")
    expect tab.value("Quantity") == typed
    expect_save_changes_nothing(tab, "Save changes")
  }
}
