import test_tabs { css }
import ./helpers { cart_works, column, open_book }

with test_tabs

test "a letter opens its form, and isn't typed into it" {
  tab = open_book(cart_works())
  for (key, title) in [
    ("a", "New arrival"), ("s", "New scrap"), ("l", "New local sale"), ("e", "New export"),
  ] {
    tab.press(key)
    expect tab.texts(css("dialog h2")) == [title]
    expect tab.value(css("dialog .field:first-child input")) == ""
    tab.press("escape")
  }
}

test "a letter in the search box is only a letter" {
  tab = open_book(cart_works())
  tab.press_in("Search", "e")
  expect tab.count(css("dialog h2")) == 0
}

test "Ctrl+Z undoes, and with Shift it redoes" {
  tab = open_book(cart_works(), "/log")
  tab.click("Remove INV-1")
  tab.press("ctrl+z")
  expect column(tab, 1).size == 8
  tab.press("ctrl+shift+z")
  expect column(tab, 1).size == 7
}
