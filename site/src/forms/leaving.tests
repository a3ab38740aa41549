// What happens to a form that's left before it's saved. A test's tab says no when it's asked.
import test_tabs
import ../helpers { cart_works, open_book }

with test_tabs

test "terms that were typed aren't dropped by a link, and a link works once they're saved" {
  tab = open_book(cart_works(), "/permit")
  tab.type("Time to export", "3")
  tab.click("Recipes")
  expect tab.address() == "/permit" and tab.value("Time to export") == "3"
  tab.click("Save the terms")
  tab.click("Recipes")
  expect tab.address() == "/recipes"
}

test "Back asks before it leaves a dialog, if anything has been typed in it" {
  set_time_limit(180s)
  (screen, opener, label) = each(
    ("Recipes", "Add a material", "Name"),
    ("Recipes", "Add a product", "Name"),
    ("Recipes", "Edit Cart", "Name"),
    ("Recipes", "Change the recipe for Cart", "Amount 1"),
    ("Log", "Arrival", "Quantity"),
    ("Log", "Edit IM-A", "Quantity"),
    ("Log", "Export", "Pieces"),
    ("Log", "Edit SC-1", "Quantity"),
  )
  tab = open_book(cart_works())
  tab.click(screen)
  tab.click(opener)
  if each(true, false) {
    tab.type(label, "7")
    tab.back()
    expect tab.address() != "/" and tab.value(label) == "7"
    tab.click("Cancel")
  }

  tab.back()
  expect tab.address() == "/"
}
