import test_tabs { BrowserTab, css }
import ../helpers { cart_works, column, open_book, totals }

with test_tabs

fn add_material(tab: BrowserTab, name: Str) {
  tab.click("Add a material")
  tab.type("Name", name)
  tab.type("Unit", "L")
  tab.type("Duty rate", "6.5")
  tab.click("Save material")
}

test "each material is listed with its stock and its pace" {
  tab = open_book(cart_works(), "/recipes")
  add_material(tab, "Paint")
  expect column(tab, 1) == ["Paint", "Steel", "Wheels"]
  expect column(tab, 2) == ["6.5%", "10%", "5%"]
  expect column(tab, 3) == ["0 L", "720 kg", "0 pcs"]
  expect column(tab, 4) == ["0 L", "150 kg", "240 pcs"]
}

test "a material needs a name of its own" {
  tab = open_book(cart_works(), "/recipes")
  add_material(tab, "steel")
  expect tab.texts(css(".field-error")) == ["That name is already in use."]
}

test "only an unused material can be removed" {
  tab = open_book(cart_works(), "/recipes")
  add_material(tab, "Paint")
  tab.click("Remove Steel")
  expect tab.is_visible("A recipe or a log entry still uses this material.")
  tab.click("Remove Paint")
  expect column(tab, 1) == ["Steel", "Wheels"]
}

test "a new duty rate leaves the lots that have arrived alone" {
  tab = open_book(cart_works(), "/recipes")
  tab.click("Edit Steel")
  tab.type("Duty rate", "50")
  tab.click("Save material")
  expect column(tab, 2)[0] == "50%"
  tab.click("Overview")
  expect totals(tab)[0] == "$590.00"
}
