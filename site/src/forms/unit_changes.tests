// What a form does when another tab changes the unit of an amount that it holds.
import test_tabs { BrowserTab, css, open_tab, role }
import ../helpers { begin_export, column, convert, draws, duty, open_book }
import ../rules/fixtures { yard_with_wheels }

with test_tabs

fn convert_elsewhere(from: Str, to: Str, unit: Str, material: Str = "Steel") {
  other = open_tab("/")
  convert(other, from, to, unit, material: material)
  other.close()
}

fn expect_stopped(tab: BrowserTab, button: Str, material: Str = "Steel") {
  saved = tab.stored(:unsent, "book")
  tab.click(button)
  expect tab.stored(:unsent, "book") == saved
  expect tab.has_text(role(:dialog), "{material}'s unit has changed")
}

fn expect_saved(tab: BrowserTab, button: Str) {
  tab.click(button)
  expect not tab.is_visible(role(:dialog))
}

fn begin_arrival(tab: BrowserTab, material: Str, quantity: Str) {
  tab.click("Arrival")
  tab.type("Declaration number", "IM-3")
  tab.type("Material", material)
  tab.type("Customs value", "5000")
  if not quantity.is_empty() { tab.type("Quantity", quantity) }
}

test "500 kg isn't logged as 500 t, and goods are logged at once" {
  tab = open_book(yard_with_wheels(), "/log")
  exporter = open_tab("/log")
  begin_arrival(tab, "Steel", "500")
  begin_export(exporter, "EX-2", 10, "2026-09-10", "2026-09-20")
  convert_elsewhere("1000", "1", "t")
  expect_stopped(tab, "Log arrival")
  expect tab.value("Quantity") == "500"
  tab.type("Quantity", "0.5")
  expect_saved(tab, "Log arrival")
  expect column(tab, 4)[0] == "0.5 t of Steel $5,000.00 at 10%"

  expect_saved(exporter, "Log export")
  expect draws(exporter)[0] == "IM-1 0.025 t"
}

test "the rest of a lot isn't sold as so many grams" {
  tab = open_book(yard_with_wheels(), "/lots/4")
  tab.click("Sell the rest locally")
  tab.type("Reference", "INV-2")
  convert_elsewhere("1", "1000", "g")
  expect_stopped(tab, "Log local sale")
  expect tab.value("Quantity") == "400"
  tab.type("Quantity", "400,000")
  expect_saved(tab, "Log local sale")
  expect duty(tab).1 == "$500.00"
}

test "a change to a cart's wheels doesn't give it tonnes of steel" {
  tab = open_book(yard_with_wheels(), "/recipes")
  tab.click("Change the recipe for Cart")
  tab.type("Changed on", "2026-09-01")
  tab.type("Amount 2", "6")
  convert_elsewhere("1000", "1", "t")
  expect_stopped(tab, "Save the change")
  expect tab.value("Amount 1") == "2.5" and tab.value("Amount 2") == "6"
  tab.type("Amount 1", "0.0025")
  expect_saved(tab, "Save the change")
  expect tab.texts(css(".product li"))[..2] == ["Steel 0.0025 t", "Wheels 6 pcs"]
}

test "a new product's 3 kg only become 3 t once the clerk has been told" {
  tab = open_book(yard_with_wheels(), "/recipes")
  tab.click("Add a product")
  tab.type("Name", "Barrow")
  tab.type("Material 1", "Steel")
  tab.type("Amount 1", "3")
  convert_elsewhere("1000", "1", "t")
  expect_stopped(tab, "Save product")
  expect_saved(tab, "Save product")
  expect tab.texts(css(".product li"))[2] == "Steel 3 t"
}
