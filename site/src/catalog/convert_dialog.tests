import test_tabs { BrowserTab, css, open_tab, role }
import ../helpers { begin_export, column, draws, duty, open_book, previewed, retype, sheet, totals }
import ../rules/entries { Arrival, Outflow }
import ../rules/fixtures {
  arrival, carts, im_2, loose_steel, receive, send, steel, yard_with_wheels,
}
import ../rules/permit { Permit }

with test_tabs

fn fill_in(tab: BrowserTab, from: Str, to: Str, unit: Str, material: Str = "Steel") {
  tab.click("Recipes")
  tab.click("Convert {material}")
  tab.type("New unit", unit)
  tab.type("This many", from)
  tab.type("Make this many", to)
}

fn convert(tab: BrowserTab, from: Str, to: Str, unit: Str, material: Str = "Steel") {
  fill_in(tab, from, to, unit, material: material)
  tab.click("Convert")
  expect not tab.is_visible(role(:dialog))
}

fn recipes(tab: BrowserTab) -> List<Text> {
  tab.click("Recipes")
  tab.texts(css(".product li"))
}

// The amounts and balances on a lot's statement.
fn stated(tab: BrowserTab, lot: Int) -> List<Text> {
  tab.visit("/lots/{lot}")
  tab.texts(css(".statement td.number"))
}

test "steel goes from kilograms to tonnes, and the duty is as it was" {
  tab = open_book(yard_with_wheels())
  expect duty(tab) == ("$1,420.00", "$100.00", "$580.00")
  fill_in(tab, "1,000", "1", "t")
  expect previewed(tab) == ["In stock now: 1,400 kg", "If 1,000 kg make 1 t: 1.4 t"]
  tab.click("Convert")
  expect column(tab, 3) == ["1.4 t", "200 pcs"]
  expect recipes(tab) == ["Steel 0.0025 t", "Wheels 4 pcs"]
  tab.click("Log")
  expect column(tab, 4).map(cell => cell.cut_text(" $").0.text()) == [
    "0.1 t of Steel",
    "200 × Cart made Aug 10, 2026",
    "1 t of Steel",
    "1,000 pcs of Wheels",
    "1 t of Steel",
  ]
  expect stated(tab, 4) == ["1 t", "1 t", "-0.5 t", "0.5 t", "-0.1 t", "0.4 t"]
  expect duty(tab) == ("$1,420.00", "$100.00", "$580.00")
  expect tab.is_visible("In stock, t") and tab.texts(css(".grid-line")).last() == "1.4"
}

test "one Undo takes a conversion back, and so does converting back after a reload" {
  tab = open_book(yard_with_wheels())
  start = tab.stored(:unsent, "book")
  convert(tab, "1000", "1", "t")
  tab.click("Undo")
  expect tab.stored(:unsent, "book") == start and column(tab, 3) == ["1,400 kg", "200 pcs"]
  tab.click("Redo")
  tab.reload()
  expect column(tab, 3) == ["1.4 t", "200 pcs"]
  convert(tab, "1", "1000", "kg")
  expect tab.stored(:unsent, "book") == start
}

fn change_cart(tab: BrowserTab, steel_in_each: Str) {
  tab.click("Recipes")
  tab.click("Change the recipe for Cart")
  tab.type("Changed on", "2026-09-01")
  tab.type("Amount 1", steel_in_each)
  tab.click("Save the change")
}

test "past recipes and what's unmatched are converted too" {
  tab = open_book(yard_with_wheels())
  change_cart(tab, "2")
  tab.click("Log")
  begin_export(tab, "EX-2", 100, "2026-09-10", "2026-09-20")
  tab.click("Log export")
  convert(tab, "1", "1000", "g")
  expect recipes(tab) == ["Steel 2,000 g", "Wheels 4 pcs", "Steel 2,500 g", "Wheels 4 pcs"]
  convert(tab, "2", "1", "pair", material: "Wheels")
  expect recipes(tab) == ["Steel 2,000 g", "Wheels 2 pair", "Steel 2,500 g", "Wheels 2 pair"]
  expect draws(tab) == [
    "IM-1 200,000 g",
    "IM-W 100 pair",
    "No lot for 100 pair of Wheels",
    "IM-1 100,000 g",
    "IM-1 500,000 g",
    "IM-W 400 pair",
  ]
  expect stated(tab, 8) == ["500 pair", "500 pair", "-400 pair", "100 pair", "-100 pair", "0 pair"]
}

test "the scrap allowance is a share of the lot in its new unit" {
  var book = yard_with_wheels()
  book.save_permit(Permit { ..book.permit, scrap_allowance: 5 })
  send(edit book, loose_steel("2026-09-15", :scrapped, 60, lot: im_2))
  tab = open_book(book)
  expect duty(tab).1 == "$110.00"
  convert(tab, "5", "11", "lb")
  expect recipes(tab)[0] == "Steel 5.5 lb"
  expect stated(tab, 5) == ["2,200 lb", "2,200 lb", "-132 lb", "2,068 lb"]
  expect duty(tab).1 == "$110.00"
}

fn expect_im_3_to_overstay(tab: BrowserTab, amount: Str) {
  tab.click("Overview")
  expect totals(tab)[0] == "$545.00" and column(tab, 7).has("Needs 218 more × Cart")
  tab.click("IM-3")
  expect tab.is_visible(
    "It's due out in 92 days. At the recent pace {amount} will overstay, and owe $545.00."
  )
}

test "the forecast follows" {
  var book = yard_with_wheels()
  receive(edit book, Arrival {
    ..arrival("2026-12-01", steel, 1000, value: 10_000),
    reference: "IM-3",
  })

  send(edit book, Outflow { ..carts("2027-02-02", 90, made_on: "2027-02-01"), reference: "EX-3" })
  tab = open_book(book)
  expect_im_3_to_overstay(tab, "545 kg")
  convert(tab, "1000", "1", "t")
  expect_im_3_to_overstay(tab, "0.545 t")
}
