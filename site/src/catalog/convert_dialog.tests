import json
import test_tabs { BrowserTab, css, open_tab, role }
import ../helpers {
  begin_conversion, begin_export, begin_recipe_change, column, convert, draws, duty, file_as,
  open_book, open_draft, previewed, retype, sheet, totals, waiting,
}
import ../rules/entries { Arrival, Outflow }
import ../rules/fixtures {
  arrival, carts, file, im_2, resize_inv_1, resize_lot, yard_with_r_1, loose_steel, receive, send,
  steel, yard_with_wheels,
}
import ../rules/permit { Permit }
import ../rules/recipes { Material, PerPiece }
import ../rules/units { Quantity }

with test_tabs

fn recipes(tab: BrowserTab) -> List<Text> {
  tab.click("Recipes")
  tab.texts(css(".product li"))
}

// The amounts and balances on a lot's statement.
fn stated(tab: BrowserTab, lot: Int) -> List<Text> {
  tab.visit("/lots/{lot}")
  tab.texts(css(".statement td.number"))
}

test "steel goes from kilograms to tonnes, and the duty is as it was" {
  tab = open_book(yard_with_wheels())
  expect duty(tab) == ("$1,420.00", "$100.00", "$580.00")
  begin_conversion(tab, "1,000", "1", "t")
  expect previewed(tab) == ["In stock now: 1,400 kg", "If 1,000 kg make 1 t: 1.4 t"]
  tab.click("Convert")
  expect column(tab, 3) == ["1.4 t", "200 pcs"]
  expect recipes(tab) == ["Steel 0.0025 t", "Wheels 4 pcs"]
  tab.click("Log")
  expect column(tab, 4).map(cell => cell.cut_text(" $").0.text()) == [
    "0.1 t of Steel",
    "200 × Cart made Aug 10, 2026",
    "1 t of Steel",
    "1,000 pcs of Wheels",
    "1 t of Steel",
  ]
  expect stated(tab, 4) == ["1 t", "1 t", "-0.5 t", "0.5 t", "-0.1 t", "0.4 t"]
  expect duty(tab) == ("$1,420.00", "$100.00", "$580.00")
  expect tab.is_visible("In stock, t") and tab.texts(css(".grid-line")).last() == "1.4"
}

test "one Undo takes a conversion back, and so does converting back after a reload" {
  tab = open_book(yard_with_wheels())
  start = tab.stored(:unsent, "book")
  convert(tab, "1000", "1", "t")
  tab.click("Undo")
  expect tab.stored(:unsent, "book") == start and column(tab, 3) == ["1,400 kg", "200 pcs"]
  tab.click("Redo")
  tab.reload()
  expect column(tab, 3) == ["1.4 t", "200 pcs"]
  convert(tab, "1", "1000", "kg")
  expect tab.stored(:unsent, "book") == start
}

fn change_cart(tab: BrowserTab, steel_in_each: Str) {
  begin_recipe_change(tab, "2026-09-01", steel_in_each)
  tab.click("Save the change")
}

test "past recipes and what's unmatched are converted too" {
  tab = open_book(yard_with_wheels())
  change_cart(tab, "2")
  tab.click("Log")
  begin_export(tab, "EX-2", 100, made_on: "2026-09-10", date: "2026-09-20")
  tab.click("Log export")
  convert(tab, "1", "1000", "g")
  expect recipes(tab) == ["Steel 2,000 g", "Wheels 4 pcs", "Steel 2,500 g", "Wheels 4 pcs"]
  convert(tab, "2", "1", "pair", material: "Wheels")
  expect recipes(tab) == ["Steel 2,000 g", "Wheels 2 pair", "Steel 2,500 g", "Wheels 2 pair"]
  expect draws(tab) == [
    "IM-1 200,000 g",
    "IM-W 100 pair",
    "No lot for 100 pair of Wheels",
    "IM-1 100,000 g",
    "IM-1 500,000 g",
    "IM-W 400 pair",
  ]
  expect stated(tab, 8) == ["500 pair", "500 pair", "-400 pair", "100 pair", "-100 pair", "0 pair"]
}

test "the scrap allowance is a share of the lot in its new unit" {
  var book = yard_with_wheels()
  book.save_permit(Permit { ..book.permit, scrap_allowance: 5 })
  send(edit book, loose_steel("2026-09-15", :scrapped, 60, lot: im_2))
  tab = open_book(book)
  expect duty(tab).1 == "$110.00"
  convert(tab, "5", "11", "lb")
  expect recipes(tab)[0] == "Steel 5.5 lb"
  expect stated(tab, 5) == ["2,200 lb", "2,200 lb", "-132 lb", "2,068 lb"]
  expect duty(tab).1 == "$110.00"
}

fn expect_im_3_to_overstay(tab: BrowserTab, amount: Str) {
  tab.click("Overview")
  expect totals(tab)[0] == "$545.00" and column(tab, 7).has("Needs 218 more × Cart")
  tab.click("IM-3")
  expect tab.is_visible(
    "It's due out in 92 days. At the recent pace {amount} will overstay, and owe $545.00."
  )
}

test "the forecast follows" {
  var book = yard_with_wheels()
  receive(edit book, Arrival {
    ..arrival("2026-12-01", steel, 1000, value: 10_000),
    reference: "IM-3",
  })

  send(edit book, Outflow { ..carts("2027-02-02", 90, made_on: "2027-02-01"), reference: "EX-3" })
  tab = open_book(book)
  expect_im_3_to_overstay(tab, "545 kg")
  convert(tab, "1000", "1", "t")
  expect_im_3_to_overstay(tab, "0.545 t")
}

// What the form says as it refuses, which has to leave the saved book as it was.
fn refusal(tab: BrowserTab, from: Str, to: Str, unit: Str) -> List<Text> {
  before = tab.stored(:unsent, "book")
  begin_conversion(tab, from, to, unit)
  tab.click("Convert")
  messages = tab.texts(css("dialog :is(.field-error, .form-error)"))
  tab.click("Cancel")
  expect tab.stored(:unsent, "book") == before and column(tab, 3).any(it => it.ends_with(" kg"))
  messages
}

fn resize(tab: BrowserTab, entry: Str, quantity: Str) {
  retype(tab, entry, "Quantity", quantity)
  tab.click("Save changes")
}

test "an entry or a recipe that would be rounded is named" {
  tab = open_book(yard_with_wheels())
  resize(tab, "INV-1", "100.05")
  expect refusal(tab, "1000", "1", "t")
    == ["The amount in INV-1 would need more than four decimals."]
  resize(tab, "INV-1", "100")
  change_cart(tab, "2.55")
  expect refusal(tab, "1000", "1", "t")
    == ["The amount in Cart would need more than four decimals."]
}

test "the stock that's shown is never rounded either" {
  tab = open_book(yard_with_wheels())
  begin_conversion(tab, "3", "1", "bar")
  expect previewed(tab) == ["In stock now: 1,400 kg", "If 3 kg make 1 bar: Not exact"]
}

fn with_crane(kilos: PerPiece, in_im_2: Quantity) -> BrowserTab {
  var book = yard_with_wheels()
  resize_lot(edit book, im_2, in_im_2)
  book.save_product(none, "Crane", Map.of_pairs([(steel, kilos)]))
  open_book(book)
}

test "an entry or a recipe may reach its limit, and is named if it would pass it" {
  expect refusal(with_crane(100, 1_000_001), "1", "1000", "g")
    == ["The amount in IM-2 would be over the limit of 1,000,000,000."]
  expect refusal(with_crane(101, 1_000_000), "1", "1000", "g")
    == ["The amount in Crane would be over the limit of 100,000."]
  tab = with_crane(100, 1_000_000)
  convert(tab, "1", "1000", "g")
  expect recipes(tab)[2] == "Steel 100,000 g" and stated(tab, 5)[0] == "1,000,000,000 g"
}

test "the unit has to be a new one, and the numbers whole ones from 1 to a million" {
  tab = open_book(yard_with_wheels())
  expect refusal(tab, "1000", "1", " ") == ["Fill this in."]
  expect refusal(tab, "1000", "1", "kg") == ["That's the unit that it has now."]
  for number in ["0", "1000001"] {
    expect refusal(tab, number, "1", "t") == ["Enter a whole number from 1 to 1,000,000."]
    expect refusal(tab, "1", number, "t") == ["Enter a whole number from 1 to 1,000,000."]
  }

  expect refusal(tab, "1.5", "1", "t") == ["Enter a whole number."]
  expect refusal(tab, "1", "1.5", "t") == ["Enter a whole number."]
}

test "a material that nothing uses only changes its unit" {
  var book = yard_with_wheels()
  paint = book.save_material(none, Material { name: "Paint", unit: "L", duty_rate: 6 })
  tab = open_book(book)
  convert(tab, "1000000", "7", "vat", material: "Paint")
  book.save_material(paint, Material { name: "Paint", unit: "vat", duty_rate: 6 })
  expect tab.stored(:unsent, "book") == json.encode(book)
}

test "editing the unit only renames it, and points to Convert" {
  tab = open_book(yard_with_wheels(), "/recipes")
  tab.click("Edit Steel")
  expect tab.is_visible("Changing it only renames it. To convert the amounts, use Convert.")
  tab.type("Unit", "kilos")
  tab.click("Save material")
  expect stated(tab, 4)[0] == "1,000 kilos"
}

test "numbers that were typed for one unit aren't applied unseen to another tab's" {
  tab = open_book(yard_with_wheels())
  other = open_tab("/")
  begin_conversion(tab, "1", "1000", "g")
  convert(other, "1000", "1", "t")
  tab.click("Convert")
  expect tab.is_visible(
    "Another tab has changed this material's unit. Check the numbers, and then convert it again."
  )
  expect column(other, 3)[0] == "1.4 t"
  tab.type("Make this many", "1000000")
  expect previewed(tab) == ["In stock now: 1.4 t", "If 1 t makes 1,000,000 g: 1,400,000 g"]
  tab.click("Convert")
  expect column(other, 3)[0] == "1,400,000 g"
}

test "nor are those that were typed before another tab changed the unit back" {
  tab = open_book(yard_with_wheels())
  other = open_tab("/")
  begin_conversion(tab, "1", "1", "g")
  convert(other, "1000", "1", "t")
  tab.type("Make this many", "1000000")
  convert(other, "1", "1000", "kg")
  tab.click("Convert")
  expect tab.has_text(role(:dialog), "Another tab has changed this material's unit.")
}

test "a material that another tab removes isn't converted" {
  var book = yard_with_wheels()
  book.save_material(none, Material { name: "Paint", unit: "L", duty_rate: 6 })
  tab = open_book(book)
  begin_conversion(tab, "1", "1000", "mL", material: "Paint")
  open_tab("/recipes").click("Remove Paint")
  tab.click("Convert")
  expect tab.is_visible("Something that this refers to has been removed.")
}

test "a filed return stays in kilograms, and the next one goes on from it in tonnes" {
  tab = open_book(yard_with_r_1(), "/returns/1")
  filed = tab.texts(css("main td"))
  tab.click("Download")
  convert(tab, "1000", "1", "t")
  tab.visit("/returns/1")
  tab.click("Download")
  expect tab.texts(css("main td")) == filed and tab.downloads()[1].body == tab.downloads()[0].body
  expect waiting(tab) is none

  resize(tab, "INV-1", "0.04")
  open_draft(tab, "2026-09-30")
  expect sheet(tab, "balances") == [
    "IM-1 Steel, t | 0.4 | +0.06 | 0 | 0 | 0 | 0 | 0.46 | $60.00 credit",
    "IM-2 Steel, t | 1 | 0 | 0 | 0 | 0 | 0 | 1 | $0.00",
  ]
  expect sheet(tab, "corrections")[0]
    == "IM-1 Steel, t | Aug 31, 2026 | INV-1 | Local sale | 0.1 | 0.04"
  file_as(tab, "R-2")
  expect waiting(tab) is none
}

test "a reported amount that would be rounded is named with its return" {
  var book = yard_with_wheels()
  resize_inv_1(edit book, 100.05)
  file(edit book, "R-1", "2026-08-31")
  resize_inv_1(edit book, 100)
  expect refusal(open_book(book), "1000", "1", "t")
    == ["The amount in INV-1, as return R-1 reported it, would need more than four decimals."]
}
