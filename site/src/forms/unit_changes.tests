// What a form does when another tab changes the unit of an amount that it holds.
import test_tabs { BrowserTab, css, open_tab, role }
import ../helpers {
  begin_arrival, begin_conversion, begin_export, begin_loose_steel, column, convert, draws, duty,
  open_book, retype,
}
import ../rules/book_text { from_text, to_text }
import ../rules/fixtures { cart, ex_1, steel, yard_with_wheels }
import ../rules/units { Amount }

with test_tabs

fn convert_elsewhere(from: Str, to: Str, unit: Str, material: Str = "Steel") {
  other = open_tab("/")
  convert(other, from, to, unit, material: material)
  other.close()
}

fn expect_stopped(tab: BrowserTab, button: Str, material: Str = "Steel") {
  saved = tab.stored(:unsent, "book")
  tab.click(button)
  expect tab.stored(:unsent, "book") == saved
  expect tab.has_text(role(:dialog), "{material}'s unit has changed")
}

fn expect_saved(tab: BrowserTab, button: Str) {
  tab.click(button)
  expect not tab.is_visible(role(:dialog))
}

test "500 kg isn't logged as 500 t, and goods are logged at once" {
  tab = open_book(yard_with_wheels(), "/log")
  exporter = open_tab("/log")
  begin_arrival(tab, "IM-3", "Steel", "500", "5000")
  begin_export(exporter, "EX-2", 10, made_on: "2026-09-10", date: "2026-09-20")
  convert_elsewhere("1000", "1", "t")
  expect_stopped(tab, "Log arrival")
  expect tab.value("Quantity") == "500"
  tab.type("Quantity", "0.5")
  expect_saved(tab, "Log arrival")
  expect column(tab, 4)[0] == "0.5 t of Steel $5,000.00 at 10%"

  expect_saved(exporter, "Log export")
  expect draws(exporter)[0] == "IM-1 0.025 t"
}

test "the rest of a lot isn't sold as so many grams" {
  tab = open_book(yard_with_wheels(), "/lots/4")
  tab.click("Sell the rest locally")
  tab.type("Reference", "INV-2")
  convert_elsewhere("1", "1000", "g")
  expect_stopped(tab, "Log local sale")
  expect tab.value("Quantity") == "400"

  // A quantity's field has never guessed whether a comma is a decimal mark.
  tab.type("Quantity", "400,000")
  tab.click("Log local sale")
  expect tab.texts(css(".field-error")) == ["That could be two numbers. Write 400000 or 400.000."]
  tab.type("Quantity", "400000")
  expect_saved(tab, "Log local sale")
  expect duty(tab).1 == "$500.00"
}

test "a change to a cart's wheels doesn't give it tonnes of steel" {
  tab = open_book(yard_with_wheels(), "/recipes")
  tab.click("Change the recipe for Cart")
  tab.type("Changed on", "2026-09-01")
  tab.type("Amount 2", "6")
  convert_elsewhere("1000", "1", "t")
  expect_stopped(tab, "Save the change")
  expect tab.value("Amount 1") == "2.5" and tab.value("Amount 2") == "6"
  tab.type("Amount 1", "0.0025")
  expect_saved(tab, "Save the change")
  expect tab.texts(css(".product li"))[..2] == ["Steel 0.0025 t", "Wheels 6 pcs"]
}

test "a new product's 3 kg only become 3 t once the clerk has been told" {
  tab = open_book(yard_with_wheels(), "/recipes")
  tab.click("Add a product")
  tab.type("Name", "Barrow")
  tab.type("Material 1", "Steel")
  tab.type("Amount 1", "3")
  convert_elsewhere("1000", "1", "t")
  expect_stopped(tab, "Save product")
  expect_saved(tab, "Save product")
  expect tab.texts(css(".product li"))[2] == "Steel 3 t"
}

test "one press tells of both a new unit and another tab's edit, and the next keeps that edit" {
  tab = open_book(yard_with_wheels())
  retype(tab, "IM-2", "Quantity", "900")
  other = open_tab("/")
  convert(other, "1000", "1", "t")
  retype(other, "IM-2", "Customs value", "20000")
  other.click("Save changes")
  expect_stopped(tab, "Save changes")
  expect tab.value("Quantity") == "900" and tab.value("Customs value") == "20000.00"
  tab.type("Quantity", "0.9")
  expect_saved(tab, "Save changes")
  expect column(tab, 4)[2] == "0.9 t of Steel $20,000.00 at 10%"
}

test "a new form isn't stopped for the change of unit that stopped a canceled one" {
  tab = open_book(yard_with_wheels(), "/log")
  begin_loose_steel(tab, "Local sale", "INV-2", "10")
  convert_elsewhere("1", "1", "kilos")
  expect_stopped(tab, "Log local sale")
  tab.click("Cancel")
  begin_loose_steel(tab, "Local sale", "INV-2", "10")
  expect_saved(tab, "Log local sale")
  expect draws(tab)[0] == "IM-1 10 kilos" and duty(tab).1 == "$110.00"
}

// Every way in which a form comes to hold an amount of steel. `amount` is its field.
table Form         | screen: Str | opener: Str                  | amount: Str | button: Str {
  new_arrival      | "/log"      | "Arrival"                    | "Quantity"  | "Log arrival"
  new_export       | "/log"      | "Export"                     | "Quantity"  | "Log export"
  new_scrap        | "/log"      | "Scrap"                      | "Quantity"  | "Log scrap"
  new_sale         | "/log"      | "Local sale"                 | "Quantity"  | "Log local sale"
  rest_of_lot      | "/lots/4"   | "Sell the rest locally"      | "Quantity"  | "Log local sale"
  saved_arrival    | "/log"      | "Edit IM-2"                  | "Quantity"  | "Save changes"
  saved_sale       | "/log"      | "Edit INV-1"                 | "Quantity"  | "Save changes"
  new_product      | "/recipes"  | "Add a product"              | "Amount 1"  | "Save product"
  saved_product    | "/recipes"  | "Edit Barrow"                | "Amount 1"  | "Save product"
  change_of_recipe | "/recipes"  | "Change the recipe for Cart" | "Amount 1"  | "Save the change"
}

fn open_form(form: Form, is_typed: Bool) -> BrowserTab {
  var book = yard_with_wheels()
  book.save_product(none, "Barrow", Map.of_pairs([(steel, 3)]))
  tab = open_book(book, form.screen)
  tab.click(form.opener)
  match form {
    :new_arrival => {
      tab.type("Declaration number", "NEW")
      tab.type("Material", "Steel")
      tab.type("Customs value", "5000")
    }
    :new_export | :new_scrap | :new_sale => {
      tab.type("Reference", "NEW")
      tab.type("Contents", "Unused material")
      tab.type("Material", "Steel")
    }
    :rest_of_lot | :saved_sale => tab.type("Reference", "NEW")
    :saved_arrival => tab.type("Declaration number", "NEW")
    :new_product => {
      tab.type("Name", "NEW")
      tab.type("Material 1", "Steel")
    }
    :saved_product => tab.type("Name", "NEW")
    :change_of_recipe => tab.type("Changed on", "2026-09-01")
  }

  if is_typed { tab.type(form.amount, "7") }
  tab
}

// The steel in whatever the form has saved.
fn saved_steel(tab: BrowserTab, form: Form) -> Amount? {
  book = try from_text(try tab.stored(:unsent, "book"))
  if form == :change_of_recipe { return book.products[cart].changes[0].recipe[steel] }
  if book.arrivals.values().first_where(it => it.reference == "NEW") is some(it) {
    return it.quantity
  }

  if book.products.values().first_where(it => it.name == "NEW") is some(it) {
    return it.original[steel]
  }

  :loose(loose) =
    (try book.outflows.values().first_where(it => it.reference == "NEW")).contents else return none
  loose.quantity
}

type Way = converted | there_and_back | renamed | unheard

fn change_unit_elsewhere(tab: BrowserTab, way: Way) {
  match way {
    :converted => convert_elsewhere("1000", "1", "t")
    :there_and_back => {
      convert_elsewhere("1000", "1", "t")
      convert_elsewhere("1", "1000", "kg")
    }
    :renamed => {
      other = open_tab("/recipes")
      other.click("Edit Steel")
      other.type("Unit", "lb")
      other.click("Save material")
      other.close()
    }
    :unheard => {
      var book = from_text(tab.stored(:unsent, "book") else "") else panic("it should open")
      fixtures.convert(edit book, 1000, 1, "t")
      tab.store(:unsent, "book", to_text(book), is_heard: false)
    }
  }
}

test "however a form got its amount and the unit changed, one press tells and the next saves" {
  set_time_limit(300s)
  (form, is_typed) = (Form.all[each(0..Form.all.size)], each(true, false))
  if not is_typed and form.name.starts_with("new") { return }
  tab = open_form(form, is_typed)
  change_unit_elsewhere(tab, Way.all[each(0..Way.all.size)])
  expect_stopped(tab, form.button)
  shown = tab.value(form.amount)
  if is_typed { expect shown == "7" }
  expect_saved(tab, form.button)
  expect saved_steel(tab, form) == Amount.read(shown)
}

test "a form saves at once if it held no amount of the material when its unit changed" {
  set_time_limit(300s)
  form = Form.all[each(0..Form.all.size)]
  is_blank = form.name.starts_with("new") and each(true, false)
  tab = open_form(form, not is_blank)
  if is_blank {
    convert_elsewhere("1000", "1", "t")
    tab.type(form.amount, "7")
  } else if form == :change_of_recipe {
    tab.click("Remove line 2")
    convert_elsewhere("2", "1", "pair", material: "Wheels")
  } else {
    convert_elsewhere("2", "1", "pair", material: "Wheels")
  }

  expect_saved(tab, form.button)
  expect saved_steel(tab, form) == some(7)
}

test "a product whose recipe isn't on the form is renamed at once" {
  tab = open_book(yard_with_wheels(), "/recipes")
  tab.click("Edit Cart")
  tab.type("Name", "Wagon")
  convert_elsewhere("1000", "1", "t")
  expect_saved(tab, "Save product")
  expect tab.texts(css(".product h3, .product li")) == ["Wagon", "Steel 0.0025 t", "Wheels 4 pcs"]
}

test "each change of unit is told once, and the form goes on checking what's typed" {
  tab = open_form(:new_arrival, true)
  convert_elsewhere("1000", "1", "t")
  expect_stopped(tab, "Log arrival")
  convert_elsewhere("1", "1000000", "g")
  expect_stopped(tab, "Log arrival")
  expect tab.has_text(role(:dialog), "and is now g.")
  tab.type("Arrived on", "2027-03-02")
  tab.click("Log arrival")
  expect tab.texts(css(".field .field-error"))
    == ["That's after today. Log it once it has happened."]
  tab.type("Arrived on", "2027-03-01")
  expect_saved(tab, "Log arrival")
}

test "a stopped press points out a mistyped amount too, except in a change of recipe" {
  form = each(Form.new_arrival, :saved_sale, :saved_product, :change_of_recipe)
  tab = open_form(form, false)
  tab.type(form.amount, "-1")
  convert_elsewhere("1000", "1", "t")
  expect_stopped(tab, form.button)
  expect tab.has_text(role(:dialog), "Enter more than 0") == (form != :change_of_recipe)
  tab.click(form.button)
  expect tab.has_text(role(:dialog), "Enter more than 0")
}

test "an unfinished conversion is only stopped once it's filled in" {
  tab = open_book(yard_with_wheels())
  begin_conversion(tab, "1", "", "g")
  convert_elsewhere("1000", "1", "t")
  tab.click("Convert")
  expect tab.count(css(".field-error")) == 1 and not tab.has_text(role(:dialog), "Another tab")
  tab.type("Make this many", "1000")
  tab.click("Convert")
  expect tab.has_text(role(:dialog), "Another tab has changed this material's unit.")
  expect_saved(tab, "Convert")
}

test "a stopped form still asks before it's left" {
  tab = open_form(:saved_arrival, false)
  convert_elsewhere("1000", "1", "t")
  expect_stopped(tab, "Save changes")
  tab.reload()
  expect tab.browser_messages() == ["Leave site?"]
}

test "a stopped form still asks about what another tab does next" {
  tab = open_form(:saved_arrival, false)
  convert_elsewhere("1000", "1", "t")
  expect_stopped(tab, "Save changes")
  other = open_tab("/")
  retype(other, "IM-2", "Quantity", "2")
  other.click("Save changes")
  tab.click("Save changes")
  expect tab.has_text(role(:dialog), "This changed while you were editing.")
}

test "an amount that was put aside while its unit changed isn't saved unseen" {
  (field, aside, back) =
    each(("Material", "Wheels", "Steel"), ("Contents", "Finished goods", "Unused material"))
  tab = open_form(:new_sale, true)
  tab.type(field, aside)
  convert_elsewhere("1000", "1", "t")
  tab.type(field, back)
  expect_stopped(tab, "Log local sale")
}

test "goods are logged at once, though the form had an amount of the material before" {
  tab = open_form(:new_export, true)
  tab.type("Contents", "Finished goods")
  tab.type("Product", "Cart")
  tab.type("Pieces", "1")
  convert_elsewhere("1000", "1", "t")
  expect_saved(tab, "Log export")
}

test "one press names every material whose unit has changed" {
  tab = open_form(:change_of_recipe, true)
  convert_elsewhere("1000", "1", "t")
  convert_elsewhere("2", "1", "pair", material: "Wheels")
  expect_stopped(tab, "Save the change")
  expect tab.has_text(role(:dialog), "Wheels's unit has changed")
  expect_saved(tab, "Save the change")
}

test "renaming a product keeps its recipe, though another tab has removed its goods unheard" {
  var book = yard_with_wheels()
  tab = open_book(book, "/recipes")
  tab.click("Edit Cart")
  tab.type("Name", "Wagon")
  book.remove_outflow(ex_1)
  tab.store(:unsent, "book", to_text(book), is_heard: false)
  expect_saved(tab, "Save product")
  expect tab.texts(css(".product h3, .product li")) == ["Wagon", "Steel 2.5 kg", "Wheels 4 pcs"]
}
