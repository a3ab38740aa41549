// The lines of the form that changes a recipe, and its list of how they differ.
import json
import test_tabs { BrowserTab, css, open_tab }
import ../helpers { begin_export, open_book, previewed }
import ../rules/book { Book }
import ../rules/fixtures {
  cart, cart_recipe, carts, day, far_future, send, steel, steel_yard, wheels,
}
import ../rules/recipes { Change, Recipe }

with test_tabs

// A cart took 2.5 kg of steel and four wheels, until its steel was cut to 2 kg on October 1.
fn cut_in_october() -> Book {
  var book = steel_yard()
  book.save_product(cart, "Cart", cart_recipe(2.5))
  change = Change { changed_on: day("2026-10-01"), recipe: cart_recipe(2) }
  book.change_recipe(cart, change, far_future())
  book
}

fn open_form(book: Book) -> BrowserTab {
  tab = open_book(book, "/recipes")
  tab.click("Change the recipe for Cart")
  tab
}

fn amounts(tab: BrowserTab) -> List<Text> {
  List.filled_by(tab.count(css(".line")), i => tab.value("Amount {i + 1}"))
}

fn listed(tab: BrowserTab) -> List<Text> { tab.texts(css(".differences li")) }

test "a backdated change of the wheels doesn't carry a later cut in the steel back" {
  tab = open_form(cut_in_october())
  expect amounts(tab) == ["2", "4"] and listed(tab) == ["Nothing differs."]
  tab.type("Changed on", "2026-08-01")
  expect amounts(tab) == ["2.5", "4"] and listed(tab) == ["Nothing differs."]
  tab.type("Amount 2", "3")
  expect listed(tab) == ["Wheels from 4 pcs to 3 pcs"]
  tab.click("Save the change")

  // These are the recipes after October 1, after August 1, and before that.
  expect tab.texts(css(".version li")) == [
    "Steel 2 kg", "Wheels 4 pcs", "Steel 2.5 kg", "Wheels 3 pcs", "Steel 2.5 kg", "Wheels 4 pcs",
  ]
  tab.click("Log")
  begin_export(tab, "EX-1", 400, made_on: "2026-09-01", date: "2026-09-10")
  expect previewed(tab)[1..]
    == ["From IM-1: 1,000 kg of Steel", "No eligible lot for: 1,200 pcs of Wheels"]
}

test "the lines are those of the goods made on the day after the date" {
  tab = open_form(cut_in_october())
  tab.type("Changed on", "2026-09-30")
  expect amounts(tab) == ["2.5", "4"] and not tab.is_visible("that day's change")
  tab.type("Changed on", "2026-10-01")
  expect amounts(tab) == ["2", "4"] and tab.is_visible("that day's change")
}

test "the lines stay as they stand once one has been edited, added or removed" {
  set_time_limit(120s)
  tab = open_form(cut_in_october())
  expected: List<Text> = match each("amount", "amount and back", "material", "add", "remove") {
    "amount" => {
      tab.type("Amount 2", "3")
      ["2", "3"]
    }
    "amount and back" => {
      tab.type("Amount 2", "3")
      tab.type("Amount 2", "4")
      ["2", "4"]
    }
    "material" => {
      tab.type("Material 2", "Choose…")
      ["2", "4"]
    }
    "add" => {
      tab.click("Add a line")
      ["2", "4", ""]
    }
    else => {
      tab.click("Remove line 2")
      ["2"]
    }
  }

  for date in ["2026-08-01", "", "2026-11-01", "2026-09-30"] {
    tab.type("Changed on", date)
    expect amounts(tab) == expected
  }
}

test "a blank date leaves the lines alone, and they follow the next date that's typed" {
  tab = open_form(cut_in_october())
  for (date, kilos) in [("", "2"), ("2026-08-01", "2.5"), ("", "2.5"), ("2026-11-01", "2")] {
    tab.type("Changed on", date)
    expect amounts(tab) == [kilos, "4"]
  }
}

test "lines that weren't touched follow another tab's change too, and those that were don't" {
  tab = open_form(cut_in_october())
  is_dated = each(false, true)
  if is_dated { tab.type("Changed on", "2026-11-01") }
  other = open_tab("/recipes")
  other.click("Withdraw the change of Oct 1, 2026 to Cart")
  expect amounts(tab) == ["2.5", "4"]

  tab.type("Amount 2", "3")
  other.click("Undo")
  expect amounts(tab) == ["2.5", "3"]
  expect listed(tab) == ["Steel from 2 kg to 2.5 kg", "Wheels from 4 pcs to 3 pcs"]
}

test "a line that's added and removed again still stops the lines from following another tab" {
  tab = open_form(cut_in_october())
  tab.click("Add a line")
  tab.click("Remove line 3")
  open_tab("/recipes").click("Withdraw the change of Oct 1, 2026 to Cart")
  expect amounts(tab) == ["2", "4"] and listed(tab) == ["Steel from 2.5 kg to 2 kg"]
}

test "lines that follow another tab's change don't count as typing" {
  tab = open_book(cut_in_october())
  tab.click("Recipes")
  tab.click("Change the recipe for Cart")
  open_tab("/recipes").click("Withdraw the change of Oct 1, 2026 to Cart")
  tab.back()
  expect tab.address() == "/"
}

// The steel is cut, the wheels are dropped on the next day, and they come back as the steel goes.
// The last change is after today, as it can be in a backup.
fn often_changed() -> Book {
  var book = cut_in_october()
  changes: List<(Str, Recipe)> = [
    ("2026-10-02", Map.of_pairs([(steel, 2)])),
    ("2026-12-31", Map.of_pairs([(wheels, 3)])),
    ("2027-03-02", cart_recipe(1)),
  ]
  for (date, recipe) in changes {
    book.change_recipe(cart, Change { changed_on: day(date), recipe }, far_future())
  }

  book
}

test "whatever its date, a change whose lines weren't touched alters the recipe of no goods" {
  set_time_limit(120s)
  before = often_changed()
  tab = open_form(before)
  dates: List<Text> = each(
    [],
    ["2026-09-30"],
    ["2026-10-01"],
    ["2026-10-02"],
    ["2026-12-30"],
    ["2026-12-31"],
    ["2026-10-02", "", "1990-01-01"],
    ["2026-08-01", "2027-03-02", "2027-03-01"],
  )
  for date in dates { tab.type("Changed on", date) }
  expect listed(tab) == ["Nothing differs."]
  changed_on = day(tab.value("Changed on"))
  tab.click("Save the change")

  after = json.decode<Book>(tab.stored(:unsent, "book") else "").products[cart]
  expect after.changes.any(it => it.changed_on == changed_on)
  for days in 0..365 {
    made_on = day("2026-07-01").plus_days(days) else panic("a date")
    expect after.recipe_for(made_on) == before.products[cart].recipe_for(made_on)
  }
}

test "lines that were edited before the date list all that they'd change from that date" {
  tab = open_form(cut_in_october())
  tab.type("Amount 2", "3")
  expect listed(tab) == ["Wheels from 4 pcs to 3 pcs"]
  tab.type("Changed on", "2026-08-01")
  expect amounts(tab) == ["2", "3"]
  expect listed(tab) == ["Steel from 2.5 kg to 2 kg", "Wheels from 4 pcs to 3 pcs"]
  tab.click("Remove line 2")
  expect listed(tab) == ["Steel from 2.5 kg to 2 kg", "Wheels dropped, from 4 pcs to none"]
  tab.type("Changed on", "")
  expect listed(tab) == []
}

test "a material that takes another's place is listed as added, and the other as dropped" {
  tab = open_form(steel_yard())
  tab.type("Material 1", "Wheels")
  expect listed(tab) == ["Steel dropped, from 2.5 kg to none", "Wheels added, from none to 2.5 pcs"]
}

test "the same amounts don't differ, in whatever order or with whatever zeros they're typed" {
  tab = open_form(cut_in_october())
  tab.click("Remove line 1")
  tab.click("Add a line")
  tab.type("Material 2", "Steel")
  tab.type("Amount 2", "2.00")
  expect listed(tab) == ["Nothing differs."]
}

test "a line that's unfinished or repeated isn't taken for dropped, or for the same" {
  unfinished = "Lines that are unfinished or repeated aren't compared yet."
  tab = open_form(cut_in_october())
  for typed in ["", "0", "two"] {
    tab.type("Amount 1", typed)
    expect listed(tab) == [unfinished]
  }

  tab.type("Amount 1", "1")
  tab.click("Add a line")
  expect listed(tab) == ["Steel from 2 kg to 1 kg", unfinished]
  tab.type("Material 3", "Wheels")
  tab.type("Amount 3", "5")
  expect listed(tab) == ["Steel from 2 kg to 1 kg", unfinished]
}

fn redrawn(tab: BrowserTab) -> Text { tab.texts(css(".preview dd"))[1] }

test "a change redraws no logged entry while nothing differs" {
  var book = steel_yard()
  send(edit book, carts("2026-08-20", 200, made_on: "2026-08-10"))
  tab = open_form(book)
  tab.type("Changed on", "2026-08-01")
  expect redrawn(tab) == "0"
  for (kilos, count) in [("2", "1"), ("", "0"), ("2.50", "0")] {
    tab.type("Amount 1", kilos)
    expect redrawn(tab) == count
  }
}

test "the entries that a change redraws go by the recipe that they have, and not by the latest" {
  var book = cut_in_october()
  for date in ["2026-08-01", "2026-09-01", "2026-10-01", "2026-10-02"] {
    send(edit book, carts(date, 1))
  }

  tab = open_form(book)
  tab.type("Amount 1", "2.0")
  for (date, count) in [("2026-08-01", "2"), ("2026-10-01", "0")] {
    tab.type("Changed on", date)
    expect redrawn(tab) == count
  }
}
