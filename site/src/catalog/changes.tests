// The form that changes a recipe, when its date is before another change's.
import test_tabs { BrowserTab, css }
import ../helpers { begin_export, open_book, previewed }
import ../rules/book { Book }
import ../rules/fixtures { cart, cart_recipe, day, far_future, steel_yard }
import ../rules/recipes { Change }

with test_tabs

// A cart took 2.5 kg of steel and four wheels, until its steel was cut to 2 kg on October 1.
fn cut_in_october() -> Book {
  var book = steel_yard()
  book.save_product(cart, "Cart", cart_recipe(2.5))
  change = Change { changed_on: day("2026-10-01"), recipe: cart_recipe(2) }
  book.change_recipe(cart, change, far_future())
  book
}

fn open_form(book: Book) -> BrowserTab {
  tab = open_book(book, "/recipes")
  tab.click("Change the recipe for Cart")
  tab
}

fn amounts(tab: BrowserTab) -> List<Text> {
  List.filled_by(tab.count(css(".line")), i => tab.value("Amount {i + 1}"))
}

test "a backdated change of the wheels doesn't carry a later cut in the steel back" {
  tab = open_form(cut_in_october())
  expect amounts(tab) == ["2", "4"]
  tab.type("Changed on", "2026-08-01")
  tab.type("Amount 2", "3")
  tab.click("Save the change")

  // These are the recipes after October 1, after August 1, and before that.
  expect tab.texts(css(".version li")) == [
    "Steel 2 kg", "Wheels 4 pcs", "Steel 2.5 kg", "Wheels 3 pcs", "Steel 2.5 kg", "Wheels 4 pcs",
  ]
  tab.click("Log")
  begin_export(tab, "EX-1", 400, "2026-09-01", "2026-09-10")
  expect previewed(tab)[1..]
    == ["From IM-1: 1,000 kg of Steel", "No eligible lot for: 1,200 pcs of Wheels"]
}

test "the lines are those of the goods made on the day after the date" {
  tab = open_form(cut_in_october())
  tab.type("Changed on", "2026-09-30")
  expect amounts(tab) == ["2.5", "4"] and not tab.is_visible("that day's change")
  tab.type("Changed on", "2026-10-01")
  expect amounts(tab) == ["2", "4"] and tab.is_visible("that day's change")
}
