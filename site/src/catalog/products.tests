import test_tabs { BrowserTab, css, open_tab }
import ../helpers { begin_export, begin_recipe_change, cart_works, open_book, previewed }
import ../rules/fixtures { steel_yard }

with test_tabs

fn steel_drawn(tab: BrowserTab) -> Text {
  tab.click("Log")
  drawn = tab.texts(css(".chip"))[2]
  tab.click("Recipes")
  drawn
}

test "a product is added, and can be rewritten while it has no history" {
  tab = open_book(cart_works(), "/recipes")
  tab.click("Add a product")
  tab.type("Name", "Barrow")
  tab.type("Material 1", "Steel")
  tab.type("Amount 1", "0.125")
  tab.click("Add a line")
  tab.type("Material 2", "Steel")
  tab.type("Amount 2", "1")
  tab.click("Save product")
  expect tab.texts(css(".field-error")) == ["This material is listed twice."]
  tab.type("Material 2", "Wheels")
  tab.click("Save product")
  expect tab.texts(css(".product:last-child li")) == ["Steel 0.125 kg", "Wheels 1 pcs"]
  expect tab.texts(css(".product hgroup p"))
    == ["180 exported in the last 90 days", "0 exported in the last 90 days"]

  tab.click("Edit Barrow")
  tab.click("Remove line 1")
  tab.click("Save product")
  expect tab.texts(css(".product:last-child li")) == ["Wheels 1 pcs"]
  tab.click("Remove Barrow")
  expect tab.texts(css(".product h3")) == ["Cart"]
}

const warning = `Editing these lines corrects a mistake, and also applies to goods already made. A real change belongs under "Change the recipe".`

test "rewriting a recipe warns that it reaches goods already made, and adding a product doesn't" {
  tab = open_book(steel_yard(), "/recipes")
  tab.click("Add a product")
  expect not tab.is_visible(warning)
  tab.click("Cancel")
  tab.click("Edit Cart")
  expect tab.is_visible(warning)
  tab.type("Amount 1", "2")
  tab.click("Save product")
  tab.click("Log")
  begin_export(tab, "EX-1", 400, made_on: "2026-08-03", date: "2026-08-20")
  expect previewed(tab) == ["From IM-1: 800 kg of Steel"]
}

test "the warning shows just when the recipe can be rewritten, as its history comes and goes" {
  tab = open_book(cart_works(), "/recipes")
  other = open_tab("/recipes")
  begin_recipe_change(other, "2027-02-01", "2")
  other.click("Save the change")
  tab.click("Edit Cart")
  for (screen, button, is_rewritable) in [
    ("/log", "Remove EX-1", false),
    ("/recipes", "Withdraw the change of Feb 1, 2027 to Cart", true),
    ("/recipes", "Undo", false),
    ("/recipes", "Redo", true),
  ] {
    if other.address() != screen { other.visit(screen) }
    other.click(button)
    expect tab.is_visible("Amount 1") == is_rewritable
    expect tab.is_visible(warning) == is_rewritable
  }
}

test "a product that has been exported can be renamed, but not rewritten or removed" {
  tab = open_book(cart_works(), "/recipes")
  tab.click("Edit Cart")
  expect tab.count(css(".recipe-lines")) == 0
  tab.type("Name", "Trolley")
  tab.click("Save product")
  tab.click("Remove Trolley")
  expect tab.is_visible("A log entry still uses this product.")
  expect tab.texts(css(".product li")) == ["Steel 2.5 kg", "Wheels 4 pcs"]
}

// EX-1's 180 carts were made on February 10, and left on the 14th.
test "a change leaves alone the goods that were made by then, though they left later" {
  tab = open_book(cart_works(), "/recipes")
  begin_recipe_change(tab, "2027-02-10", "2")
  expect tab.texts(css(".preview dd")) == ["after Feb 10, 2027", "0"]
  tab.click("Save the change")
  expect tab.texts(css(".version h4 span"))
    == ["Made after Feb 10, 2027", "Made up to Feb 10, 2027"]
  expect tab.texts(css(".version li:first-child")) == ["Steel 2 kg", "Steel 2.5 kg"]
  expect steel_drawn(tab) == "IM-B 450 kg"
}

test "a change from before goods were made redraws them, until it's withdrawn" {
  tab = open_book(cart_works(), "/recipes")
  begin_recipe_change(tab, "2027-02-09", "2")
  expect tab.texts(css(".preview dd")) == ["after Feb 9, 2027", "1"]
  tab.click("Save the change")
  expect steel_drawn(tab) == "IM-B 360 kg"
  tab.click("Withdraw the change of Feb 9, 2027 to Cart")
  expect steel_drawn(tab) == "IM-B 450 kg"
}

test "an export's preview says which recipe its goods were made by" {
  tab = open_book(cart_works(), "/recipes")
  begin_recipe_change(tab, "2027-02-20", "2")
  tab.click("Save the change")
  tab.click("Log")
  tab.click("Export")
  tab.type("Product", "Cart")
  tab.type("Pieces", "10")
  expect tab.texts(css(".preview dd"))[..2] == ["As changed on Feb 20, 2027", "20 kg of Steel"]
  tab.type("Made on", "2027-02-20")
  expect tab.texts(css(".preview dd"))[..2] == ["As it was until Feb 20, 2027", "25 kg of Steel"]
}

test "a change that's slipped in before another only reaches as far as that one" {
  tab = open_book(cart_works(), "/recipes")
  begin_recipe_change(tab, "2027-02-01", "2")
  tab.click("Save the change")
  begin_recipe_change(tab, "2027-01-01", "3")
  expect tab.texts(css(".preview dd")) == ["after Jan 1, 2027, until Feb 1, 2027", "0"]
  tab.click("Save the change")
  expect steel_drawn(tab) == "IM-B 360 kg"
}
