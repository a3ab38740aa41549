// The currency and the units that filed amounts are in can't be edited into others.
import json
import test_tabs { BrowserTab, css, open_tab }
import ../helpers { column, convert, duty, file_r_1, open_book, open_draft, sheet }
import ../rules/book { Book }
import ../rules/fixtures {
  arrival, im_w, receive, saved_with, wheels, yard_with_wheels, yard_with_wheels_and_r_1,
}
import ../rules/permit { Permit }

with test_tabs

// These two give what the form says if it refuses.
fn edit_terms(tab: BrowserTab, field: Str, text: Str) -> List<Text> {
  tab.visit("/permit")
  tab.type(field, text)
  tab.click("Save the terms")
  tab.texts(css(".field-error"))
}

fn edit_material(tab: BrowserTab, material: Str, name: Str, unit: Str) -> List<Text> {
  tab.visit("/recipes")
  tab.click("Edit {material}")
  tab.type("Name", name)
  tab.type("Unit", unit)
  tab.click("Save material")
  tab.texts(css(".field-error"))
}

fn paid(tab: BrowserTab) -> Text {
  tab.visit("/")
  tab.texts(css(".payment"))[0]
}

test "the currency can't be changed while a return is filed" {
  tab = open_book(yard_with_wheels_and_r_1(), "/returns/1")
  tab.click("Mark as settled")
  expect edit_terms(tab, "Currency", "JPY")
    == ["It can't change while a return is filed, since that would relabel the duty reported."]
  expect paid(tab) == "$100.00 paid"
  expect edit_terms(tab, "Holder", "Mine").is_empty() and tab.is_visible("Saved the terms.")

  tab.visit("/returns/1")
  tab.click("Mark as unsettled")
  tab.click("Withdraw")
  tab.click("Withdraw the return")
  expect edit_terms(tab, "Currency", "JPY").is_empty() and paid(tab) == "¥0.00 paid"
}

test "a reported material's unit is only renamed by converting it" {
  tab = open_book(yard_with_wheels_and_r_1())
  for unit in ["t", "kilos"] {
    expect edit_material(tab, "Steel", "Steel", unit)
      == ["A return has reported a lot in this unit. Use Convert, where 1 making 1 renames it."]
  }

  expect edit_material(tab, "Steel", "Mild steel", "KG").is_empty()
  expect column(tab, 3) == ["1,400 KG", "200 pcs"]
  convert(tab, "1", "1", "kilos", material: "Mild steel")
  open_draft(tab, "2026-09-30")
  expect sheet(tab, "balances")[0]
    == "IM-1 Mild steel, kilos | 400 | 0 | 0 | 0 | 0 | 0 | 400 | $0.00"
  expect tab.is_visible("There's nothing to correct.")

  tab.click("Recipes")
  tab.click("Add a material")
  tab.type("Name", "Paint")
  tab.type("Unit", "L")
  tab.type("Duty rate", "6")
  tab.click("Save material")
  expect edit_material(tab, "Paint", "Paint", "gal").is_empty() and column(tab, 3)[1] == "0 gal"
}

test "a currency that was typed before another tab filed a return is refused" {
  tab = open_book(yard_with_wheels(), "/permit")
  other = open_tab("/")
  tab.type("Currency", "JPY")
  file_r_1(other)
  tab.click("Save the terms")
  expect tab.has_text(css(".field-error"), "while a return is filed")
  expect duty(other).1 == "$100.00"
}

test "a unit that was typed before another tab filed a return is refused" {
  tab = open_book(yard_with_wheels(), "/recipes")
  tab.click("Edit Steel")
  tab.type("Unit", "t")
  file_r_1(open_tab("/"))
  tab.click("Save material")
  expect tab.has_text(css(".field-error"), "Use Convert") and column(tab, 3)[0] == "1,400 kg"
}

test "a unit can be edited while none of the material's lots in the book has been reported" {
  var book = yard_with_wheels_and_r_1()
  book.remove_arrival(im_w)
  receive(edit book, arrival("2026-09-01", wheels, 10))
  tab = open_book(book)
  expect edit_material(tab, "Wheels", "Wheels", "pairs").is_empty()
  open_draft(tab, "2026-09-30")
  expect sheet(tab, "balances").has("IM-W Wheels, pcs | 200 | -200 | 0 | 0 | 0 | 0 | 0 | $0.00")
}

test "a book that has already been relabeled opens as before, and can still be edited" {
  var book = yard_with_wheels_and_r_1()
  book.settle_return(copy book.returns[0], true)
  in_yen = json.encode(saved_with(book, Permit { ..book.permit, currency: "JPY" }))
  tab = open_book(
    json.decode<Book>(in_yen.replace(`"name":"Steel","unit":"kg"`, `"name":"Steel","unit":"t"`))
  )
  expect paid(tab) == "¥100.00 paid"
  expect edit_terms(tab, "Holder", "Mine").is_empty() and tab.is_visible("Saved the terms.")
  expect edit_material(tab, "Steel", "Iron", "t").is_empty()
  open_draft(tab, "2026-09-30")
  expect sheet(tab, "balances")[0] == "IM-1 Iron, t | 400 | 0 | 0 | 0 | 0 | 0 | 400 | ¥0.00"
  expect sheet(tab, "filed") == ["R-1 | Up to Aug 31, 2026 | $100.00 | Settled"]
  tab.click("R-1")
  expect sheet(tab, "balances")[0]
    == "IM-1 Steel, kg | 0 | 0 | 1,000 | 500 | 0 | 100 | 400 | $100.00"
}
