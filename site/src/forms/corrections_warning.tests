// What becomes of a change to the book once R-1 has been filed, up to August 31.
import test_tabs { BrowserTab, css }
import ../helpers {
  begin_export, convert, download, draws, file_as, open_book, open_draft, open_return, retype,
  sheet, waiting,
}
import ../rules/fixtures { yard_in_august, yard_with_r_1 }

with test_tabs

fn warns(tab: BrowserTab) -> Bool {
  tab.is_visible(
    "Saving this changes the corrections for the next return. The filed returns stay as they are."
  )
}

// Returns whether the form warned.
fn save(tab: BrowserTab, entry: Str, field: Str, text: Str) -> Bool {
  retype(tab, entry, field, text)
  has_warned = warns(tab)
  tab.click("Save changes")
  expect tab.count(css("dialog")) == 0
  has_warned
}

fn read_return(tab: BrowserTab, reference: Str) -> (List<Text>, Text) {
  open_return(tab, reference)
  (tab.texts(css("main")), download(tab, "Download").text())
}

test "an export that redraws a reported one warns, and the next return corrects both lots" {
  tab = open_book(yard_with_r_1())
  filed = read_return(tab, "R-1")
  tab.click("Log")
  begin_export(tab, "EX-2", 300, made_on: "2026-09-01", date: "2026-09-10")
  expect not warns(tab)
  tab.type("Made on", "2026-07-15")
  expect warns(tab)
  tab.click("Log export")
  expect draws(tab) == ["IM-1 750 kg", "IM-1 100 kg", "IM-1 150 kg", "IM-2 350 kg"]
  expect read_return(tab, "R-1") == filed and waiting(tab) == "2 lots have"

  open_draft(tab, "2026-09-30")
  expect sheet(tab, "corrections") == [
    "IM-1 Steel, kg | Aug 20, 2026 | EX-1 | Export | 500 | 150",
    "IM-2 Steel, kg | Aug 20, 2026 | EX-1 | Export | 0 | 350",
  ]
  expect sheet(tab, "balances") == [
    "IM-1 Steel, kg | 400 | +350 | 0 | 750 | 0 | 0 | 0 | $0.00",
    "IM-2 Steel, kg | 1,000 | -350 | 0 | 0 | 0 | 0 | 650 | $0.00",
  ]
  file_as(tab, "R-2")
  expect waiting(tab) is none
  open_draft(tab, "2026-10-31")
  expect sheet(tab, "balances") == ["IM-2 Steel, kg | 650 | 0 | 0 | 0 | 0 | 0 | 650 | $0.00"]
}

test "a date only needs correcting once it leaves the filed periods, and a rate only in the duty" {
  tab = open_book(yard_with_r_1())
  expect not save(tab, "INV-1", "Date", "2026-08-25") and waiting(tab) is none
  expect save(tab, "INV-1", "Date", "2026-09-05")
  open_draft(tab, "2026-09-30")
  expect sheet(tab, "corrections") == [
    "IM-1 Steel, kg | Sep 5, 2026 | INV-1 | Local sale | 100 | 0",
    "IM-1 Steel, kg |  |  | Duty | $100.00 | $0.00",
  ]
  expect sheet(tab, "movements") == ["IM-1 | Sep 5, 2026 | INV-1 | Local sale | -100 kg | 400 kg"]
  expect sheet(tab, "balances")[0] == "IM-1 Steel, kg | 400 | +100 | 0 | 0 | 0 | 100 | 400 | $0.00"

  expect save(tab, "INV-1", "Date", "2026-08-31") and waiting(tab) is none
  expect save(tab, "IM-1", "Duty rate", "12")
  open_draft(tab, "2026-09-30")
  expect sheet(tab, "corrections") == ["IM-1 Steel, kg |  |  | Duty | $100.00 | $120.00"]
  expect tab.texts(css("tfoot td")) == ["$20.00"]
}

test "while a correction is waiting, a form only warns if its amount would change" {
  tab = open_book(yard_with_r_1())
  expect save(tab, "INV-1", "Quantity", "40") and save(tab, "EX-1", "Pieces", "100")
  expect not save(tab, "INV-1", "Date", "2026-08-15")
  expect not save(tab, "IM-1", "Declaration number", "IM-9")
  expect save(tab, "EX-1", "Pieces", "101") and waiting(tab) == "1 lot has"
}

test "a new arrival warns if it's dated in a filed period, even before it has a reference" {
  is_filed = each(true, false)
  tab = open_book(if is_filed { yard_with_r_1() } else { yard_in_august() })
  tab.click("Arrival")
  tab.type("Material", "Wheels")
  tab.type("Quantity", "5")
  tab.type("Customs value", "5")
  tab.type("Arrived on", "2026-09-01")
  expect not warns(tab)
  tab.type("Arrived on", "2026-08-31")
  expect warns(tab) == is_filed
}

test "a reported lot keeps its material, and neither its removal nor new names alter the return" {
  tab = open_book(yard_with_r_1())
  filed = read_return(tab, "R-1")
  retype(tab, "IM-2", "Material", "Wheels")
  tab.click("Save changes")
  expect tab.texts(css(".field-error"))
    == ["A return has reported this lot's material. Remove the lot, and log it again."]
  tab.click("Cancel")
  tab.click("Remove IM-2")

  tab.click("Recipes")
  tab.click("Edit Steel")
  tab.type("Name", "Iron")
  tab.click("Save material")
  convert(tab, "1", "1", "lb", material: "Iron")
  tab.click("Permit")
  for (field, text) in [("Holder", "Iron Yard"), ("Permit number", "TI-8")] {
    tab.type(field, text)
  }

  tab.click("Save the terms")

  open_draft(tab, "2026-09-30")
  expect sheet(tab, "corrections") == ["IM-2 Steel, kg | Aug 1, 2026 | IM-2 | Arrival | 1,000 | 0"]
  expect sheet(tab, "balances") == [
    "IM-1 Iron, lb | 400 | 0 | 0 | 0 | 0 | 0 | 400 | $0.00",
    "IM-2 Steel, kg | 1,000 | -1,000 | 0 | 0 | 0 | 0 | 0 | $0.00",
  ]
  expect sheet(tab, "filed") == ["R-1 | Up to Aug 31, 2026 | $100.00 | Unsettled"]
  expect read_return(tab, "R-1") == filed
}

test "an extension warns and moves an export, and the filed return keeps its overdue mark" {
  tab = open_book(yard_with_r_1())
  open_draft(tab, "2026-12-31")
  expect tab.count(css(".mark")) == 0
  tab.type("Last day", "2027-01-01")
  marked = "IM-1 Steel, kg | 400 | 0 | 0 | 0 | 0 | 0 | 400 Overdue | $0.00"
  expect sheet(tab, "balances")[0] == marked and tab.count(css(".mark")) == 1
  file_as(tab, "R-2")

  expect save(tab, "IM-1", "Special deadline", "2027-08-05")
  open_draft(tab, "2027-01-31")
  expect sheet(tab, "corrections") == [
    "IM-1 Steel, kg | Aug 20, 2026 | EX-1 | Export | 500 | 0",
    "IM-2 Steel, kg | Aug 20, 2026 | EX-1 | Export | 0 | 500",
  ]
  expect sheet(tab, "balances") == [
    "IM-1 Steel, kg | 400 | +500 | 0 | 0 | 0 | 0 | 900 | $0.00",
    "IM-2 Steel, kg | 1,000 | -500 | 0 | 0 | 0 | 0 | 500 | $0.00",
  ]
  tab.click("R-2")
  expect sheet(tab, "balances")[0] == marked
}
