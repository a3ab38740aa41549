// Entries that name their lot. IM-1 arrives on July 1, 2026, and is due out on January 1. IM-2 is a
// month later. Both deadlines have passed, and each kilo carries a dollar of duty.
import test_tabs { BrowserTab, css }
import ./helpers { begin_export, begin_loose_steel, draws, duty, open_book, previewed }
import ./rules/fixtures { carts, loose_steel, send, steel_yard }

with test_tabs

fn begin_from_im_1(tab: BrowserTab, kind: Str, reference: Str, kilos: Int, date: Str) {
  begin_loose_steel(tab, kind, reference, "{kilos}")
  tab.type("Date", date)
  tab.type("From lot", "IM-1, due Jan 1, 2027")
}

fn begin_inv_1(tab: BrowserTab) {
  begin_from_im_1(tab, "Local sale", "INV-1", 200, "2026-08-05")
}

fn begin_ex_1(tab: BrowserTab, made_on: Str = "2026-08-03") {
  begin_export(tab, "EX-1", 400, made_on: made_on, date: "2026-08-20")
}

test "a sale keeps the lot that it names, though goods that were made before it are logged later" {
  tab = open_book(steel_yard())
  begin_inv_1(tab)
  tab.click("Log local sale")
  begin_ex_1(tab)
  expect previewed(tab) == ["From IM-1: 800 kg of Steel", "From IM-2: 200 kg of Steel"]
  tab.click("Log export")
  expect draws(tab) == ["IM-1 800 kg", "IM-2 200 kg", "IM-1 200 kg"]
  expect duty(tab) == ("$800.00", "$200.00", "$1,000.00")
}

test "a sale that's logged after those goods moves them to the next lot" {
  tab = open_book(steel_yard())
  begin_ex_1(tab)
  tab.click("Log export")
  begin_inv_1(tab)
  expect previewed(tab) == ["From IM-1: 200 kg of Steel", "Changes the draws of: EX-1"]
  tab.click("Log local sale")
  expect draws(tab) == ["IM-1 800 kg", "IM-2 200 kg", "IM-1 200 kg"]
  expect duty(tab) == ("$800.00", "$200.00", "$1,000.00")
}

test "a sale has the lot that it names even if that leaves an export short, until it names none" {
  tab = open_book(steel_yard())
  begin_ex_1(tab, made_on: "2026-07-15")
  tab.click("Log export")
  begin_inv_1(tab)
  expect previewed(tab) == ["From IM-1: 200 kg of Steel", "Changes the draws of: EX-1, left short"]
  tab.click("Log local sale")
  expect duty(tab) == ("$1,000.00", "$200.00", "$800.00")
  expect draws(tab) == ["IM-1 800 kg", "No lot for 200 kg of Steel", "IM-1 200 kg"]

  tab.click("Edit INV-1")
  tab.type("From lot", "Earliest deadline first")
  expect previewed(tab) == ["From IM-2: 200 kg of Steel", "Changes the draws of: EX-1"]
  tab.click("Save changes")
  expect draws(tab) == ["IM-1 1,000 kg", "IM-2 200 kg"]
}

test "entries that name one lot share it by date, and draw on no other" {
  tab = open_book(steel_yard())
  begin_from_im_1(tab, "Local sale", "INV-2", 700, "2026-08-10")
  tab.click("Log local sale")
  begin_from_im_1(tab, "Scrap", "SC-1", 500, "2026-08-05")
  expect previewed(tab) == ["From IM-1: 500 kg of Steel", "Changes the draws of: INV-2, left short"]
  tab.click("Log scrap")
  expect draws(tab) == ["IM-1 500 kg", "No lot for 200 kg of Steel", "IM-1 500 kg"]
  expect duty(tab) == ("$1,000.00", "$1,000.00", "$0.00")
}

test "an export holds nothing of the lot that it names, unless it leaves by that lot's deadline" {
  tab = open_book(steel_yard())
  begin_from_im_1(tab, "Export", "EX-2", 100, "2027-01-02")
  tab.click("Log export")
  begin_ex_1(tab)
  tab.click("Log export")
  expect draws(tab) == ["No lot for 100 kg of Steel", "IM-1 1,000 kg"]

  tab.click("Edit EX-2")
  tab.type("Date", "2027-01-01")
  tab.click("Save changes")
  expect draws(tab) == ["IM-1 100 kg", "IM-1 900 kg", "IM-2 100 kg"]
}

test "in a saved book, a named sale draws ahead of an earlier export and is stated after it" {
  var book = steel_yard()
  send(edit book, carts("2026-08-20", 400))
  send(edit book, loose_steel("2026-09-01", :sold, 200, lot: book.arrivals.keys()[0]))
  tab = open_book(book, "/lots/4")
  expect tab.texts(css(".statement td")) == [
    "Jul 1, 2026", "IM-1", "Arrival", "1,000 kg", "1,000 kg",
    "Aug 20, 2026", "EX 2026-08-20", "Export of Cart", "-800 kg", "200 kg",
    "Sep 1, 2026", "OUT 2026-09-01", "Local sale", "-200 kg", "0 kg",
  ]
}

test "the log and the form say that entries which name a lot go first" {
  tab = open_book(steel_yard(), "/log")
  expect tab.texts(css("hgroup p"))[0]
    .starts_with("Entries that name a lot take their material first, by date.")
  tab.click("Local sale")
  expect tab.is_visible("Entries that name a lot draw first, and on that lot alone.")
  tab.type("Contents", "Finished goods")
  expect tab.texts(css(".field small"))[0]
    .starts_with("Goods made first draw first, after any entries that name a lot.")
}
