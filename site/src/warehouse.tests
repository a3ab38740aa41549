// Goods that wait in a warehouse while newer ones ship. IM-1 arrives on July 1, 2026, and is due
// out on January 1. IM-2 is a month later. Both deadlines have passed.
import csv
import test_tabs { BrowserTab, css }
import ./helpers { begin_export, draws, duty, open_book, previewed }
import ./rules/book { Book }
import ./rules/entries { Outflow }
import ./rules/fixtures { carts, send, steel_yard }

with test_tabs

fn log_ex_1(tab: BrowserTab) {
  begin_export(tab, "EX-1", 400, made_on: "2026-08-10", date: "2026-08-20")
  tab.click("Log export")
}

fn begin_ex_2(
  tab: BrowserTab,
  pieces: Int = 400,
  made_on: Str = "2026-07-15",
  date: Str = "2026-09-01",
) {
  begin_export(tab, "EX-2", pieces, made_on: made_on, date: date)
}

test "goods that were made first get the first lot, though they left last" {
  tab = open_book(steel_yard())
  log_ex_1(tab)
  begin_ex_2(tab)
  expect previewed(tab) == ["From IM-1: 1,000 kg of Steel", "Changes the draws of: EX-1"]
  tab.click("Log export")
  expect duty(tab) == ("$0.00", "$0.00", "$2,000.00")
  expect draws(tab) == ["IM-1 1,000 kg", "IM-2 1,000 kg"]
  for address in ["/lots/4", "/lots/5"] {
    tab.visit(address)
    expect tab.texts(css("h1 .badge")) == ["Closed"]
  }
}

test "the draws are the same if the older goods are logged first" {
  tab = open_book(steel_yard())
  begin_ex_2(tab)
  tab.click("Log export")
  log_ex_1(tab)
  expect draws(tab) == ["IM-1 1,000 kg", "IM-2 1,000 kg"]
}

test "a statement and its balance run by the days on which entries left" {
  tab = open_book(steel_yard())
  log_ex_1(tab)
  begin_ex_2(tab, pieces: 100)
  tab.click("Log export")
  expect draws(tab) == ["IM-1 250 kg", "IM-1 750 kg", "IM-2 250 kg"]
  expect duty(tab) == ("$750.00", "$0.00", "$1,250.00")
  tab.click("Download statements")
  expect csv.rows(tab.downloads()[0].text(), ',')[1..4].map(row => "{row[6]} {row[8]} {row[9]}")
    == ["IM-1 1000.0000 1000.0000", "EX-1 -750.0000 250.0000", "EX-2 -250.0000 0.0000"]
  tab.visit("/lots/4")
  expect tab.texts(css(".statement td")) == [
    "Jul 1, 2026", "IM-1", "Arrival", "1,000 kg", "1,000 kg",
    "Aug 20, 2026", "EX-1", "Export of Cart", "-750 kg", "250 kg",
    "Sep 1, 2026", "EX-2", "Export of Cart", "-250 kg", "0 kg",
  ]
}

test "a statement has one day's entries as they were logged, whenever their goods were made" {
  var book = steel_yard()
  send(edit book, Outflow { ..carts("2026-09-01", 10, made_on: "2026-08-10"), reference: "EX-9" })
  send(edit book, Outflow { ..carts("2026-09-01", 20, made_on: "2026-07-15"), reference: "EX-8" })
  tab = open_book(book, "/lots/4")
  expect tab.texts(css(".statement td:nth-child(2)")) == ["IM-1", "EX-9", "EX-8"]
  expect tab.texts(css(".statement td:last-child")) == ["1,000 kg", "975 kg", "925 kg"]
}

test "older goods only get their lot if they leave by its deadline" {
  tab = open_book(steel_yard())
  log_ex_1(tab)
  begin_ex_2(tab, date: "2027-01-02")
  expect previewed(tab) == ["No eligible lot for: 1,000 kg of Steel"]
  tab.click("Log export")
  expect duty(tab) == ("$1,000.00", "$0.00", "$1,000.00")
  expect draws(tab) == ["No lot for 1,000 kg of Steel", "IM-1 1,000 kg"]
  tab.click("Edit EX-2")
  tab.type("Date", "2027-01-01")
  expect previewed(tab) == ["From IM-1: 1,000 kg of Steel", "Changes the draws of: EX-1"]
  tab.click("Save changes")
  expect draws(tab) == ["IM-1 1,000 kg", "IM-2 1,000 kg"]
}

test "with one lot, the newer goods are left short" {
  tab = open_book(steel_yard(arrived: ["2026-07-01"]))
  log_ex_1(tab)
  begin_ex_2(tab)
  expect previewed(tab)
    == ["From IM-1: 1,000 kg of Steel", "Changes the draws of: EX-1, left short"]
  tab.click("Log export")
  expect draws(tab) == ["IM-1 1,000 kg", "No lot for 1,000 kg of Steel"]
}

test "of goods that were made on one day, those that left first draw first" {
  tab = open_book(steel_yard(arrived: ["2026-07-01"]))
  begin_export(tab, "EX-3", 300, made_on: "2026-07-15", date: "2026-09-01")
  tab.click("Log export")
  begin_export(tab, "EX-4", 300, made_on: "2026-07-15", date: "2026-08-25")
  tab.click("Log export")
  expect draws(tab) == ["IM-1 250 kg", "No lot for 500 kg of Steel", "IM-1 750 kg"]
}

test "unused material waits behind goods that were made before it was scrapped" {
  tab = open_book(steel_yard())
  tab.click("Scrap")
  tab.type("Reference", "SC-1")
  tab.type("Date", "2026-08-05")
  tab.type("Material", "Steel")
  tab.type("Quantity", "200")
  tab.click("Log scrap")
  begin_ex_2(tab)
  tab.click("Log export")
  expect draws(tab) == ["IM-1 1,000 kg", "IM-2 200 kg"]
  expect duty(tab) == ("$800.00", "$200.00", "$1,000.00")
}

test "goods that were made before any lot arrived take nothing from the others" {
  tab = open_book(steel_yard())
  log_ex_1(tab)
  begin_ex_2(tab, made_on: "2026-06-30")
  tab.click("Log export")
  expect draws(tab) == ["No lot for 1,000 kg of Steel", "IM-1 1,000 kg"]
}

// Eight exports of 250 kg empty both lots. They were made and left in the order of their numbers.
fn eight_exports() -> Book {
  var book = steel_yard()
  for n in reverse 1..9 {
    entry = carts("2026-08-2{n}", 100, made_on: "2026-08-0{n}")
    send(edit book, Outflow { ..entry, reference: "W-{n}" })
  }

  book
}

fn named(tab: BrowserTab) -> List<Text> { tab.texts(css(".redrawn li")) }

test "a form names five entries at most, those left short first, and counts the rest" {
  tab = open_book(eight_exports())
  begin_ex_2(tab, pieces: 100)
  expect named(tab) == ["W-8, left short", "W-4"]
  tab.type("Pieces", "250")
  expect named(tab)
    == ["W-6, left short", "W-7, left short", "W-8, left short", "W-2", "W-3", "and 1 more"]

  tab.type("Made on", "2026-08-01")
  tab.type("Date", "2026-08-01")
  tab.type("Pieces", "700")
  expect named(tab)
    == [2, 3, 4, 5, 6].map(n => "W-{n}, left short") + ["and 3 more, with 2 left short"]
}

test "a sale's form names the entries that it moves, and has nothing to count if there are five" {
  tab = open_book(eight_exports())
  tab.click("Local sale")
  tab.type("Date", "2026-08-04")
  tab.type("Material", "Steel")
  tab.type("Quantity", "1250")
  expect named(tab) == [4, 5, 6, 7, 8].map(n => "W-{n}, left short")
}

// A sale that goes first pushes every export back by so many places, and the last ones off the end.
test "a form names and counts the entries for a sale of any size" {
  places = each(1..=8)
  tab = open_book(eight_exports())
  tab.click("Local sale")
  tab.type("Date", "2026-08-01")
  tab.type("Material", "Steel")
  tab.type("Quantity", "{places * 250}")
  numbers = [1, 2, 3, 4, 5, 6, 7, 8]
  short = numbers.filter(n => n + places > 8).map(n => "W-{n}, left short")
  moved = numbers.filter(n => n <= 4 < n + places <= 8).map(n => "W-{n}")
  var expected = short + moved
  if expected.size > 5 {
    rest = "and {expected.size - 5} more"
    expected.truncate(5)
    expected.push(if short.size > 5 { "{rest}, with {short.size - 5} left short" } else { rest })
  }

  expect named(tab) == expected
}

test "a correction names an entry that it gives material back to, unmarked, and never itself" {
  var book = steel_yard(arrived: ["2026-07-01"])
  send(edit book, Outflow { ..carts("2026-08-20", 400, made_on: "2026-08-10"), reference: "EX-1" })
  send(edit book, Outflow { ..carts("2026-09-01", 400, made_on: "2026-07-15"), reference: "EX-2" })
  tab = open_book(book, "/log")
  tab.click("Edit EX-2")
  expect previewed(tab) == ["From IM-1: 1,000 kg of Steel"]
  tab.type("Pieces", "100")
  expect previewed(tab) == ["From IM-1: 250 kg of Steel", "Changes the draws of: EX-1"]
}
