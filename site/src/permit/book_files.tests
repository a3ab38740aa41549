import json
import test_tabs { BrowserTab, css, open_tab }
import ../helpers { backup_of, cart_works, open_book, open_file, totals }

with test_tabs

test "a backup opens in another browser with the same figures" {
  backup = backup_of(open_book(cart_works()))
  expect backup.name == "drawdown-2027-03-01.json"
  other = open_tab("/permit", browser: "laptop")
  open_file(other, backup.body)
  expect totals(other) == ["$590.00", "$90.00", "$25.00", "$1,350.00", "$1,305.00"]
}

test "a file that isn't a backup changes nothing" {
  tab = open_book(cart_works(), "/permit")
  open_file(tab, "\{}".bytes)
  expect tab.is_visible("That file isn't a backup from this page, or it's damaged.")
  expect tab.is_disabled("Undo")
}

test "a book with goods that were made after they left opens neither as a backup nor as saved" {
  impossible = json.encode(cart_works()).replace("2027-02-10", "2027-02-15")
  tab = open_book(cart_works(), "/permit")
  open_file(tab, impossible.bytes)
  expect tab.is_visible("That file isn't a backup from this page, or it's damaged.")
  expect tab.is_disabled("Undo")
  tab.store(:unsent, "book", impossible)
  tab.reload()
  tab.click("Download what was saved")
  expect tab.downloads()[0].text() == impossible
}

test "a book with work in it is only replaced on request, and Undo brings it back" {
  tab = open_book(cart_works(), "/permit")
  tab.click("Start an empty book")
  tab.press("escape")
  expect tab.value("Holder") == "Cart Works"
  tab.click("Open the example")
  tab.click("Replace the book")
  expect tab.texts(css("h1")) == ["Harbor Cycle Works"]
  tab.click("Undo")
  expect tab.texts(css("h1")) == ["Cart Works"]
}

test "a saved book that can't be read is only replaced on request" {
  tab = open_tab("/permit")
  tab.store(:unsent, "book", "\{broken")
  expect tab.is_disabled("Download a backup")
  tab.click("Start an empty book")
  expect tab.stored(:unsent, "book") == "\{broken"
  expect tab.has_text(css("dialog"), "Undo won't bring it back.")
  tab.click("Replace the book")
  expect tab.texts(css("h1")) == ["Your permit"] and tab.is_disabled("Undo")
}

type Attempt = undo | redo | remove | log | rename | withdraw | terms | example | backup

fn attempt(tab: BrowserTab, what: Attempt) {
  match what {
    :undo => tab.press("ctrl+z")
    :redo => tab.press("ctrl+shift+z")
    :remove => tab.click("Remove IM-4382")
    :log => {
      tab.click("Export")
      tab.type("Reference", "EX-2")
      tab.type("Product", "City bike")
      tab.type("Pieces", "1")
      tab.click("Log export")
    }
    :rename => {
      tab.click("Recipes")
      tab.click("Edit Hub motors")
      tab.type("Name", "Motors")
      tab.click("Save material")
    }
    :withdraw => {
      tab.click("Recipes")
      tab.click(css(".version button"))
    }
    :terms => {
      tab.click("Permit")
      tab.type("Holder", "Mine")
      tab.click("Save the terms")
    }
    :example => {
      tab.click("Permit")
      tab.click("Open the example")
    }
    :backup => {
      tab.click("Permit")
      open_file(tab, json.encode(cart_works()).bytes)
    }
  }
}

test "nothing saves over a book that can't be read, unless the clerk has said so" {
  set_time_limit(300s)

  // This leaves one step to undo and one to redo.
  tab = open_tab("/log")
  tab.click("Remove IM-4370")
  tab.click("Remove IM-4310")
  tab.click("Undo")

  // An open tab goes on showing the last book that it read, and a fresh one shows the example.
  tab.store(:unsent, "book", "\{broken")
  if each(false, true) { tab.reload() }
  attempt(tab, Attempt.all[each(0..Attempt.all.size)])
  expect tab.stored(:unsent, "book") == "\{broken"
  expect tab.count(css(".unreadable")) == 1
}
