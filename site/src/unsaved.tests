// What the page says and does while the book can't be saved.
import json
import random
import test_tabs { BrowserTab, css, open_tab, wait }
import ./helpers {
  backup_of, begin_loose_steel, column, convert, download, duty, file_as, file_r_1, open_book,
  open_draft, open_file, open_return, says_unsaved, sheet, totals,
}
import ./rules/book { Book }
import ./rules/fixtures { yard_with_r_1, yard_with_wheels, yard_with_wheels_and_r_1 }

with test_tabs

fn reload_asks(tab: BrowserTab) -> Bool {
  before = tab.browser_messages().size
  tab.reload()
  tab.browser_messages()[before..] == ["Leave site?"]
}

fn sell_steel(tab: BrowserTab, reference: Str, quantity: Str) {
  tab.click("Overview")
  begin_loose_steel(tab, "Local sale", reference, quantity)
  tab.click("Log local sale")
}

fn dismiss_all(tab: BrowserTab) {
  wait(1m)
  while tab.is_visible("Dismiss") { tab.click("Dismiss") }
}

// Makes the first `count` of three changes while storage is full.
fn work_unsaved(count: Int) -> BrowserTab {
  tab = open_book(yard_with_wheels())
  tab.set_storage_full(true)
  sell_steel(tab, "INV-2", "10")
  dismiss_all(tab)
  if count >= 2 { sell_steel(tab, "INV-3", "10") }
  if count >= 3 { file_r_1(tab) }
  tab
}

fn backup_in_notice(tab: BrowserTab) -> List<u8> {
  download(tab, css("main [role=alert] button", text: "Download a backup")).body
}

test "with storage full, every screen says so after each change, and a reload asks" {
  set_time_limit(120s)
  tab = work_unsaved(each(1..=3))
  for link in ["Overview", "IM-1", "Log", "Returns", "Recipes", "Permit"] {
    tab.click(link)
    expect says_unsaved(tab)
  }

  expect tab.browser_messages().is_empty() and reload_asks(tab)
}

test "the notice's backup has the unsaved changes" {
  tab = work_unsaved(3)
  tab.click("R-1")
  expect says_unsaved(tab)
  tab.click("Overview")
  expect totals(tab)[2] == "$120.00"

  other = open_tab("/permit", browser: "laptop")
  open_file(other, backup_in_notice(tab))
  expect totals(other)[2] == "$120.00" and not says_unsaved(other)
  other.click("Log")
  expect other.is_visible("Edit INV-2") and other.is_visible("Edit INV-3")
  other.click("Returns")
  expect sheet(other, "filed") == ["R-1 | Up to Aug 31, 2026 | $100.00 | Unsettled"]
}

test "the notice goes once there's room for a change, and a backup that can't be saved brings it back" {
  first = work_unsaved(3)
  backup = backup_in_notice(first)
  first.set_storage_full(false)
  first.close()

  tab = open_book(yard_with_wheels())
  tab.set_storage_full(true)
  convert(tab, "1000", "1", "t")
  expect says_unsaved(tab)
  tab.set_storage_full(false)
  sell_steel(tab, "INV-2", "0.01")
  expect not says_unsaved(tab) and not reload_asks(tab) and totals(tab)[2] == "$110.00"
  tab.click("Recipes")
  expect column(tab, 3) == ["1.39 t", "200 pcs"]

  tab.set_storage_full(true)
  tab.click("Permit")
  open_file(tab, backup)
  tab.click("Replace the book")
  expect says_unsaved(tab) and totals(tab)[2] == "$120.00"
}

// Every way in which the page writes the book, and what can get in the way.
type Step =
  | fill_storage
  | make_room
  | dismiss
  | other_tab_saves
  | sell
  | remove
  | convert
  | file
  | settle
  | terms
  | undo
  | redo
  | open_backup

fn change_holder(tab: BrowserTab, holder: Str) {
  tab.click("Permit")
  tab.type("Holder", holder)
  tab.click("Save the terms")
}

// `number` is different for each step, so that no change is refused as a repeat.
fn take_step(tab: BrowserTab, step: Step, number: Int) {
  match step {
    :fill_storage => tab.set_storage_full(true)
    :make_room => tab.set_storage_full(false)
    :dismiss => dismiss_all(tab)
    :other_tab_saves => {
      tab.set_storage_full(false)
      other = open_tab("/")
      change_holder(other, "Other {number}")
      other.close()
    }
    :sell => sell_steel(tab, "SALE-{number}", "1")
    :remove => {
      tab.click("Log")
      if tab.is_visible("Remove EX-1") { tab.click("Remove EX-1") }
    }
    :convert => convert(tab, "1", "2", "unit {number}")
    :file => {
      open_draft(tab, "2026-09-{10 + number}")
      file_as(tab, "R-{10 + number}")
    }
    :settle => {
      open_return(tab, "R-1")
      tab.click(css("main header button", showing: "Mark as"))
    }
    :terms => change_holder(tab, "Holder {number}")
    :undo => if tab.is_enabled("Undo") { tab.click("Undo") }
    :redo => if tab.is_enabled("Redo") { tab.click("Redo") }
    :open_backup => {
      tab.click("Permit")
      open_file(tab, json.encode(yard_with_r_1()).bytes)
      tab.click("Replace the book")
    }
  }
}

// A browser drops downloads that come in a burst, hence the wait.
fn book_on_show(tab: BrowserTab) -> Book {
  wait(2s)
  json.decode<Book>(backup_of(tab).body)
}

// A book is saved if a new tab opens on it.
fn expect_truth_after(steps: [Step]) {
  tab = open_book(yard_with_wheels_and_r_1())
  var is_unsaved = false
  for number, step in steps {
    take_step(tab, step, number)
    is_said = says_unsaved(tab)
    fresh = open_tab("/")
    is_unsaved = book_on_show(tab) != book_on_show(fresh)
    fresh.close()
    expect is_said == is_unsaved
  }

  expect reload_asks(tab) == is_unsaved
}

// A step takes about half a second, so these are a few shuffles and not hundreds of drawn lists.
test "whatever is done, the page says that the book is unsaved just when it is" {
  set_time_limit(300s)
  var rng = random.new(each(1..=4))
  var steps: List<Step> = Step.all + [Step.fill_storage, :fill_storage, :undo]
  rng.shuffle(edit steps)
  expect_truth_after([Step.fill_storage] + steps)
}

test "each kind of change is unsaved until it's undone, and Undo is a change too" {
  set_time_limit(300s)
  change = each(Step.sell, :remove, :convert, :file, :settle, :terms, :open_backup)
  expect_truth_after([
    :fill_storage,
    change,
    :undo,
    :redo,
    :make_room,
    :terms,
    :fill_storage,
    :undo,
  ])
}

test "unsaved changes stay on show, and are said to be unsaved, once another tab has saved" {
  set_time_limit(120s)
  expect_truth_after([:fill_storage, :sell, :other_tab_saves, :sell, :undo, :undo, :terms])
  expect_truth_after([:fill_storage, :sell, :undo, :other_tab_saves, :terms])
}

test "the example has no unsaved changes once they've been undone" {
  tab = open_tab("/log")
  tab.set_storage_full(true)
  tab.click("Remove IM-4370")
  expect says_unsaved(tab)
  tab.click("Undo")
  expect not says_unsaved(tab) and not reload_asks(tab)
}

test "a book that replaces an unreadable one is said to be unsaved too" {
  tab = open_tab("/permit")
  tab.store(:unsent, "book", "\{broken")
  tab.set_storage_full(true)
  tab.click("Start an empty book")
  tab.click("Replace the book")
  expect says_unsaved(tab) and reload_asks(tab)
}

test "no toast lets an unsaved change pass for saved" {
  tab = work_unsaved(3)
  expect tab.is_visible("Filed R-1. This isn't saved yet.")
  change_holder(tab, "Mine")
  expect tab.is_visible("Changed the terms. This isn't saved yet.")
}

test "a refused change leaves the notice up, and Undo takes it down" {
  tab = open_book(yard_with_wheels())
  tab.set_storage_full(true)
  file_r_1(tab)
  expect says_unsaved(tab)
  tab.click("Permit")
  tab.type("Currency", "JPY")
  tab.click("Save the terms")
  expect tab.has_text(css(".field-error"), "while a return is filed") and says_unsaved(tab)
  tab.click("Undo")
  expect not says_unsaved(tab)

  tab.set_storage_full(false)
  tab.click("Save the terms")
  expect tab.is_visible("Saved the terms.")
  tab.reload()
  expect duty(tab).1 == "¥100.00"
}

test "the notice stays in sight down a long screen" {
  set_time_limit(120s)
  tab = open_tab("/log")
  tab.resize(each(390, 1024), 700)
  tab.set_storage_full(true)
  tab.click("Remove IM-4370")
  tab.scroll_by(css("h1"), 0.0, 900.0)
  (bar, notice) = (tab.bounding_box(css(".shell > header")), tab.bounding_box(css(".unsaved")))
  expect tab.bounding_box(css("h1")).y < 0.0 and bar.height <= notice.y < 100.0
}
