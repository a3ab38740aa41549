import csv
import test_tabs { BrowserTab, css, open_tab }
import ../helpers {
  backup_of, file_as, file_r_1, open_book, open_draft, open_file, open_return, retype, sheet,
}
import ../rules/entries { Arrival, Outflow }
import ../rules/fixtures {
  arrival, cart, carts, file, receive, send, steel, yard_with_r_1, yard_with_wheels,
}

with test_tabs

fn open_with_r_2() -> BrowserTab {
  tab = open_book(yard_with_r_1())
  open_draft(tab, "2026-09-30")
  file_as(tab, "R-2")
  tab
}

fn withdraw_shown(tab: BrowserTab) {
  tab.click("Withdraw")
  tab.click("Withdraw the return")
}

test "only the latest return is withdrawn, while it's unsettled, and Undo and a backup keep it" {
  tab = open_with_r_2()
  open_return(tab, "R-1")
  tab.click("Mark as settled")
  open_return(tab, "R-2")
  tab.click("Mark as settled")
  expect tab.texts(css("h1")) == ["Return R-2 Settled"] and not tab.is_visible("Withdraw")
  tab.click("Mark as unsettled")
  withdraw_shown(tab)
  expect tab.is_visible("The period starts on Sep 1, 2026.") and sheet(tab, "filed").size == 1

  tab.click("Undo")
  other = open_tab("/permit", browser: "laptop")
  open_file(other, backup_of(tab).body)
  other.click("Returns")
  expect sheet(other, "filed") == [
    "R-2 | Sep 1, 2026 to Sep 30, 2026 | $0.00 | Unsettled",
    "R-1 | Up to Aug 31, 2026 | $100.00 | Settled",
  ]
}

test "an earlier return can't be withdrawn, and settling it can be undone" {
  tab = open_with_r_2()
  open_return(tab, "R-1")
  expect not tab.is_visible("Withdraw")
  tab.click("Mark as settled")
  tab.click("Undo")
  expect tab.texts(css("h1")) == ["Return R-1 Unsettled"]
}

test "a return stays if the clerk doesn't agree to withdraw it" {
  tab = open_book(yard_with_r_1(), "/returns/1")
  tab.click("Withdraw")
  tab.press("escape")
  expect tab.texts(css("h1")) == ["Return R-1 Unsettled"] and tab.is_disabled("Undo")
}

test "a return isn't withdrawn if another tab settles it, follows it or replaces it during the question" {
  set_time_limit(120s)
  tab = open_book(yard_with_r_1(), "/returns/1")
  tab.click("Withdraw")
  other = open_tab("/returns/1")
  message = each(
    "A settled return can't be withdrawn.",
    "Only the latest return can be withdrawn.",
    "That return has been withdrawn.",
  )
  if message.contains("settled") {
    other.click("Mark as settled")
  } else {
    if message.contains("has been") { withdraw_shown(other) }
    open_draft(other, "2026-09-30")
    file_as(other, "R-2")
  }

  before = tab.stored(:unsent, "book")
  tab.click("Withdraw the return")
  expect tab.is_visible(message) and tab.stored(:unsent, "book") == before
}

test "an address with no return says so" {
  tab = open_book(yard_with_r_1(), "/returns/{each(0, 2)}")
  expect tab.is_visible("This return isn't in the book.")
}

test "a return is downloaded for a spreadsheet, and is the same once it's settled" {
  tab = open_book(yard_with_r_1(), "/returns/1")
  tab.click("Download")
  tab.click("Mark as settled")
  tab.click("Download")
  [first, second] = tab.downloads() else panic("there should be two")
  expect first.name == "return-2026-08-31.csv" and second.text() == first.text()
  rows = csv.rows(first.text(), ',').map(cells => cells.join(","))
  expect rows[1] == "R-1,Steel Yard,TI-7,,2026-08-31,USD,100.00"
  expect rows.has("IM-1,Steel,kg,2026-08-20,Export,EX-1,Cart,-500.0000,500.0000")
}

test "a printed return fits the paper, with long names and millions in its figures" {
  set_time_limit(120s)
  var book = yard_with_r_1()
  reference = "8".repeat(150)
  book.rename_product(cart, "W".repeat(150))
  large = Arrival { ..arrival("2026-06-01", steel, 9_876_543.2109, value: 98_765_432), reference }
  receive(edit book, large)
  send(edit book, Outflow { ..carts("2026-09-01", 999_999), reference })
  send(edit book, carts("2026-09-02", 999_999, fate: :sold))
  send(edit book, carts("2026-09-03", 999_999, fate: :scrapped))
  file(edit book, reference, "2027-02-01")
  tab = open_book(book, "/returns/2")

  // This is the width of A4 within its margins.
  tab.resize(700, 1000)
  expect tab.is_visible("Print")
  tab.set_printing(true)
  expect sheet(tab, "balances").size == 3 and not tab.is_visible("Print")
  expect not tab.overflows_horizontally(css("html"))
}

test "a return keeps the names that it was filed with, and new ones need no correction" {
  tab = open_book(yard_with_wheels())
  file_r_1(tab)
  tab.click("Recipes")
  tab.click("Edit Cart")
  tab.type("Name", "Wagon")
  tab.click("Save product")
  retype(tab, "EX-1", "Reference", "EX-9")
  tab.click("Save changes")
  tab.reload()

  open_return(tab, "R-1")
  expect sheet(tab, "movements").filter(line => line.contains("Export")) == [
    "IM-1 | Aug 20, 2026 | EX-1 | Export of Cart | -500 kg | 500 kg",
    "IM-W | Aug 20, 2026 | EX-1 | Export of Cart | -800 pcs | 200 pcs",
  ]
  tab.visit("/lots/4")
  expect sheet(tab, "statement")[1] == "Aug 20, 2026 | EX-9 | Export of Wagon | -500 kg | 500 kg"
  open_draft(tab, "2026-09-30")
  expect tab.is_visible("There's nothing to correct.")
}
