import test_tabs { BrowserTab, css, open_tab }
import ../helpers { file_as, open_book, open_draft, sheet }
import ../rules/fixtures { yard_with_r_1 }

with test_tabs

fn open_with_r_2() -> BrowserTab {
  tab = open_book(yard_with_r_1())
  open_draft(tab, "2026-09-30")
  file_as(tab, "R-2")
  tab
}

fn open_return(tab: BrowserTab, reference: Str) {
  tab.click("Returns")
  tab.click(reference)
}

fn withdraw_shown(tab: BrowserTab) {
  tab.click("Withdraw")
  tab.click("Withdraw the return")
}

test "only the latest return is withdrawn, while it's unsettled, and Undo and a backup keep it" {
  tab = open_with_r_2()
  open_return(tab, "R-1")
  tab.click("Mark as settled")
  open_return(tab, "R-2")
  tab.click("Mark as settled")
  expect tab.texts(css("h1")) == ["Return R-2 Settled"] and not tab.is_visible("Withdraw")
  tab.click("Mark as unsettled")
  withdraw_shown(tab)
  expect tab.is_visible("The period starts on Sep 1, 2026.") and sheet(tab, "filed").size == 1

  tab.click("Undo")
  tab.click("Permit")
  tab.click("Download a backup")
  other = open_tab("/permit", browser: "laptop")
  other.add_file("backup.json", "application/json", tab.downloads()[0].body)
  other.type(css("input[type=file]"), "backup.json")
  other.click("Returns")
  expect sheet(other, "filed") == [
    "R-2 | Sep 1, 2026 to Sep 30, 2026 | $0.00 | Unsettled",
    "R-1 | Up to Aug 31, 2026 | $100.00 | Settled",
  ]
}

test "an earlier return can't be withdrawn, and settling it can be undone" {
  tab = open_with_r_2()
  open_return(tab, "R-1")
  expect not tab.is_visible("Withdraw")
  tab.click("Mark as settled")
  tab.click("Undo")
  expect tab.texts(css("h1")) == ["Return R-1 Unsettled"]
}

test "a return stays if the clerk doesn't agree to withdraw it" {
  tab = open_book(yard_with_r_1(), "/returns/1")
  tab.click("Withdraw")
  tab.press("escape")
  expect tab.texts(css("h1")) == ["Return R-1 Unsettled"] and tab.is_disabled("Undo")
}

test "a return isn't withdrawn if another tab settles it, follows it or replaces it during the question" {
  set_time_limit(120s)
  tab = open_book(yard_with_r_1(), "/returns/1")
  tab.click("Withdraw")
  other = open_tab("/returns/1")
  message = each(
    "A settled return can't be withdrawn.",
    "Only the latest return can be withdrawn.",
    "That return has been withdrawn.",
  )
  if message.contains("settled") {
    other.click("Mark as settled")
  } else {
    if message.contains("has been") { withdraw_shown(other) }
    open_draft(other, "2026-09-30")
    file_as(other, "R-2")
  }

  before = tab.stored(:unsent, "book")
  tab.click("Withdraw the return")
  expect tab.is_visible(message) and tab.stored(:unsent, "book") == before
}

test "an address with no return says so" {
  tab = open_book(yard_with_r_1(), "/returns/{each(0, 2)}")
  expect tab.is_visible("This return isn't in the book.")
}
