// A factory's two years, in Chromium's own storage.
import json
import test_tabs { BrowserTab, css, open_tab }
import ./helpers {
  backup_of, column, duty, file_as, open_book, open_draft, open_file, says_unsaved,
}
import ./rules/book { Book }
import ./rules/fixtures { quarter_end, radio_factory, yard_with_r_1 }

with test_tabs

// Asking about layout moves a test to Chromium, whose storage has a limit.
fn use_chromium(tab: BrowserTab) { _ = tab.bounding_box(css("h1")) }

fn expect_kept(tab: BrowserTab, whole: Book) {
  expect not says_unsaved(tab)
  tab.reload()
  tab.click("Returns")
  expect column(tab, 3) == List.filled(8, "$0.00") and duty(tab).2 == "$43,200.00"
  expect json.decode<Book>(backup_of(tab).body) == whole
}

// Six returns are as many as the page could keep before it packed them.
test "a book that has all but filled storage takes its seventh and eighth returns" {
  set_time_limit(300s)
  tab = open_book(radio_factory(6))
  use_chromium(tab)
  for quarter in 7..=8 {
    open_draft(tab, "{quarter_end(quarter)}")
    file_as(tab, "R-{quarter}")
    expect not says_unsaved(tab)
  }

  expect_kept(tab, radio_factory(8))
}

test "a backup with eight returns is kept" {
  set_time_limit(300s)
  whole = radio_factory(8)
  expect whole.returns.map(it => it.report.rows.values().sum(row => row.lines.size - 1))
    == List.filled(8, 5400)

  tab = open_tab("/permit")
  use_chromium(tab)
  open_file(tab, json.encode(whole).bytes)
  expect_kept(tab, whole)
}

// Chromium keeps 5,242,880 characters. The book has 0.4 million of them, its old text 1 million,
// and a return needs 0.16 million.
test "the copy of a book's text from before it was packed gives way to the book" {
  set_time_limit(300s)
  tab = open_book(radio_factory(1), "/returns/1")
  use_chromium(tab)
  tab.click("Mark as settled")
  expect tab.stored_keys(:unsent).has("book.replaced")
  tab.store(:local, "pad", "x".repeat(3_850_000))
  open_draft(tab, "{quarter_end(2)}")
  file_as(tab, "R-2")
  expect not says_unsaved(tab)
  tab.reload()
  expect column(tab, 1) == ["R-2", "R-1"]
}

test "what the browser has saved opens as a backup too" {
  tab = open_book(yard_with_r_1(), "/returns/1")
  tab.click("Mark as settled")
  other = open_tab("/permit", browser: "laptop")
  open_file(other, (tab.stored(:unsent, "book") else "").bytes)
  expect backup_of(other).body == backup_of(tab).body
}
