// What the page says and does while the book can't be saved.
import test_tabs { BrowserTab, css, open_tab, wait }
import ./helpers { column, convert, file_as, open_book, open_draft, open_file, sheet, totals }
import ./rules/fixtures { yard_with_wheels }

with test_tabs

fn says_unsaved(tab: BrowserTab) -> Bool {
  tab.texts(css("main [role=alert]")).any(it => it.contains("unsaved changes"))
}

fn reload_asks(tab: BrowserTab) -> Bool {
  before = tab.browser_messages().size
  tab.reload()
  tab.browser_messages()[before..] == ["Leave site?"]
}

fn sell_steel(tab: BrowserTab, reference: Str, quantity: Str) {
  tab.click("Overview")
  tab.click("Local sale")
  tab.type("Reference", reference)
  tab.type("Material", "Steel")
  tab.type("Quantity", quantity)
  tab.click("Log local sale")
}

fn dismiss_all(tab: BrowserTab) {
  wait(1m)
  while tab.is_visible("Dismiss") { tab.click("Dismiss") }
}

fn file_r_1(tab: BrowserTab) {
  open_draft(tab, "2026-08-31")
  file_as(tab, "R-1")
}

// Makes the first `count` of three changes while storage is full.
fn work_unsaved(count: Int) -> BrowserTab {
  tab = open_book(yard_with_wheels())
  tab.set_storage_full(true)
  sell_steel(tab, "INV-2", "10")
  dismiss_all(tab)
  if count >= 2 { sell_steel(tab, "INV-3", "10") }
  if count >= 3 { file_r_1(tab) }
  tab
}

fn backup_in_notice(tab: BrowserTab) -> List<u8> {
  tab.click(css("main [role=alert] button", text: "Download a backup"))
  tab.downloads()[tab.downloads().size - 1].body
}

test "with storage full, every screen says so after each change, and a reload asks" {
  set_time_limit(120s)
  tab = work_unsaved(each(1..=3))
  for link in ["Overview", "IM-1", "Log", "Returns", "Recipes", "Permit"] {
    tab.click(link)
    expect says_unsaved(tab)
  }

  expect tab.browser_messages().is_empty() and reload_asks(tab)
}

test "the notice's backup has the unsaved changes" {
  tab = work_unsaved(3)
  tab.click("R-1")
  expect says_unsaved(tab)
  tab.click("Overview")
  expect totals(tab)[2] == "$120.00"

  other = open_tab("/permit", browser: "laptop")
  open_file(other, backup_in_notice(tab))
  expect totals(other)[2] == "$120.00" and not says_unsaved(other)
  other.click("Log")
  expect other.is_visible("Edit INV-2") and other.is_visible("Edit INV-3")
  other.click("Returns")
  expect sheet(other, "filed") == ["R-1 | Up to Aug 31, 2026 | $100.00 | Unsettled"]
}

test "the notice goes once there's room for a change, and a backup that can't be saved brings it back" {
  first = work_unsaved(3)
  backup = backup_in_notice(first)
  first.set_storage_full(false)
  first.close()

  tab = open_book(yard_with_wheels())
  tab.set_storage_full(true)
  convert(tab, "1000", "1", "t")
  expect says_unsaved(tab)
  tab.set_storage_full(false)
  sell_steel(tab, "INV-2", "0.01")
  expect not says_unsaved(tab) and not reload_asks(tab) and totals(tab)[2] == "$110.00"
  tab.click("Recipes")
  expect column(tab, 3) == ["1.39 t", "200 pcs"]

  tab.set_storage_full(true)
  tab.click("Permit")
  open_file(tab, backup)
  tab.click("Replace the book")
  expect says_unsaved(tab) and totals(tab)[2] == "$120.00"
}
