// The page writes a book just as it did when these samples were taken, and still opens them.
import test_tabs { BrowserTab, open_tab }
import ./helpers {
  backup_of, convert, file_as, file_r_1, open_book, open_draft, open_file, open_return, retype,
  sheet,
}
import ./rules/fixtures { yard_with_wheels }

with test_tabs

const packed: [u8] = embed "samples/packed.json"
const backup: [u8] = embed "samples/backup.json"

fn file_in_two_units() -> BrowserTab {
  tab = open_book(yard_with_wheels())
  file_r_1(tab)
  convert(tab, "1000", "1", "t")
  retype(tab, "INV-1", "Quantity", "0.15")
  tab.click("Save changes")
  open_draft(tab, "2026-09-30")
  file_as(tab, "R-2")
  tab.reload()
  tab
}

fn expect_both_returns(tab: BrowserTab) {
  open_return(tab, "R-2")
  expect sheet(tab, "balances")[0] == "IM-1 Steel, t | 0.4 | -0.05 | 0 | 0 | 0 | 0 | 0.35 | $50.00"
  open_return(tab, "R-1")
  expect sheet(tab, "balances")[0]
    == "IM-1 Steel, kg | 0 | 0 | 1,000 | 500 | 0 | 100 | 400 | $100.00"
}

test "a book with returns in two units is saved and backed up byte for byte as before" {
  tab = file_in_two_units()
  expect_both_returns(tab)
  expect tab.stored(:unsent, "book") == packed.utf8()
  expect backup_of(tab).body == backup
}

test "both samples open" {
  tab = open_tab("/permit")
  open_file(tab, each(packed, backup))
  expect_both_returns(tab)
}
