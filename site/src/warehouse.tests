// Goods that wait in a warehouse while newer ones ship. IM-1 arrives on July 1, 2026, and is due
// out on January 1. IM-2 is a month later. Both deadlines have passed.
import test_tabs { BrowserTab, css }
import ./helpers { open_book, totals }
import ./rules/fixtures { steel_yard }

with test_tabs

fn begin_export(tab: BrowserTab, reference: Str, pieces: Int, made_on: Str, date: Str) {
  tab.click("Export")
  tab.type("Reference", reference)
  tab.type("Date", date)
  tab.type("Product", "Cart")
  tab.type("Pieces", "{pieces}")
  tab.type("Made on", made_on)
}

fn log_ex_1(tab: BrowserTab) {
  begin_export(tab, "EX-1", 400, "2026-08-10", "2026-08-20")
  tab.click("Log export")
}

fn begin_ex_2(
  tab: BrowserTab,
  pieces: Int = 400,
  made_on: Str = "2026-07-15",
  date: Str = "2026-09-01",
) {
  begin_export(tab, "EX-2", pieces, made_on, date)
}

// What the log shows beside each outflow, the last to leave first.
fn draws(tab: BrowserTab) -> List<Text> {
  tab.visit("/log")
  tab.texts(css(".chip")).filter(chip => not chip.starts_with("Due out"))
}

// The duty that's overdue, payable and cleared.
fn duty(tab: BrowserTab) -> (Text, Text, Text) {
  tab.visit("/")
  shown = totals(tab)
  (shown[1], shown[2], shown[4])
}

test "goods that were made first get the first lot, though they left last" {
  tab = open_book(steel_yard())
  log_ex_1(tab)
  begin_ex_2(tab)
  tab.click("Log export")
  expect duty(tab) == ("$0.00", "$0.00", "$2,000.00")
  expect draws(tab) == ["IM-1 1,000 kg", "IM-2 1,000 kg"]
  for address in ["/lots/4", "/lots/5"] {
    tab.visit(address)
    expect tab.texts(css("h1 .badge")) == ["Closed"]
  }
}
