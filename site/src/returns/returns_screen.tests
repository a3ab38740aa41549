import test_tabs { BrowserTab, css }
import ../helpers { open_draft, open_book, sheet }
import ../rules/fixtures { yard_in_august, yard_with_r_1 }

with test_tabs

fn errors(tab: BrowserTab) -> List<Text> { tab.texts(css(".field-error, .form-error")) }

test "the first draft follows its last day" {
  tab = open_book(yard_in_august())
  open_draft(tab, "2026-06-30")
  expect sheet(tab, "balances") == ["No lot has anything to report."]
  tab.type("Last day", "2026-07-31")
  expect sheet(tab, "balances") == ["IM-1 Steel, kg | 0 | 0 | 1,000 | 0 | 0 | 0 | 1,000 | $0.00"]
  tab.type("Last day", "2026-08-30")
  expect sheet(tab, "balances")[0] == "IM-1 Steel, kg | 0 | 0 | 1,000 | 500 | 0 | 0 | 500 | $0.00"

  tab.type("Last day", "2026-08-31")
  tab.reload()
  expect tab.texts(css(".period")) == ["Draft Up to Aug 31, 2026"]
  expect sheet(tab, "balances") == [
    "IM-1 Steel, kg | 0 | 0 | 1,000 | 500 | 0 | 100 | 400 | $100.00",
    "IM-2 Steel, kg | 0 | 0 | 1,000 | 0 | 0 | 0 | 1,000 | $0.00",
  ]
  expect tab.texts(css("tfoot td")) == ["$100.00"] and tab.is_visible("There's nothing to correct.")
  expect sheet(tab, "movements") == [
    "IM-1 | Jul 1, 2026 | IM-1 | Arrival | 1,000 kg | 1,000 kg",
    "IM-1 | Aug 20, 2026 | EX-1 | Export of Cart | -500 kg | 500 kg",
    "IM-1 | Aug 31, 2026 | INV-1 | Local sale | -100 kg | 400 kg",
    "IM-2 | Aug 1, 2026 | IM-2 | Arrival | 1,000 kg | 1,000 kg",
  ]
}

test "there's no draft for a day that's filed already, or isn't over" {
  tab = open_book(yard_with_r_1())
  open_draft(tab, "2027-02-28")
  expect errors(tab) == [] and tab.texts(css(".period")) == ["Draft Sep 1, 2026 to Feb 28, 2027"]
  for (last_day, message) in [
    ("2026-08-31", "The last day has to be after the previous return's."),
    ("2027-03-01", "The last day has to be before today."),
    ("1989-12-31", "Enter a year from 1990 to 2199."),
  ] {
    tab.type("Last day", last_day)
    expect errors(tab) == [message] and sheet(tab, "balances") == []
  }
}
