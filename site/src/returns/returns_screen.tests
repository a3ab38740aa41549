import test_tabs { BrowserTab, css, open_tab }
import ../helpers { file_as, open_book, open_draft, retype, sheet }
import ../rules/fixtures { yard_in_august, yard_with_r_1 }

with test_tabs

fn errors(tab: BrowserTab) -> List<Text> { tab.texts(css(".field-error, .form-error")) }

test "the first draft follows its last day" {
  tab = open_book(yard_in_august())
  open_draft(tab, "2026-06-30")
  expect sheet(tab, "balances") == ["No lot has anything to report."]
  tab.type("Last day", "2026-07-31")
  expect sheet(tab, "balances") == ["IM-1 Steel, kg | 0 | 0 | 1,000 | 0 | 0 | 0 | 1,000 | $0.00"]
  tab.type("Last day", "2026-08-30")
  expect sheet(tab, "balances")[0] == "IM-1 Steel, kg | 0 | 0 | 1,000 | 500 | 0 | 0 | 500 | $0.00"

  tab.type("Last day", "2026-08-31")
  tab.reload()
  expect tab.texts(css(".period")) == ["Draft Up to Aug 31, 2026 · Steel Yard · permit TI-7"]
  expect sheet(tab, "balances") == [
    "IM-1 Steel, kg | 0 | 0 | 1,000 | 500 | 0 | 100 | 400 | $100.00",
    "IM-2 Steel, kg | 0 | 0 | 1,000 | 0 | 0 | 0 | 1,000 | $0.00",
  ]
  expect tab.texts(css("tfoot td")) == ["$100.00"] and tab.is_visible("There's nothing to correct.")
  expect sheet(tab, "movements") == [
    "IM-1 | Jul 1, 2026 | IM-1 | Arrival | 1,000 kg | 1,000 kg",
    "IM-1 | Aug 20, 2026 | EX-1 | Export of Cart | -500 kg | 500 kg",
    "IM-1 | Aug 31, 2026 | INV-1 | Local sale | -100 kg | 400 kg",
    "IM-2 | Aug 1, 2026 | IM-2 | Arrival | 1,000 kg | 1,000 kg",
  ]
}

test "there's no draft for a day that's filed already, or isn't over" {
  tab = open_book(yard_with_r_1())
  open_draft(tab, "2027-02-28")
  expect errors(tab) == []
    and tab.texts(css(".period"))
      == ["Draft Sep 1, 2026 to Feb 28, 2027 · Steel Yard · permit TI-7"]
  for (last_day, message) in [
    ("2026-08-31", "The last day has to be after the previous return's."),
    ("2027-03-01", "The last day has to be before today."),
    ("1989-12-31", "Enter a year from 1990 to 2199."),
  ] {
    tab.type("Last day", last_day)
    expect errors(tab) == [message] and sheet(tab, "balances") == []
    expect tab.is_disabled("File the return")
  }
}

test "a draft is filed under a reference of its own, and listed above the earlier ones" {
  tab = open_book(yard_in_august(), "/returns")
  expect tab.is_visible("No return has been filed yet.")
  tab.type("Return reference", "R-1")
  tab.type("Last day", "2026-08-31")
  drafted = (sheet(tab, "balances"), sheet(tab, "movements"))
  tab.click("File the return")

  tab.type("Last day", "2026-09-30")
  for (reference, message) in [
    (" ", "Fill this in."),
    (" r-1 ", "Another return has that reference."),
  ] {
    file_as(tab, reference)
    expect errors(tab) == [message]
  }

  file_as(tab, "A-2")
  expect errors(tab) == []
    and sheet(tab, "filed") == [
      "A-2 | Sep 1, 2026 to Sep 30, 2026 | $0.00 | Unsettled",
      "R-1 | Up to Aug 31, 2026 | $100.00 | Unsettled",
    ]
  tab.click("R-1")
  expect tab.texts(css("hgroup > *"))
    == ["Return R-1 Unsettled", "Up to Aug 31, 2026 · Steel Yard · permit TI-7"]
  expect (sheet(tab, "balances"), sheet(tab, "movements")) == drafted
}

test "an empty return can be filed, and filing can be undone" {
  tab = open_book(yard_in_august())
  open_draft(tab, "2026-06-30")
  file_as(tab, "R-0")
  tab.click("R-0")
  expect tab.is_visible("No lot has anything to report.")
  tab.click("Undo")
  expect tab.is_visible("This return isn't in the book.")
}

test "a draft that another tab has altered isn't filed until that has been pointed out" {
  tab = open_book(yard_in_august())
  open_draft(tab, "2026-08-31")
  other = open_tab("/")
  retype(other, "INV-1", "Quantity", "40")
  other.click("Save changes")

  file_as(tab, "R-1")
  expect errors(tab)
    == ["Another tab has altered this draft. Check its figures, and then file it again."]
  expect tab.texts(css("tfoot td")) == ["$40.00"]
    and tab.is_visible("No return has been filed yet.")
  tab.click("File the return")
  expect sheet(tab, "filed") == ["R-1 | Up to Aug 31, 2026 | $40.00 | Unsettled"]
}

test "filing isn't held up by the clerk's own change, or by another tab's that leaves the draft alone" {
  tab = open_book(yard_in_august())
  retype(tab, "INV-1", "Quantity", "40")
  tab.click("Save changes")
  open_draft(tab, "2026-08-31")
  if each(true, false) {
    tab.click("Undo")
  } else {
    other = open_tab("/permit")
    other.type("Recent pace", "30")
    other.click("Save the terms")
  }

  total = tab.texts(css("tfoot td"))[0]
  file_as(tab, "R-1")
  expect sheet(tab, "filed") == ["R-1 | Up to Aug 31, 2026 | {total} | Unsettled"]
}

test "two tabs can't both file one period" {
  tab = open_book(yard_in_august())
  other = open_tab("/")
  open_draft(tab, "2026-08-31")
  open_draft(other, "2026-08-31")
  tab.type("Return reference", "R-1")
  file_as(other, "R-2")
  expect tab.is_disabled("File the return")
  expect sheet(tab, "filed") == ["R-2 | Up to Aug 31, 2026 | $100.00 | Unsettled"]
}

test "a reference that was typed isn't dropped by a link" {
  tab = open_book(yard_in_august(), "/returns")
  tab.type("Return reference", "R-1")
  tab.click("Log")
  expect tab.value("Return reference") == "R-1"
}
