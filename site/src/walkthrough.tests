// The example in README.md, step by step.
import test_tabs { css, open_blank_tab, wait }
import ./helpers { begin_arrival, begin_export, column, totals }

with test_tabs

test "the README's example has the same figures on any day" {
  set_time_limit(120s)
  (days, today, due_out) = each(
    (0, "2027-03-01", "2027-05-30"),
    (305, "2027-12-31", "2028-03-30"),
    (365, "2028-02-29", "2028-05-29"),
  )
  tab = open_blank_tab()
  wait(24h * days)
  tab.visit("/")

  tab.click("Start your own book")
  tab.click("Recipes")
  tab.click("Add a material")
  tab.type("Name", "Steel")
  tab.type("Unit", "kg")
  tab.type("Duty rate", "10")
  tab.click("Save material")
  tab.click("Add a product")
  tab.type("Name", "Cart")
  tab.type("Material 1", "Steel")
  tab.type("Amount 1", "2.5")
  tab.click("Save product")

  tab.click("Log")
  begin_arrival(tab, "IM-1", "Steel", "1000", "10000")
  expect tab.value("Arrived on") == today
  tab.type("Special deadline", due_out)
  tab.click("Log arrival")
  begin_export(tab, "EX-1", 60)
  tab.click("Log export")

  tab.click("Overview")
  expect totals(tab) == ["$400.00", "$0.00", "$0.00", "$450.00", "$150.00"]
  expect column(tab, 7) == ["Needs 160 more × Cart"]
  expect tab.is_visible("At 189% or more, every unexpired lot clears.")
  tab.click("IM-1")
  expect tab.texts(css(".remedies tbody tr > *")) == ["Cart", "2.5 kg", "340", "160 more"]
}
