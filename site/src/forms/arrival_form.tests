import test_tabs { BrowserTab, css, open_tab, role }
import ../helpers { begin_arrival, cart_works, column, open_book, totals }

with test_tabs

fn begin_im_e(tab: BrowserTab) { begin_arrival(tab, "IM-E", "Wheels", "2000", "8000.50") }

test "an arrival takes its material's duty rate, and becomes a lot" {
  tab = open_book(cart_works())
  begin_im_e(tab)
  expect tab.value("Arrived on") == "2027-03-01"
  expect tab.texts(css(".preview dd")) == ["Sep 1, 2027", "$400.03"]
  tab.click("Log arrival")
  expect not tab.is_visible(role(:dialog))

  // Eight wheels a day for 184 days leave 528 of the 2,000.
  expect column(tab, 1)[4] == "IM-E Wheels" and column(tab, 5)[4] == "$105.61"
  expect column(tab, 7)[4] == "Needs 132 more × Cart"
}

test "a mistake is explained, and what was typed stays" {
  tab = open_book(cart_works())
  begin_im_e(tab)
  tab.type("Quantity", "0")
  tab.click("Log arrival")
  expect tab.texts(css(".field-error")) == ["Enter more than 0, up to a billion."]
  tab.type("Quantity", "5")
  tab.type("Arrived on", "2027-03-02")
  tab.click("Log arrival")
  expect tab.texts(css(".field-error")) == ["That's after today. Log it once it has happened."]
  expect tab.value("Declaration number") == "IM-E"
}

test "a form that's canceled logs nothing, and starts afresh" {
  tab = open_book(cart_works())
  begin_im_e(tab)
  tab.press("escape")
  expect column(tab, 1).size == 4
  tab.click("Arrival")
  expect tab.value("Declaration number") == ""
}

test "an extension brings an overdue lot back into the forecast" {
  tab = open_book(cart_works(), "/log")
  tab.click("Edit IM-A")
  tab.type("Special deadline", "2027-12-01")
  tab.click("Save changes")
  tab.click("Overview")

  // The sale now draws on IM-B, which is due first, so 10 kg less of that overstays.
  expect column(tab, 1)[3] == "IM-A Steel" and column(tab, 4)[3] == "100 kg"
  expect totals(tab)[..3] == ["$570.00", "$0.00", "$35.00"]
}

test "an arrival that another tab has removed isn't saved over" {
  tab = open_book(cart_works(), "/log")
  tab.click("Edit IM-D")
  tab.type("Quantity", "7")
  open_tab("/log").click("Remove IM-D")
  tab.click("Save changes")
  expect not column(tab, 1).has("IM-D")
}

test "a field's message goes under it, and doesn't push the next field out of its row" {
  tab = open_book(cart_works())
  tab.resize(1200, 900)
  tab.click("Arrival")
  tab.click("Log arrival")
  expect tab.count(css(".field-error")) == 5
  expect tab.bounding_box("Declaration number").y == tab.bounding_box("Arrived on").y
}

test "two tabs that edit one arrival keep both changes" {
  tab = open_book(cart_works(), "/log")
  other = open_tab("/log")
  tab.click("Edit IM-D")
  tab.type("Quantity", "250")
  other.click("Edit IM-D")
  other.type("Duty rate", "20")
  other.click("Save changes")

  // The first press only points out what the other tab has changed.
  tab.click("Save changes")
  expect tab.is_visible(role(:dialog)) and tab.value("Duty rate") == "20.00"
  tab.click("Save changes")
  expect column(other, 4)[3] == "250 kg of Steel $8,000.00 at 20%"
}

test "a quantity that could be read two ways isn't guessed at" {
  tab = open_book(cart_works())
  begin_im_e(tab)
  tab.type("Quantity", "1,500")
  tab.click("Log arrival")
  expect tab.count(css(".field-error")) == 1
  tab.type("Quantity", "1500.125")
  tab.click("Log arrival")
  expect column(tab, 4)[4] == "1,500.125 pcs"
}
