import test_tabs { BrowserTab, css, role }
import ../helpers { cart_works, open_book }
import ../rules/fixtures { loose_steel, send, steel_yard }

with test_tabs

fn corners(tab: BrowserTab, selector: Str) -> List<Text> {
  (tab.attribute(css(selector), "points") else "").words().list().map(corner => Text(corner))
}

// The chart runs from 180 days ago to 151 days ahead, and up to 1,200 kg.
test "the chart shows what overstays, from each deadline on" {
  tab = open_book(cart_works())
  expect tab.texts(css(".grid-line")) == ["0", "200", "400", "600", "800", "1,000", "1,200"]
  expect tab.texts(css(".month")) == ["Nov", "2027", "Mar", "May", "Jul"]

  // IM-A had 100 kg 28 days ago, and has 90 at the end.
  overdue = corners(tab, "polygon.part-overdue")
  expect overdue[0] == "45.92,91.67" and overdue.has("100.00,92.50")

  // IM-C's 130 kg overstay from day 40, on top of 90 and 100.
  at_risk = corners(tab, `polygon.part-at_risk[data-tip^="IM-C"]`)
  expect at_risk[0] == "66.47,73.33" and at_risk.last() == "66.47,84.17"
  expect tab.count(css("polygon.part-at_risk")) == 2 and tab.count(css(".pin")) == 4
}

test "each material has its own chart" {
  tab = open_book(cart_works())
  tab.click(role(:tab, "Wheels"))
  expect tab.name_of(css(".chart svg")) == "Wheels in stock over time, in pcs"
  expect tab.count(css("polygon")) == 1 and tab.count(css(".pin")) == 0
}

test "a material's tab is marked by its worst lot" {
  tab = open_book(cart_works())
  expect tab.count(css("[role=tab] .swatch")) == 1
  expect tab.count(css("[role=tab]:first-child .part-overdue")) == 1
}

// The chart starts 180 days ago, on September 2.
test "a material with no stock in the chart's period says so, and has no axis" {
  (sold_on, is_empty) = each(("2026-09-02", true), ("2026-09-03", false))
  var book = steel_yard()
  send(edit book, loose_steel(sold_on, :sold, 2000))
  tab = open_book(book)
  expect tab.is_visible("There's no stock of Steel in the chart's period.") == is_empty
  expect tab.texts(css(".grid-line")).last() == if is_empty { none } else { "2,000" }
}
