import test_tabs { css, open_tab }
import ./helpers { cart_works, column, file_as, open_book, open_draft, sheet, totals }
import ./rules/entries { Arrival, Loose, Outflow }
import ./rules/fixtures {
  arrival, cart, carts, far_future, file, receive, send, steel, wheels, workshop,
}
import ./rules/recipes { Material }
import ./rules/units { LotId }

with test_tabs

test "someone leaves the example, sets up a permit and logs a first export" {
  tab = open_tab("/")
  expect tab.texts(css("h1")) == ["Harbor Cycle Works"]
  tab.click("Start your own book")
  tab.click("Log an arrival")
  tab.click("Add materials")
  tab.click("Add a material")
  tab.type("Name", "Linen")
  tab.type("Unit", "m")
  tab.type("Duty rate", "8")
  tab.click("Save material")
  tab.click("Add a product")
  tab.type("Name", "Shirt")
  tab.type("Material 1", "Linen")
  tab.type("Amount 1", "1.5")
  tab.click("Save product")

  tab.click("Overview")
  expect tab.count(css(".steps .is-done")) == 1
  tab.click("Log an arrival")
  tab.type("Declaration number", "IM-1")
  tab.type("Material", "Linen")
  tab.type("Quantity", "1000")
  tab.type("Customs value", "12500")
  tab.click("Log arrival")
  expect totals(tab) == ["$1,000.00", "$0.00", "$0.00", "$0.00", "$0.00"]

  tab.click("Export")
  tab.type("Reference", "EX-1")
  tab.type("Product", "Shirt")
  tab.type("Pieces", "20")
  tab.click("Log export")
  tab.reload()

  // 30 m over 30 days is a meter a day, for the 366 days that are left.
  expect totals(tab) == ["$604.00", "$0.00", "$0.00", "$366.00", "$30.00"]
  expect column(tab, 7) == ["Needs 403 more × Shirt"]
  expect not tab.is_visible("Start your own book")
}

test "a saved book that can't be read is reported, and isn't taken for the example" {
  tab = open_tab("/")
  expect tab.count(css(".unreadable")) == 0
  tab.store(:unsent, "book", "\{broken")
  tab.reload()
  tab.click("Download what was saved")
  expect tab.downloads()[0].text() == "\{broken"
}

test "an address that doesn't exist leads back to the overview" {
  tab = open_tab("/nowhere")
  tab.click("Go to the overview")
  expect tab.address() == "/"
}

test "every screen fits a phone" {
  set_time_limit(120s)
  tab = open_tab("/")
  tab.resize(360, 740)
  for address in ["/", "/log", "/recipes", "/permit", "/lots/13", "/returns?last_day=2027-02-28"] {
    tab.visit(address)
    expect not tab.overflows_horizontally(css("html"))
  }

  file_as(tab, "R-1")
  for link in ["R-1", "Returns"] {
    tab.click(link)
    expect not tab.overflows_horizontally(css("html"))
  }
}

// The chart's tooltips only repeat the table of lots.
test "whatever has a tooltip can take the focus, or is part of something that can" {
  tab = open_book(cart_works(), each("/", "/log", "/recipes", "/permit", "/lots/5"))
  reachable = `:is(a, button, [tabindex="0"])[data-tip]`
  expect tab.count(css("[data-tip]"))
    == tab.count(css("{reachable}, {reachable} [data-tip], .chart [data-tip]"))
}

test "no run of clicks and typing breaks the page" {
  set_time_limit(300s)
  for address in ["/", "/log", "/recipes", "/permit", "/lots/4"] {
    tab = open_book(cart_works(), address)
    tab.run_random_steps(60)
    tab.close()
  }
}

test "the largest and smallest entries that the forms take can be shown on every screen" {
  var book = workshop()
  book.save_product(cart, "Cart", Map.of_pairs([(steel, 100_000), (wheels, 0.0001)]))
  largest = arrival("2027-01-01", steel, 1_000_000_000, value: 1_000_000_000_000)
  receive(edit book, Arrival { ..largest, duty_rate: 1000, own_deadline: far_future() })
  receive(edit book, arrival("1990-01-01", wheels, 0.0001, value: 0))
  receive(edit book, arrival("2027-03-01", wheels, 1_000_000_000))
  send(edit book, carts("2026-12-31", 10_000_000))
  tab = open_book(book)
  tab.type("Pace", "300")
  expect totals(tab) == ["$100.00", "$0.00", "$0.00", "$10,000,000,000,000.00", "$0.00"]
  for address in ["/log", "/recipes", "/lots/4", "/lots/5", "/lots/6"] {
    tab.visit(address)
    expect tab.count(css("main table")) > 0
  }
}

test "no run of clicks and typing breaks the returns" {
  set_time_limit(300s)
  var book = cart_works()
  file(edit book, "R-1", "2027-02-15")
  book.remove_arrival(LotId(7))
  tab = open_book(book, each("/returns?last_day=2027-02-28", "/returns/1"))
  tab.run_random_steps(30)
}

test "the largest lot can be reported, and credited once it's removed with its material" {
  var book = workshop()
  gold = book.save_material(none, Material { name: "Gold", unit: "g", duty_rate: 1000 })
  largest = arrival("2026-01-01", gold, 1_000_000_000, value: 1_000_000_000_000)
  lot = receive(edit book, Arrival { ..largest, duty_rate: 1000 })
  all = Loose { material: gold, quantity: 1_000_000_000 }
  sale = send(edit book, Outflow { ..carts("2026-01-02", 1, fate: :sold), contents: :loose(all) })
  file(edit book, "R-1", "2026-01-02")
  book.remove_outflow(sale)
  book.remove_arrival(lot)
  book.remove_material(gold)

  tab = open_book(book)
  open_draft(tab, "2026-01-03")
  expect sheet(tab, "balances")
    == ["IM 2026-01-01 Gold, g | 0 | 0 | 0 | 0 | 0 | 0 | 0 | $10,000,000,000,000.00 credit"]
  file_as(tab, "R-2")
  expect column(tab, 3) == ["$10,000,000,000,000.00 credit", "$10,000,000,000,000.00"]
}
