import csv
import test_tabs { css }
import ../helpers { begin_arrival, begin_loose_steel, cart_works, open_book }
import ../rules/entries { Goods, Outflow }
import ../rules/fixtures {
  arrival, cart, cart_recipe, carts, day, receive, send, wheels, yard_with_wheels,
}
import ../rules/recipes { Change }
import ../rules/units { Name }

with test_tabs

test "a lot at risk shows where its material and its duty went, and what would clear it" {
  tab = open_book(cart_works())
  tab.click("IM-C")
  expect tab.texts(css("hgroup p"))
    == ["300 kg of Steel · arrived Oct 10, 2026 · due out Apr 10, 2027"]
  expect tab.is_visible(
    "It's due out in 40 days. At the recent pace 130 kg will overstay, and owe $390.00."
  )
  expect tab.texts(css(".balance dd")) == ["0 kg", "20 kg", "0 kg", "280 kg", "300 kg"]
  expect tab.texts(css(".duty dd")) == ["$45.00", "$15.00", "$450.00", "$390.00", "$900.00"]

  // With IM-B's 150 kg there's 430 kg to export, of which the pace takes 200.
  expect tab.texts(css(".remedies tbody tr > *")) == ["Cart", "2.5 kg", "172", "92 more"]
}

test "the odd cent of a lot's duty stays with what remains" {
  tab = open_book(yard_with_wheels())
  begin_arrival(tab, "IM-3", "Steel", "3", "1000")
  tab.click("Log arrival")
  for (kind, button) in [("Local sale", "Log local sale"), ("Export", "Log export")] {
    begin_loose_steel(tab, kind, "OUT-1", "1")
    tab.type("From lot", "IM-3, due Sep 1, 2027")
    tab.click(button)
  }

  tab.click("IM-3")
  expect tab.texts(css(".duty dd")) == ["$33.33", "$33.33", "$0.00", "$33.34", "$100.00"]
}

test "a lot that's on track says when it clears" {
  tab = open_book(cart_works(), "/lots/7")
  expect tab.is_visible("At the recent pace it clears by May 20, 2027, with 50 days to spare.")
  expect tab.texts(css(".remedies tbody tr > *")) == ["Cart", "2.5 kg", "252", "None needed"]
}

test "a statement has a running balance" {
  tab = open_book(cart_works(), "/lots/5")
  expect tab.texts(css(".statement td")) == [
    "Sep 11, 2026", "IM-B", "Arrival", "600 kg", "600 kg",
    "Feb 14, 2027", "EX-1", "Export of Cart", "-450 kg", "150 kg",
  ]
}

test "an overdue lot can be closed from its screen" {
  tab = open_book(cart_works(), "/lots/4")
  expect tab.is_visible(
    "Its deadline passed 28 days ago. Exports can't draw on what's left, which owes $90.00."
  )
  expect tab.count(css(".remedies")) == 0
  tab.click("Sell the rest locally")
  tab.type("Reference", "INV-2")
  tab.click("Log local sale")
  expect tab.is_visible("Nothing is left of it.")
  expect tab.texts(css(".balance dd")) == ["0 kg", "0 kg", "100 kg", "0 kg", "100 kg"]
  expect tab.texts(css(".duty dd")) == ["$0.00", "$100.00", "$0.00", "$0.00", "$100.00"]
}

test "a lot that has gone says so" {
  expect open_book(cart_works(), "/lots/99").is_visible("This lot isn't in the book.")
}

test "every lot's statement can be downloaded for a spreadsheet" {
  tab = open_book(cart_works())
  tab.click("Download statements")
  rows = csv.rows(tab.downloads()[0].text(), ',')
  expect rows.size == 10
  expect rows[4] == [
    "IM-B", "Steel", "kg", "2027-03-11", "2027-02-14", "Export", "EX-1", "Cart", "-450.0000",
    "150.0000",
  ]
}

test "remedies begin with the most exported product, and count only the lot's own material" {
  var book = cart_works()
  barrow = book.save_product(none, "Barrow", Map.of_pairs([(wheels, 1)]))
  lot = receive(edit book, arrival("2026-09-15", wheels, 2000))
  send(edit book, Outflow {
    ..carts("2027-02-20", 1),
    contents: :goods(Goods { product: barrow, count: 270 }),
  })

  // 1,010 wheels are left, and 11 a day for 14 days takes 154 of them.
  tab = open_book(book, "/lots/{Int(lot)}")
  expect tab.texts(css(".remedies tbody tr > *"))
    == ["Barrow", "1 pcs", "1,010", "856 more", "Cart", "4 pcs", "253", "214 more"]
  tab.visit("/lots/6")
  expect tab.texts(css(".remedies tbody tr > *")) == ["Cart", "2.5 kg", "172", "92 more"]
}

test "on the day of a recipe's change, the pieces that are named for today clear the lot" {
  var book = cart_works()
  today = day("2027-03-01")
  book.change_recipe(cart, Change { changed_on: today, recipe: cart_recipe(5) }, today)

  // Carts that are made today still take 2.5 kg each, of the 150 that are left.
  tab = open_book(book, "/lots/5")
  expect tab.texts(css(".remedies tbody tr > *")) == ["Cart", "5 kg", "60", "10 more"]
  expect tab.has_text(css(".remedies"), "A recipe that was changed today applies from tomorrow")
  tab.press("e")
  tab.type("Reference", "EX-2")
  tab.type("Product", "Cart")
  tab.type("Pieces", "60")
  tab.click("Log export")
  expect tab.is_visible("Nothing is left of it.")
}

test "a printed statement fits the paper, however long its names are" {
  set_time_limit(120s)
  var book = cart_works()
  (product, reference): (Name, Name) = each(
    ("Heavy-duty platform cart, galvanized, 1200 × 800 mm, with brakes", "26DE123456789012E3"),
    ("W".repeat(150), "8".repeat(150)),
  )
  book.rename_product(cart, product)
  send(edit book, Outflow { ..carts("2027-02-20", 1), reference })
  tab = open_book(book, "/lots/5")

  // This is the width of A4 within its margins.
  tab.resize(700, 1000)
  tab.set_printing(true)
  expect tab.texts(css(".statement tbody td:last-child")) == ["600 kg", "150 kg", "147.5 kg"]
  expect not tab.overflows_horizontally(css("html"))
}
