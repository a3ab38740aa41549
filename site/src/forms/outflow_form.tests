import test_tabs { css, role }
import ../helpers { begin_export, cart_works, column, open_book, previewed, totals }
import ../rules/fixtures { arrival, carts, loose_steel, receive, send, steel_yard, wheels }

with test_tabs

test "an export passes over the expired lot, as its preview says it will" {
  tab = open_book(cart_works())
  begin_export(tab, "EX-2", 70)
  expect previewed(tab) == [
    "From IM-B: 150 kg of Steel",
    "From IM-C: 25 kg of Steel",
    "No eligible lot for: 280 pcs of Wheels",
  ]
  tab.click("Log export")
  expect column(tab, 1) == ["IM-A Steel", "IM-C Steel", "IM-D Steel"]
  expect column(tab, 4) == ["90 kg", "255 kg", "200 kg"]
}

test "goods only draw on lots that had arrived when they were made" {
  tab = open_book(cart_works())
  begin_export(tab, "EX-2", 250)
  tab.type("Made on", "2026-10-09")
  expect previewed(tab)[..2]
    == ["From IM-B: 600 kg of Steel", "No eligible lot for: 25 kg of Steel"]
  tab.type("Date", "2026-10-01")
  tab.click("Log export")
  expect tab.texts(css(".field-error")) == ["Goods can't be made after they've left."]
}

test "a backdated export warns that it leaves a later one short" {
  tab = open_book(cart_works())
  begin_export(tab, "EX-2", 10)
  tab.type("Date", "2027-01-15")
  expect previewed(tab) == [
    "From IM-A: 25 kg of Steel",
    "From IM-W: 40 pcs of Wheels",
    "Changes the draws of: EX-1, left short",
  ]
}

test "a local sale closes the overdue lot, and its duty becomes payable" {
  tab = open_book(cart_works())
  tab.click("Local sale")
  tab.type("Reference", "INV-2")
  tab.type("Material", "Steel")
  tab.type("Quantity", "90")
  expect previewed(tab) == ["From IM-A, which is overdue: 90 kg of Steel"]
  tab.click("Log local sale")
  expect totals(tab) == ["$590.00", "$0.00", "$115.00", "$1,350.00", "$1,305.00"]
}

test "scrap comes from the lot that it names, which is forgotten if the material changes" {
  tab = open_book(cart_works())
  tab.click("Scrap")
  tab.type("Reference", "SC-2")
  tab.type("Material", "Steel")
  tab.type("Quantity", "12.5")
  tab.type("From lot", "IM-D, due Jul 9, 2027")
  tab.type("Material", "Wheels")
  expect previewed(tab) == ["No eligible lot for: 12.5 pcs of Wheels"]
  tab.type("Material", "Steel")
  tab.type("From lot", "IM-D, due Jul 9, 2027")
  tab.click("Log scrap")

  // 10 kg are within the allowance, and the other 2.5 owe $4 each.
  expect column(tab, 4)[3] == "187.5 kg" and totals(tab)[2] == "$35.00"
}

test "a corrected export doesn't compete with its old self" {
  tab = open_book(cart_works(), "/log")
  tab.click("Edit EX-1")
  expect tab.value("Made on") == "2027-02-10"
  tab.type("Pieces", "100")
  expect previewed(tab) == ["From IM-B: 250 kg of Steel", "From IM-W: 400 pcs of Wheels"]
  tab.click("Save changes")
  expect column(tab, 1).size == 8 and column(tab, 4)[2] == "100 × Cart made Feb 10, 2027"
}

test "an entry isn't logged while it's half filled, or a second time" {
  tab = open_book(cart_works(), "/log")
  begin_export(tab, "EX-2", none)
  tab.click("Log export")
  expect tab.is_visible(role(:dialog)) and tab.count(css(".field-error")) == 1
  tab.type("Pieces", "5")
  tab.click("Log export")
  begin_export(tab, "EX-2", 5)
  tab.click("Log export")
  expect tab.is_visible("The log already has an entry that's exactly the same.")
  expect column(tab, 1).size == 9
}

test "scrap that's logged late can name a lot that has been emptied since" {
  var book = steel_yard()
  send(edit book, carts("2026-12-01", 800))
  tab = open_book(book, "/log")
  tab.click("Scrap")
  tab.type("Reference", "SC-1")
  tab.type("Date", "2026-09-01")
  tab.type("Material", "Steel")
  tab.type("Quantity", "10")
  tab.type("From lot", "IM-2, due Feb 1, 2027")
  expect previewed(tab)[0] == "From IM-2: 10 kg of Steel"
  tab.click("Log scrap")
  expect column(tab, 5)[1] == "IM-2 10 kg"
  tab.click("Edit SC-1")
  tab.type("Quantity", "12")
  tab.click("Save changes")
  expect column(tab, 5)[1] == "IM-2 12 kg"
}

test "every kind of entry can name any lot of its material, whatever has become of it" {
  // IM-1 and IM-2 have expired. Each is a lot of 1,000 kg.
  var book = steel_yard(["2026-07-01", "2026-07-02", "2027-01-01", "2027-01-02", "2027-01-03"])
  lots = book.arrivals.keys()
  send(edit book, loose_steel("2026-08-01", :sold, 1000, lot: lots[1]))
  send(edit book, loose_steel("2027-02-01", :exported, 1000, lot: lots[3]))
  send(edit book, loose_steel("2027-02-02", :scrapped, 400, lot: lots[4]))
  receive(edit book, arrival("2027-01-04", wheels, 1))
  tab = open_book(book, "/log")
  tab.click(each("Export", "Scrap", "Local sale", "Edit OUT 2026-08-01", "Edit OUT 2027-02-02"))
  tab.type("Contents", "Unused material")
  tab.type("Material", "Steel")
  offered = tab.texts(css("dialog option")).filter(it => it.starts_with("IM"))
  expect offered.map(it => Text(it.cut(',').0)).sorted() == ["IM-1", "IM-2", "IM-3", "IM-4", "IM-5"]
}
