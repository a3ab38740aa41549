import ./drafting { waiting }
import ./entries { Arrival, Outflow }
import ./fixtures {
  arrival, carts, convert, corrected_entries, day, draft_to, ex_1, far_future, figures, file, im_1,
  im_2, inv_1, is_up_to_date, loose_steel, receive, send, steel, yard_in_august, yard_with_r_1,
}
import ./ledger { replay }
import ./recipes { Material }
import ./returns { DutyCorrection, LotLabel, in_order }

fn redate_sale(edit book: Book, date: Str) {
  book.save_outflow(inv_1, Outflow { ..book.outflows[inv_1], date: day(date) }, far_future())
}

test "a draw that a later entry has moved is corrected on both lots, once" {
  var book = yard_with_r_1()
  send(edit book, carts("2026-09-10", 300, made_on: "2026-07-15"))
  expect in_order(waiting(book, replay(book).lots)) == [im_1, im_2]
  rows = file(edit book, "R-2", "2026-09-30").rows
  expect corrected_entries(rows[im_1]) == [("EX-1", -500, -150)]
    and corrected_entries(rows[im_2]) == [("EX-1", 0, -350)]
  expect figures(rows[im_1]) == [400, 350, 0, 750, 0, 0, 0]
  expect figures(rows[im_2]) == [1000, -350, 0, 0, 0, 0, 650]
  expect is_up_to_date(book) and in_order(draft_to(book, "2026-10-31").rows) == [im_2]
}

test "what was reported includes the earlier corrections" {
  var book = yard_with_r_1()
  ex_2 = send(edit book, carts("2026-09-10", 300, made_on: "2026-07-15"))
  file(edit book, "R-2", "2026-09-30")
  book.remove_outflow(ex_2)
  rows = draft_to(book, "2026-10-31").rows
  expect corrected_entries(rows[im_1]) == [("EX-1", -150, -500), ("EX 2026-09-10", -750, 0)]
  expect figures(rows[im_1]) == [0, 400, 0, 0, 0, 0, 400]
}

test "a sale that's moved out of the filed periods is corrected, and reported in its own" {
  var book = yard_with_r_1()
  redate_sale(edit book, "2026-08-25")
  expect is_up_to_date(book)
  redate_sale(edit book, "2026-09-05")
  row = draft_to(book, "2026-09-30").rows[im_1]
  expect corrected_entries(row) == [("INV-1", -100, 0)]
  expect row.duty_correction == DutyCorrection { reported: 100, present: 0 }
  expect figures(row) == [400, 100, 0, 0, 0, 100, 400] and row.duty == 0
}

test "names, and a date that moves from one filed period to another, need no correction" {
  var book = yard_with_r_1()
  file(edit book, "R-2", "2026-09-30")
  redate_sale(edit book, "2026-09-30")
  book.save_outflow(ex_1, Outflow { ..book.outflows[ex_1], reference: "EX-9" }, far_future())
  book.save_arrival(
    im_2,
    Arrival { ..book.arrivals[im_2], reference: "IM-9", date: day("2026-09-09") },
    far_future(),
  )
  book.save_material(steel, Material { name: "Iron", unit: "KG", duty_rate: 1 })
  convert(edit book, 1, 1, "lb")
  expect is_up_to_date(book)
}

test "a lot whose figures are all zero is kept for corrections that cancel out" {
  var book = yard_with_r_1()
  rest = send(edit book, carts("2026-09-10", 160))
  file(edit book, "R-2", "2026-09-30")
  book.remove_outflow(rest)
  send(edit book, carts("2026-09-11", 160))
  row = draft_to(book, "2026-10-31").rows[im_1]
  expect figures(row) == [0, 0, 0, 0, 0, 0, 0] and row.duty == 0
  expect corrected_entries(row) == [("EX 2026-09-10", -400, 0), ("EX 2026-09-11", 0, -400)]
}

test "an arrival that's logged late is a correction, and isn't among the period's arrivals" {
  var book = yard_with_r_1()
  late = receive(edit book, arrival("2026-08-31", steel, 70))
  row = draft_to(book, "2026-09-30").rows[late]
  expect corrected_entries(row) == [("IM 2026-08-31", 0, 70)]
    and figures(row) == [0, 70, 0, 0, 0, 0, 70]
}

test "a removed lot is taken back under the name that it was last filed with, and its duty credited" {
  var book = yard_in_august()
  sale = send(edit book, loose_steel("2026-08-15", :sold, 1000, lot: im_2))
  file(edit book, "R-1", "2026-08-10")
  convert(edit book, 1, 1, "lb")
  book.save_material(steel, Material { name: "Iron", unit: "lb", duty_rate: 1 })
  file(edit book, "R-2", "2026-08-31")
  convert(edit book, 1, 1, "t")
  book.save_material(steel, Material { name: "Tin", unit: "t", duty_rate: 1 })
  expect not file(edit book, "R-3", "2026-09-30").rows.has(im_2)

  book.remove_outflow(sale)
  book.remove_arrival(im_2)
  row = file(edit book, "R-4", "2027-02-28").rows[im_2]
  expect row.lot == LotLabel {
    reference: "IM-2",
    arrived_on: day("2026-08-01"),
    material: "Iron",
    unit: "lb",
    conversions: 1,
  }

  expect corrected_entries(row) == [("IM-2", 1000, 0), ("OUT 2026-08-15", -1000, 0)]
  expect row.duty == -1000 and not row.is_overdue and is_up_to_date(book)
}

test "an entry that's still in the log has its present name, even on a lot that it has left" {
  var book = yard_with_r_1()
  book.save_outflow(ex_1, Outflow { ..book.outflows[ex_1], reference: "EX-9" }, far_future())
  book.save_arrival(
    im_1,
    Arrival { ..book.arrivals[im_1], own_deadline: day("2027-08-05") },
    far_future(),
  )
  rows = draft_to(book, "2026-09-30").rows
  expect corrected_entries(rows[im_1]) == [("EX-9", -500, 0)]
    and corrected_entries(rows[im_2]) == [("EX-9", 0, -500)]
}
