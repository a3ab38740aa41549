// How drafts take what was reported before a conversion.
import json
import ./book { Book }
import ./fixtures {
  arrival, convert, corrected_entries, draft_to, far_future, figures, file, im_1, im_2, im_w,
  is_up_to_date, loose_steel, receive, resize_inv_1, resize_lot, send, steel, yard_with_r_1,
  yard_with_wheels, yard_with_wheels_and_r_1,
}
import ./permit { Permit }
import ./ratio { Misfit }
import ./returns { DutyCorrection }

test "a lot opens at its filed closing in the new unit, with nothing to correct" {
  var book = yard_with_wheels_and_r_1()
  filed = copy book.returns
  convert(edit book, 1000, 1, "t")
  rows = draft_to(book, "2026-09-30").rows
  expect book.returns == filed and is_up_to_date(book)
  expect rows[im_1].lot.unit == "t" and figures(rows[im_1]) == [0.4, 0, 0, 0, 0, 0, 0.4]
  expect rows[im_w].lot.unit == "pcs" and figures(rows[im_w]) == [200, 0, 0, 0, 0, 0, 200]
}

test "a correction that was waiting has both of its amounts in the new unit" {
  var book = yard_with_r_1()
  resize_inv_1(edit book, 40)
  convert(edit book, 1000, 1, "t")
  row = file(edit book, "R-2", "2026-09-30").rows[im_1]
  expect corrected_entries(row) == [("INV-1", -0.1, -0.04)] and row.duty == -60
  expect figures(row) == [0.4, 0.06, 0, 0, 0, 0, 0.46] and is_up_to_date(book)
}

test "returns in several units add up, and withdrawing one loses no conversion" {
  var book = yard_with_r_1()
  convert(edit book, 1000, 1, "t")
  resize_inv_1(edit book, 0.04)
  file(edit book, "R-2", "2026-09-30")
  convert(edit book, 1, 2200, "lb")
  expect figures(draft_to(book, "2026-10-31").rows[im_1]) == [1012, 0, 0, 0, 0, 0, 1012]
  book.withdraw_return(copy book.returns[1])
  expect figures(draft_to(book, "2026-10-31").rows[im_1]) == [880, 132, 0, 0, 0, 0, 1012]
  book.withdraw_return(copy book.returns[0])
  file(edit book, "R-1", "2026-08-31")
  expect is_up_to_date(book) and draft_to(book, "2026-10-31").rows[im_1].opening == 1012
}

test "a unit that an older page renamed afterwards converts nothing more" {
  var book = yard_with_r_1()
  convert(edit book, 1000, 1, "t")
  book = json.decode<Book>(json.encode(book).replace(`"unit":"t"`, `"unit":"kg"`))
  expect book.materials[steel].unit == "kg"
  expect is_up_to_date(book) and draft_to(book, "2026-09-30").rows[im_1].opening == 0.4
}

test "a removed lot is taken back in the unit in which it was last filed" {
  var book = yard_with_r_1()
  convert(edit book, 1000, 1, "t")
  is_filed_in_tonnes = each(false, true)
  if is_filed_in_tonnes { file(edit book, "R-2", "2026-09-30") }
  convert(edit book, 1, 2200, "lb")
  book.remove_arrival(im_2)
  convert(edit book, 1, 16, "oz")
  row = file(edit book, "R-3", "2026-10-31").rows[im_2]
  expect (row.lot.unit[..], row.opening) == if is_filed_in_tonnes { ("t", 1) } else { ("kg", 1000) }
  expect corrected_entries(row) == [("IM-2", row.opening, 0)]
    and row.closing() == 0
    and is_up_to_date(book)
}

test "a reported amount that would be rounded is named with its return, even once it's corrected" {
  var book = yard_with_wheels()
  resize_inv_1(edit book, 100.05)
  file(edit book, "R-1", "2026-08-31")
  resize_inv_1(edit book, 100)
  if each(false, true) { file(edit book, "R-2", "2026-09-30") }
  before = copy book
  expect convert(edit book, 1000, 1, "t") fails Misfit {
    name: "INV-1",
    fault: :too_many_decimals,
    reported_in: "R-1",
  }

  expect book == before
}

test "a reported amount has the limit of an entry's" {
  var book = yard_with_wheels()
  resize_lot(edit book, im_2, 1_000_001)
  file(edit book, "R-1", "2026-08-31")
  resize_lot(edit book, im_2, 1000)
  expect convert(edit book, 1, 1000, "g") fails Misfit {
    name: "IM-2",
    fault: :over_limit(1_000_000_000),
    reported_in: "R-1",
  }
}

// 5% of 0.001 t is 0.00005 t, which is nothing to four decimals.
test "an allowance that rounds differently in the new unit corrects the duty alone" {
  var book = yard_with_wheels()
  book.save_permit(Permit { ..book.permit, scrap_allowance: 5 })
  small = receive(edit book, arrival("2026-09-01", steel, 1))
  send(edit book, loose_steel("2026-09-02", :scrapped, 0.1, lot: small))
  file(edit book, "R-1", "2026-09-30")
  convert(edit book, 1000, 1, "t")
  row = draft_to(book, "2026-10-31").rows[small]
  expect row.corrections.is_empty()
  expect row.duty_correction == DutyCorrection { reported: 5, present: 10 }
}

test "a book that was saved before there were conversions opens with none" {
  saved =
    json.encode(yard_with_r_1()).replace(`"conversions":[],`, "").replace(`,"conversions":0`, "")
  expect not saved.contains("conversions") and json.decode<Book>(saved) == yard_with_r_1()
}
