import json
import ./entries { Arrival, Outflow }
import ./fixtures {
  arrival, day, draft_to, far_future, figures, file, im_1, im_2, inv_1, loose_steel, receive, send,
  steel, yard_in_august, yard_with_r_1,
}
import ./permit { Permit }
import ./returns { in_order }
import ./units { Money, Name }

test "a first return has the entries that are dated up to its last day" {
  book = yard_in_august()
  expect draft_to(book, "2026-06-30").rows.is_empty()
  expect in_order(draft_to(book, "2026-07-31").rows) == [im_1]
  early = draft_to(book, "2026-08-30")
  expect early.rows[im_1].closing() == 500 and early.duty() == 0

  report = draft_to(book, "2026-08-31")
  expect figures(report.rows[im_1]) == [0, 0, 1000, 500, 0, 100, 400]
    and report.rows[im_1].duty == 100
  expect figures(report.rows[im_2]) == [0, 0, 1000, 0, 0, 0, 1000] and report.duty() == 100
  expect report.rows[im_1].lines.map(line => line.reference) == ["IM-1", "EX-1", "INV-1"]
}

test "rows run by arrival date and then as logged, whatever their deadlines" {
  var book = yard_in_august()
  tied = receive(edit book, Arrival {
    ..arrival("2026-08-01", steel, 5),
    own_deadline: day("2026-08-02"),
  })

  first =
    receive(edit book, Arrival { ..arrival("2026-06-01", steel, 5), own_deadline: far_future() })
  expect in_order(draft_to(book, "2026-08-31").rows) == [first, im_1, im_2, tied]
}

test "what's left is marked overdue from the day of its deadline, which charges nothing" {
  book = yard_in_august()
  expect not draft_to(book, "2026-12-31").rows[im_1].is_overdue
  report = draft_to(book, "2027-01-01")
  expect report.rows[im_1].is_overdue and not report.rows[im_2].is_overdue and report.duty() == 100
}

test "a return's last day is before today" {
  expect draft_to(yard_in_august(), "2027-02-28") succeeds
  expect draft_to(yard_in_august(), "2027-03-01") fails Refusal.day_not_over
}

test "the next return starts where the last one ended, and opens at its closings" {
  book = yard_with_r_1()
  expect draft_to(book, "2026-08-31") fails Refusal.day_is_filed
  report = draft_to(book, "2026-09-01")
  expect report.after == day("2026-08-31") and report.duty() == 0
  expect figures(report.rows[im_1]) == [400, 0, 0, 0, 0, 0, 400]
}

test "the allowance and the cents are counted from a lot's arrival, and not afresh in each return" {
  var book = yard_with_r_1()
  book.save_permit(Permit { ..book.permit, scrap_allowance: 5 })
  im_3 = receive(edit book, arrival("2026-09-01", steel, 3, value: 10))
  for date in ["2026-09-15", "2026-10-15"] {
    send(edit book, loose_steel(date, :scrapped, 30, lot: im_2))
  }

  for date in ["2026-09-15", "2026-10-15", "2026-11-15"] {
    send(edit book, loose_steel(date, :sold, 1, lot: im_3))
  }

  charges: List<(Name, Money, Money)> = [
    ("2026-09-30", 0, 0.33), ("2026-10-31", 10, 0.34), ("2026-11-30", 0, 0.33),
  ]
  for (last_day, on_scrap, on_sales) in charges {
    rows = file(edit book, last_day, last_day).rows
    expect rows[im_2].duty == on_scrap and rows[im_3].duty == on_sales
  }

  expect in_order(draft_to(book, "2026-12-31").rows) == [im_1, im_2]
}

test "a return needs a reference of its own, but may be empty" {
  var book = yard_in_august()
  expect file(edit book, "R-1", "2026-06-30").rows.is_empty()
  expect file(edit book, each("R-1", " r-1 "), "2026-08-31") fails Refusal.reference_taken
  expect book.returns.size == 1
}

test "a draft isn't filed once the book has another" {
  var book = yard_in_august()
  shown = draft_to(book, "2026-08-31")
  match each("figure", "name", "period") {
    "figure" => book.remove_outflow(inv_1)
    "name" => book.save_permit(Permit { ..book.permit, holder: "Another" })
    else => _ = file(edit book, "R-0", "2026-06-30")
  }

  expect book.file_return("R-1", shown, far_future()) fails Refusal.draft_altered
}

test "returns are saved with the book, which is damaged if their periods don't join" {
  var book = yard_with_r_1()
  file(edit book, "R-2", "2026-09-30")
  saved = json.encode(book)
  expect json.try_decode<Book>(saved) == book
  expect json.try_decode<Book>(saved.replace(`"after":"2026-08-31"`, `"after":"2026-08-30"`))
    is none
  expect json.try_decode<Book>(saved.replace("2026-09-30", "2026-08-31")) is none
}

test "an older book opens with no returns" {
  older = json.encode(yard_in_august()).replace(`"returns":[],`, "")
  expect not older.contains("returns") and json.try_decode<Book>(older) == yard_in_august()
}
