import ./entries { Arrival }
import ./fixtures { arrival, day, far_future, im_1, im_2, receive, steel, yard_in_august }
import ./ledger { replay }
import ./returns { in_order }
import ./units { Amount }

fn draft_to(book: Book, last_day: Str) -> Report {
  draft(book, replay(book).lots, day(last_day), day("2027-03-01"))
}

fn figures(row: Row) -> List<Amount> {
  [
    row.opening,
    row.moved(:arrival),
    row.moved(:exported),
    row.moved(:scrapped),
    row.moved(:sold),
    row.closing(),
  ]
}

test "a first return has the entries that are dated up to its last day" {
  book = yard_in_august()
  expect draft_to(book, "2026-06-30").rows.is_empty()
  expect in_order(draft_to(book, "2026-07-31").rows) == [im_1]
  early = draft_to(book, "2026-08-30")
  expect early.rows[im_1].closing() == 500 and early.duty() == 0

  report = draft_to(book, "2026-08-31")
  expect figures(report.rows[im_1]) == [0, 1000, 500, 0, 100, 400] and report.rows[im_1].duty == 100
  expect figures(report.rows[im_2]) == [0, 1000, 0, 0, 0, 1000] and report.duty() == 100
  expect report.rows[im_1].lines.map(line => line.reference) == ["IM-1", "EX-1", "INV-1"]
}

test "rows run by arrival date and then as logged, whatever their deadlines" {
  var book = yard_in_august()
  tied = receive(edit book, Arrival {
    ..arrival("2026-08-01", steel, 5),
    own_deadline: day("2026-08-02"),
  })

  first =
    receive(edit book, Arrival { ..arrival("2026-06-01", steel, 5), own_deadline: far_future() })
  expect in_order(draft_to(book, "2026-08-31").rows) == [first, im_1, im_2, tied]
}

test "what's left is marked overdue from the day of its deadline, which charges nothing" {
  book = yard_in_august()
  expect not draft_to(book, "2026-12-31").rows[im_1].is_overdue
  report = draft_to(book, "2027-01-01")
  expect report.rows[im_1].is_overdue and not report.rows[im_2].is_overdue and report.duty() == 100
}

test "a return's last day is before today" {
  expect draft_to(yard_in_august(), "2027-02-28") succeeds
  expect draft_to(yard_in_august(), "2027-03-01") fails Refusal.day_not_over
}
