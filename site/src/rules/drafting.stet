// Works out the next return from the book. The `lots` here are those of the book's own ledger.
import time
import ./book { Book }
import ./corrections {
  amended, are_corrections, balance_after, corrections, stated, told, told_in_all,
}
import ./duty { payable_by }
import ./journal { EntryId }
import ./lots { Lot }
import ./refusal { Refusal }
import ./returns {
  DutyCorrection, LotLabel, Report, Row, is_reported, is_restated, last_filed_day, restated,
  rows_of,
}
import ./statement { Line, statement }
import ./units { Day, LotId, Money }

fn is_filed(date: time.Date, after: Day?) -> Bool { after is some(last) and date <= last }

// A lot that has been removed is named as it was last filed.
fn label_of(book: Book, id: LotId, past: [Row]) -> LotLabel {
  arrival = book.arrivals.get(id) else return past[past.size - 1].lot
  material = book.materials[arrival.material]
  LotLabel {
    reference: arrival.reference,
    arrived_on: arrival.date,
    material: material.name,
    unit: material.unit,
    conversions: book.conversions_of(id).size,
  }
}

// A lot's filed rows, with their amounts in the unit that `label_of` names.
fn past_rows(book: Book, id: LotId) -> List<Row> {
  spec rows = rows_of(book.returns, id)
  claim result.size == rows.size
  claim every at, row in rows {
    all = book.conversions_of(id)
    kept = if book.arrivals.has(id) { all.size } else { rows[rows.size - 1].lot.conversions }
    is_restated(row, result[at], all[..min(kept, all.size)])
  }

  (filed, conversions) = (rows_of(book.returns, id), book.conversions_of(id))
  if filed.is_empty() or conversions.is_empty() { return filed }
  count = label_of(book, id, filed).conversions
  filed.map(row => restated(row, conversions[..count]))
}

// Nothing is left of a removed lot to state or to pay for.
fn lines_of(book: Book, lot: read Lot?) -> List<Line> {
  if lot is some(found) { statement(book, found) } else { [] }
}

fn payable_on(book: Book, lot: read Lot?, day: Day) -> Money {
  if lot is some(found) { payable_by(found, book.permit.scrap_allowance, day) } else { 0 }
}

fn duty_correction(book: Book, lot: read Lot?, charged: Money) -> DutyCorrection? {
  present = payable_on(book, lot, try last_filed_day(book.returns))
  if present == charged { none } else { DutyCorrection { reported: charged, present } }
}

// Gives a statement's lines in the filed periods, and those in the new one.
fn split(lines: [Line], after: Day?, last_day: Day) -> (List<Line>, List<Line>) {
  proved require if after is some(day) { day <= last_day }
  claim result.0 == lines.filter(it => is_filed(it.date, after))
  claim result.1 == lines.filter(it => not is_filed(it.date, after) and it.date <= last_day)

  // Each line up to the last day is in one or the other.
  spec all = lines.filter(it => it.date <= last_day)
  claim every entry: EntryId {
    stated(result.0, entry) + stated(result.1, entry) == stated(all, entry)
  }

  claim result.0.sum(it => it.amount.units) + result.1.sum(it => it.amount.units)
    == all.sum(it => it.amount.units)

  (
    lines.filter(it => is_filed(it.date, after)),
    lines.filter(it => not is_filed(it.date, after) and it.date <= last_day),
  )
}

// Whether a lot's filed rows and its new one, taken together, say just what its statement and its
// duty do up to the last day. That leaves no unit or cent out, and counts none twice.
spec fn reports_once(book: Book, id: LotId, lot: read Lot?, last_day: Day, row: Row) -> Bool {
  (past, lines) = (past_rows(book, id), lines_of(book, lot).filter(it => it.date <= last_day))
  (every entry: EntryId {
    told(past, entry) + amended(row.corrections, entry) + stated(row.lines, entry)
      == stated(lines, entry)
  })
    and row.closing().units == lines.sum(it => it.amount.units)
    and past.sum(it => it.duty.units) + row.duty.units == payable_on(book, lot, last_day).units
}

// Whether a row has the period's lines, and corrects just what differs up to the last filed day.
spec fn is_drawn_up(book: Book, id: LotId, lot: read Lot?, last_day: Day, row: Row) -> Bool {
  (past, lines, after) = (past_rows(book, id), lines_of(book, lot), last_filed_day(book.returns))
  charged = past.sum(it => it.duty.units)
  due = if after is some(day) { payable_on(book, lot, day).units } else { 0 }
  row.opening.units == told_in_all(past)
    and row.lines == lines.filter(it => not is_filed(it.date, after) and it.date <= last_day)
    and are_corrections(row.corrections, past, lines.filter(it => is_filed(it.date, after)))
    and row.is_overdue == (row.closing() > 0 and lot is some(found) and found.deadline <= last_day)
    and match row.duty_correction {
      some(it) => it.reported.units == charged and it.present.units == due and charged != due
      none => charged == due
    }
}

spec fn is_row_of(book: Book, lots: [Lot], last_day: Day, id: LotId, row: Row) -> Bool {
  opaque

  lot = lots.first_where(it => it.id == id)
  reports_once(book, id, lot, last_day, row) and is_drawn_up(book, id, lot, last_day, row)
}

fn row_for(book: Book, lots: [Lot], last_day: Day, id: LotId) -> Row {
  proved require if last_filed_day(book.returns) is some(after) { after <= last_day }
  claim is_row_of(book, lots, last_day, id, result)

  lot: read Lot? = lots.first_where(it => it.id == id)
  (past, after) = (past_rows(book, id), last_filed_day(book.returns))
  (lines, charged) = (lines_of(book, lot), past.sum(filed => filed.duty))
  (filed_lines, own_lines) = split(lines, after, last_day)
  var row = Row {
    lot: label_of(book, id, past),
    opening: balance_after(past),
    corrections: corrections(book, past, filed_lines),
    lines: own_lines,
    duty: payable_on(book, lot, last_day) - charged,
    duty_correction: duty_correction(book, lot, charged),
    is_overdue: false,
  }

  row.is_overdue = row.closing() > 0 and lot is some(found) and found.deadline <= last_day
  prove reports_once(book, id, lot, last_day, row)
  prove is_drawn_up(book, id, lot, last_day, row)
  row
}

// Every lot that's in the book or has been in a return has its row, unless that would be blank. No
// other lot has one.
spec fn are_rows_to(book: Book, lots: [Lot], last_day: Day, rows: Map<LotId, Row>) -> Bool {
  every id: LotId {
    is_known = book.arrivals.has(id) or is_reported(book.returns, id)
    match rows.get(id) {
      some(row) => is_known and is_row_of(book, lots, last_day, id, row) and not row.is_blank()
      none => not is_known
        or any row: Row { is_row_of(book, lots, last_day, id, row) and row.is_blank() }
    }
  }
}

fn known_lots(book: Book) -> List<LotId> {
  claim every id: LotId {
    result.has(id) == (book.arrivals.has(id) or is_reported(book.returns, id))
  }

  var known = Set.of(book.arrivals.keys())
  for at, filed in book.returns {
    invariant every id: LotId {
      known.has(id) == (book.arrivals.has(id) or is_reported(book.returns[..at], id))
    }

    for id, _ in filed.report.rows { known.add(id) }
  }

  known.keys()
}

fn rows_to(book: Book, lots: [Lot], last_day: Day) -> Map<LotId, Row> {
  proved require if last_filed_day(book.returns) is some(after) { after <= last_day }
  claim are_rows_to(book, lots, last_day, result)

  var rows = Map<LotId, Row>()
  known = known_lots(book)
  for at, id in known {
    invariant every done, row in rows {
      known.has(done) and is_row_of(book, lots, last_day, done, row) and not row.is_blank()
    }

    invariant every done in known[..at] {
      rows.has(done) or any row: Row {
        is_row_of(book, lots, last_day, done, row) and row.is_blank()
      }
    }

    row = row_for(book, lots, last_day, id)
    if not row.is_blank() { rows[id] = row }
  }

  rows
}

pub fn draft(book: Book, lots: [Lot], last_day: Day, today: time.Date) -> Report {
  claim succeeds
    == (last_day < today
      and if book.returns.last() is some(filed) { filed.report.last_day < last_day })
  claim if succeeds {
    result.after == last_filed_day(book.returns) and result.last_day == last_day
  }

  // Rule 7: the filed returns and this draft together report each unit and each cent once.
  claim if succeeds { are_rows_to(book, lots, last_day, result.rows) }

  after = last_filed_day(book.returns)
  if last_day >= today { fail Refusal.day_not_over }
  if is_filed(last_day, after) { fail Refusal.day_is_filed }

  permit = book.permit
  Report {
    after,
    last_day,
    holder: permit.holder,
    permit_number: permit.number,
    currency: permit.currency,
    rows: rows_to(book, lots, last_day),
  }
}

// The lots with corrections for the next return to carry, which don't depend on its last day.
pub fn waiting(book: Book, lots: [Lot]) -> Map<LotId, Row> {
  last_day = last_filed_day(book.returns) else return Map()
  rows_to(book, lots, last_day).filter((_, row) => row.is_corrected())
}
