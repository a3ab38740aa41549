// Works out the next return from the book. The `lots` here are those of the book's own ledger.
import time
import ./book { Book }
import ./corrections { corrections }
import ./duty { payable_by }
import ./lots { Lot }
import ./refusal { Refusal }
import ./returns { DutyCorrection, LotLabel, Report, Row, last_filed_day, rows_of }
import ./statement { Line, statement }
import ./units { Day, LotId, Money }

fn is_filed(date: time.Date, after: Day?) -> Bool { after is some(last) and date <= last }

// A lot that has been removed is named as it was last filed.
fn label_of(book: Book, id: LotId, past: [Row]) -> LotLabel {
  arrival = book.arrivals.get(id) else return past[past.size - 1].lot
  material = book.materials[arrival.material]
  LotLabel {
    reference: arrival.reference,
    arrived_on: arrival.date,
    material: material.name,
    unit: material.unit,
  }
}

// Nothing is left of a removed lot to state or to pay for.
fn lines_of(book: Book, lot: read Lot?) -> List<Line> {
  if lot is some(found) { statement(book, found) } else { [] }
}

fn payable_on(book: Book, lot: read Lot?, day: Day) -> Money {
  if lot is some(found) { payable_by(found, book.permit.scrap_allowance, day) } else { 0 }
}

fn duty_correction(book: Book, lot: read Lot?, charged: Money) -> DutyCorrection? {
  present = payable_on(book, lot, try last_filed_day(book.returns))
  if present == charged { none } else { DutyCorrection { reported: charged, present } }
}

fn row_for(book: Book, id: LotId, lot: read Lot?, last_day: Day) -> Row {
  (past, after) = (rows_of(book.returns, id), last_filed_day(book.returns))
  (lines, charged) = (lines_of(book, lot), past.sum(filed => filed.duty))
  var row = Row {
    lot: label_of(book, id, past),
    opening: past.sum(filed => filed.net_change()),
    corrections: corrections(book, past, lines.filter(line => is_filed(line.date, after))),
    lines: lines.filter(line => not is_filed(line.date, after) and line.date <= last_day),
    duty: payable_on(book, lot, last_day) - charged,
    duty_correction: duty_correction(book, lot, charged),
    is_overdue: false,
  }

  row.is_overdue = row.closing() > 0 and lot is some(found) and found.deadline <= last_day
  row
}

fn rows_to(book: Book, lots: [Lot], last_day: Day) -> Map<LotId, Row> {
  reported = book.returns.flat_map(filed => filed.report.rows.keys())
  var rows = Map<LotId, Row>()
  for id in Set.of(book.arrivals.keys() + reported) {
    row = row_for(book, id, lots.first_where(lot => lot.id == id), last_day)
    if not row.is_blank() { rows[id] = row }
  }

  rows
}

pub fn draft(book: Book, lots: [Lot], last_day: Day, today: time.Date) -> Report {
  after = last_filed_day(book.returns)
  if last_day >= today { fail Refusal.day_not_over }
  if is_filed(last_day, after) { fail Refusal.day_is_filed }

  permit = book.permit
  Report {
    after,
    last_day,
    holder: permit.holder,
    permit_number: permit.number,
    currency: permit.currency,
    rows: rows_to(book, lots, last_day),
  }
}

// The lots with corrections for the next return to carry, which don't depend on its last day.
pub fn waiting(book: Book, lots: [Lot]) -> Map<LotId, Row> {
  last_day = last_filed_day(book.returns) else return Map()
  rows_to(book, lots, last_day).filter((_, row) => row.is_corrected())
}
