// Works out the next return from the book.
import time
import ./book { Book }
import ./duty { payable_by }
import ./lots { Lot }
import ./refusal { Refusal }
import ./returns { LotLabel, Report, Row, last_filed_day, rows_of }
import ./statement { statement }
import ./units { Day, LotId }

fn label_of(book: Book, lot: Lot) -> LotLabel {
  material = book.materials[lot.arrival.material]
  LotLabel {
    reference: lot.arrival.reference,
    arrived_on: lot.arrival.date,
    material: material.name,
    unit: material.unit,
  }
}

fn is_filed(date: time.Date, after: Day?) -> Bool { after is some(last) and date <= last }

fn row_for(book: Book, lot: Lot, last_day: Day) -> Row {
  (past, after) = (rows_of(book.returns, lot.id), last_filed_day(book.returns))
  var row = Row {
    lot: label_of(book, lot),
    opening: past.sum(filed => filed.net_change()),
    lines: statement(book, lot)
      .filter(line => not is_filed(line.date, after) and line.date <= last_day),
    duty: payable_by(lot, book.permit.scrap_allowance, last_day) - past.sum(filed => filed.duty),
    is_overdue: false,
  }

  row.is_overdue = row.closing() > 0 and lot.deadline <= last_day
  row
}

// `lots` are those of the book's own ledger.
pub fn draft(book: Book, lots: [Lot], last_day: Day, today: time.Date) -> Report {
  after = last_filed_day(book.returns)
  if last_day >= today { fail Refusal.day_not_over }
  if is_filed(last_day, after) { fail Refusal.day_is_filed }

  var rows = Map<LotId, Row>()
  for lot in lots {
    row = row_for(book, lot, last_day)
    if not row.is_blank() { rows[lot.id] = row }
  }

  permit = book.permit
  Report {
    after,
    last_day,
    holder: permit.holder,
    permit_number: permit.number,
    currency: permit.currency,
    rows,
  }
}
