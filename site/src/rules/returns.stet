// What a return tells customs. It holds its own copy of every name and figure, so that nothing which
// later happens to the book can alter it.
import time
import ./journal { Kind }
import ./permit { Currency }
import ./statement { Line }
import ./units { Amount, Day, LotId, Money }

pub data LotLabel { reference: Text, arrived_on: time.Date, material: Text, unit: Text }

// One lot's part of a return.
pub data Row {
  lot: LotLabel,
  opening: Amount,
  // The lines of the lot's statement that are dated in the period.
  lines: List<Line>,
  // It's a credit if it's below zero.
  duty: Money,
  is_overdue: Bool,
}

pub data Report {
  last_day: Day,
  holder: Text,
  permit_number: Text,
  currency: Currency,
  rows: Map<LotId, Row>,
}

// How much arrived in the period, or was exported, scrapped or sold.
pub fn Row.moved(self, kind: Kind) -> Amount {
  net = @lines.sum(line => if line.kind == kind { line.amount } else { 0 })
  if kind == :arrival { net } else { -net }
}

pub fn Row.closing(self) -> Amount { @opening + @lines.sum(line => line.amount) }

pub fn Row.is_blank(self) -> Bool { @opening == 0 and @lines.is_empty() and @duty == 0 }

pub fn Report.duty(self) -> Money { @rows.values().sum(row => row.duty) }

// Rows are shown by their lots' arrival dates, and then as those were logged.
pub fn in_order(rows: Map<LotId, Row>) -> List<LotId> {
  rows.keys().sorted_by(id => (rows[id].lot.arrived_on.day_number(), Int(id)))
}
