// What a return tells customs. It holds its own copy of every name and figure, so that nothing
// which later happens to the book can alter it.
import time
import ./journal { Entry, Kind }
import ./permit { Currency }
import ./ratio { Ratio }
import ./statement { Line }
import ./units { Amount, Day, LotId, Money, Name, max_quantity }

pub data LotLabel {
  reference: Text,
  arrived_on: time.Date,
  material: Text,
  unit: Text,
  // How many of the lot's conversions led to this unit. A unit's name can't tell, since a later
  // conversion may come back to that name by another ratio.
  conversions: Size = 0,
}

// An arrival, or an entry's draw on a lot, that isn't as it was reported. A draw's amounts are
// below zero, as on a statement.
pub data Correction { entry: Entry, reported: Amount, present: Amount }

pub data DutyCorrection { reported: Money, present: Money }

// One lot's part of a return.
pub data Row {
  lot: LotLabel,
  opening: Amount,
  corrections: List<Correction>,
  // The lines of the lot's statement that are dated in the period.
  lines: List<Line>,
  // This includes the correction. It's a credit if it's below zero.
  duty: Money,
  duty_correction: DutyCorrection?,
  is_overdue: Bool,
}

pub data Report {
  // The previous return's last day. The first has none.
  after: Day?,
  last_day: Day,
  holder: Text,
  permit_number: Text,
  currency: Currency,
  rows: Map<LotId, Row>,
}

pub data Return { reference: Name, report: Report, is_settled: Bool = false }

pub fn last_filed_day(returns: [Return]) -> Day? { returns.last()?.report.last_day }

pub fn day_after(day: Day) -> time.Date { day.plus_days(1) else panic("a Day has a next one") }

pub fn paid(returns: [Return]) -> Money {
  returns.sum(filed => if filed.is_settled { filed.report.duty() } else { 0 })
}

pub fn is_reported(returns: [Return], lot: LotId) -> Bool {
  returns.any(filed => filed.report.rows.has(lot))
}

// A lot's rows in the filed returns, the oldest first.
pub fn rows_of(returns: [Return], lot: LotId) -> List<Row> {
  returns.filter_map(filed => filed.report.rows.get(lot))
}

fn Correction.converted(self, ratio: Ratio) -> Correction {
  Correction {
    entry: @entry,
    reported: ratio.convert(@reported, max_quantity, @entry.reference),
    present: ratio.convert(@present, max_quantity, @entry.reference),
  }
}

fn converted_line(line: Line, ratio: Ratio) -> Line {
  Line {
    ..line,
    amount: ratio.convert(line.amount, max_quantity, line.reference),
    balance: ratio.convert(line.balance, max_quantity, line.reference),
  }
}

spec fn is_reportable(amount: Amount, ratio: Ratio) -> Bool { ratio.fits(amount, 1_000_000_000) }

pub spec fn Row.fits(self, ratio: Ratio) -> Bool {
  is_reportable(@opening, ratio)
    and @corrections.all(
      it => is_reportable(it.reported, ratio) and is_reportable(it.present, ratio)
    )
    and @lines.all(it => is_reportable(it.amount, ratio) and is_reportable(it.balance, ratio))
}

// Whether a row says just what this one does, with each amount exactly in the new unit.
spec fn Row.converts_to(self, now: Row, ratio: Ratio) -> Bool {
  now == Row { ..self, opening: now.opening, corrections: now.corrections, lines: now.lines }
    and ratio.relates(@opening.units, now.opening.units)
    and now.corrections.size == @corrections.size
    and (every at, it in now.corrections {
      it.entry == @corrections[at].entry
        and ratio.relates(@corrections[at].reported.units, it.reported.units)
        and ratio.relates(@corrections[at].present.units, it.present.units)
    })
    and now.lines.size == @lines.size
    and every at, it in now.lines {
      it == Line { ..@lines[at], amount: it.amount, balance: it.balance }
        and ratio.relates(@lines[at].amount.units, it.amount.units)
        and ratio.relates(@lines[at].balance.units, it.balance.units)
    }
}

// The row with its amounts in another unit. It keeps the label that it was filed with.
pub fn Row.converted(self, ratio: Ratio) -> Row {
  claim succeeds == @fits(ratio)
  claim if succeeds { @converts_to(result, ratio) }

  Row {
    ..self,
    opening: ratio.convert(@opening, max_quantity, @lot.reference),
    corrections: @corrections.map(it => it.converted(ratio)),
    lines: @lines.map(it => converted_line(it, ratio)),
  }
}

pub spec fn is_restated(filed: Row, now: Row, conversions: [Ratio]) -> Bool {
  if conversions.size <= filed.lot.conversions { return now == filed }
  last = conversions.size - 1
  any earlier: Row {
    is_restated(filed, earlier, conversions[..last]) and earlier.converts_to(now, conversions[last])
  }
}

// The row once it has been through those of its lot's conversions that came after its filing.
pub fn restated(take row: Row, conversions: [Ratio]) -> Row {
  claim is_restated(old row, result, conversions)

  for at, ratio in conversions {
    invariant row.lot == (old row).lot and is_restated(old row, row, conversions[..at])

    if at >= row.lot.conversions {
      row = row.converted(ratio) catch _ { panic("a conversion is refused unless the rows fit") }
    }
  }

  row
}

pub fn Correction.effect(self) -> Amount { @present - @reported }

pub fn Row.corrected(self) -> Amount { @corrections.sum(it => it.effect()) }

// How much arrived in the period, or was exported, scrapped or sold.
pub fn Row.moved(self, kind: Kind) -> Amount {
  net = @lines.sum(line => if line.kind == kind { line.amount } else { 0 })
  if kind == :arrival { net } else { -net }
}

pub fn Row.net_change(self) -> Amount { @corrected() + @lines.sum(line => line.amount) }

pub fn Row.closing(self) -> Amount {
  // The row adds up across its columns.
  claim result.units
    == @opening.units
      + @corrected().units
      + @moved(:arrival).units
      - @moved(:exported).units
      - @moved(:scrapped).units
      - @moved(:sold).units

  @opening + @net_change()
}

pub fn Row.is_corrected(self) -> Bool {
  not @corrections.is_empty() or @duty_correction is not none
}

pub fn Row.is_blank(self) -> Bool {
  @opening == 0 and @lines.is_empty() and @duty == 0 and not @is_corrected()
}

pub fn Report.duty(self) -> Money { @rows.values().sum(row => row.duty) }

// Rows are shown by their lots' arrival dates, and then as those were logged.
pub fn in_order(rows: Map<LotId, Row>) -> List<LotId> {
  claim is_permutation(result, rows.keys())
  claim every later in 0..result.size {
    every earlier in 0..later {
      (a, b) = (rows[result[earlier]].lot.arrived_on, rows[result[later]].lot.arrived_on)
      a < b or (a == b and Int(result[earlier]) <= Int(result[later]))
    }
  }

  rows.keys().sorted_by(id => (rows[id].lot.arrived_on.day_number(), Int(id)))
}
