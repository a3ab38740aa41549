// The duty that was suspended on a lot, and what has become of it.
import ./entries { Arrival }
import ./lots { Lot, total }
import ./permit { Allowance }
import ./units { Amount, CustomsValue, DutyRate, Money }

pub data Duty {
  // On exports, and on scrap within the allowance.
  cleared: Money = 0,
  // On local sales and the rest of the scrap.
  payable: Money = 0,
  // The last three are on material that remains.
  on_track: Money = 0,
  at_risk: Money = 0,
  overdue: Money = 0,
}

pub fn Duty.plus(self, other: Duty) -> Duty {
  Duty {
    cleared: @cleared + other.cleared,
    payable: @payable + other.payable,
    on_track: @on_track + other.on_track,
    at_risk: @at_risk + other.at_risk,
    overdue: @overdue + other.overdue,
  }
}

pub fn duty_on(value: CustomsValue, rate: DutyRate) -> Money {
  // The rate is in hundredths of a percent.
  value.mul_div(rate.units, 10_000, :half_up) else panic("both have limits")
}

pub fn suspended(arrival: Arrival) -> Money { duty_on(arrival.value, arrival.duty_rate) }

// Scrapping a lot after its deadline doesn't undo the duty that has fallen due.
pub fn free_scrap(lot: Lot, allowance: Allowance) -> Amount {
  in_time = lot.draws.sum(draw => {
    if draw.need.fate == :scrapped and draw.need.date <= lot.deadline { draw.amount } else { 0 }
  })

  min(in_time, (lot.arrival.quantity * allowance).div(100, :down))
}

// Divides a sum between two amounts, to the cent.
fn divide(whole: Money, first: Amount, second: Amount) -> (Money, Money) {
  require first >= 0 and second >= 0
  claim result.0 + result.1 == whole

  if first == 0 { return (0, whole) }
  part = whole.mul_div(first.units, first.units + second.units, :half_up) else panic("it's a share")
  (part, whole - part)
}

// `overstays` is the part of the lot that won't have been exported by its deadline.
pub fn split_duty(lot: Lot, allowance: Allowance, overstays: Amount, is_overdue: Bool) -> Duty {
  // No cent is lost or counted twice.
  claim result.cleared + result.payable + result.on_track + result.at_risk + result.overdue
    == suspended(lot.arrival)
  claim result.cleared >= 0
    and result.payable >= 0
    and result.on_track >= 0
    and result.at_risk >= 0
    and result.overdue >= 0

  // Nothing is said to be owed on a lot that has all been exported.
  claim if total(lot.draws, :exported) == lot.arrival.quantity {
    result.cleared == suspended(lot.arrival)
  }

  // What's payable is divided off first, so that later exports and the forecast can't move it.
  owing = lot.drawn(:sold) + lot.drawn(:scrapped) - free_scrap(lot, allowance)
  (payable, rest) = divide(suspended(lot.arrival), owing, lot.arrival.quantity - owing)
  (open, cleared) = divide(rest, lot.remaining, lot.arrival.quantity - owing - lot.remaining)
  (late, on_track) = divide(open, overstays, lot.remaining - overstays)
  if is_overdue {
    Duty { cleared, payable, on_track, overdue: late }
  } else {
    Duty { cleared, payable, on_track, at_risk: late }
  }
}
