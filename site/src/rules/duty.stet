// The duty that was suspended on a lot, and what has become of it.
import time
import ./entries { Arrival }
import ./lots { Lot, total }
import ./permit { Allowance }
import ./units { Amount, CustomsValue, DutyRate, Money }

pub data Duty {
  // On exports, and on scrap within the allowance.
  cleared: Money = 0,
  // On local sales and the rest of the scrap.
  payable: Money = 0,
  // The last three are on material that remains.
  on_track: Money = 0,
  at_risk: Money = 0,
  overdue: Money = 0,
}

pub fn Duty.plus(self, other: Duty) -> Duty {
  Duty {
    cleared: @cleared + other.cleared,
    payable: @payable + other.payable,
    on_track: @on_track + other.on_track,
    at_risk: @at_risk + other.at_risk,
    overdue: @overdue + other.overdue,
  }
}

// Whether `part` is `share` out of `all` of the whole, to the nearest cent, with a half rounded up.
spec fn is_rounded(part: Money, whole: Money, share: Int, all: Int) -> Bool {
  -all < 2 * (part.units * all - whole.units * share) <= all
}

pub fn duty_on(value: CustomsValue, rate: DutyRate) -> Money {
  claim is_rounded(result, value, rate.units, 10_000)

  // The rate is in hundredths of a percent.
  value.mul_div(rate.units, 10_000, :half_up) else panic("both have limits")
}

pub fn suspended(arrival: Arrival) -> Money {
  claim is_rounded(result, arrival.value, arrival.duty_rate.units, 10_000)

  duty_on(arrival.value, arrival.duty_rate)
}

// How much of a lot owes duty, in an Amount's smallest units. That's what was sold, what was
// scrapped late, and as much of the other scrap as is over the allowance.
spec fn owing_on(lot: Lot, allowance: Allowance) -> Int {
  late = lot.draws.sum(draw => if draw.need.fate == :scrapped and draw.need.date > lot.deadline {
    draw.amount.units
  } else {
    0
  })

  in_time = total(lot.draws, :scrapped).units - late
  allowed = lot.arrival.quantity.units * allowance / 100
  total(lot.draws, :sold).units + late + max(in_time - allowed, 0)
}

// Scrapping a lot after its deadline doesn't undo the duty that has fallen due.
pub fn free_scrap(lot: Lot, allowance: Allowance) -> Amount {
  claim total(lot.draws, :sold).units + total(lot.draws, :scrapped).units - result.units
    == owing_on(lot, allowance)

  // Customs is never told that more was scrapped free than was scrapped, or than the permit allows.
  claim 0 <= result <= total(lot.draws, :scrapped)
  claim result.units * 100 <= lot.arrival.quantity.units * allowance

  in_time = lot.draws.sum(draw => {
    if draw.need.fate == :scrapped and draw.need.date <= lot.deadline { draw.amount } else { 0 }
  })

  min(in_time, (lot.arrival.quantity * allowance).div(100, :down))
}

// Divides a sum between two amounts, to the cent.
fn divide(whole: Money, first: Amount, second: Amount) -> (Money, Money) {
  require first >= 0 and second >= 0
  claim result.0 + result.1 == whole
  claim if whole >= 0 and first > 0 {
    is_rounded(result.0, whole, first.units, first.units + second.units)
  }

  claim if first == 0 { result.0 == 0 } else if second == 0 { result.1 == 0 }

  if first == 0 { return (0, whole) }
  part = whole.mul_div(first.units, first.units + second.units, :half_up) else panic("it's a share")
  (part, whole - part)
}

// Whether `part` is within so many half cents of `share` out of `all` of the whole. No share gets
// nothing at all.
spec fn is_near(part: Int, whole: Int, share: Int, all: Int, halves: Int) -> Bool {
  -halves * all <= 2 * (part * all - whole * share) <= halves * all and if share == 0 { part == 0 }
}

// Each of three divisions can put a part out by half a cent.
spec fn is_duty_on(part: Money, lot: Lot, units: Int) -> Bool {
  is_near(part.units, suspended(lot.arrival).units, units, lot.arrival.quantity.units, 3)
}

// Dividing a part again puts it out by half a cent more.
proof fn errors_add_up(
  whole: Int,
  all: Int,
  middle: Int,
  middle_share: Int,
  part: Int,
  share: Int,
  halves: Int,
) {
  require all > 0 and halves >= 0 and 0 <= share <= middle_share
  require is_near(middle, whole, middle_share, all, halves)
    and is_near(part, middle, share, middle_share, 1)
  claim is_near(part, whole, share, all, halves + 1)

  if share == 0 { return }
}

// Whether each part of the duty is that of the material which it's said to be for.
pub spec fn is_split_by_fate(
  duty: Duty,
  lot: Lot,
  allowance: Allowance,
  overstays: Amount,
  is_overdue: Bool,
) -> Bool {
  (quantity, owing) = (lot.arrival.quantity.units, owing_on(lot, allowance))
  is_rounded(duty.payable, suspended(lot.arrival), owing, quantity)
    and is_duty_on(duty.cleared, lot, quantity - lot.remaining.units - owing)
    and is_duty_on(duty.on_track, lot, lot.remaining.units - overstays.units)
    and is_duty_on(duty.at_risk, lot, if is_overdue { 0 } else { overstays.units })
    and is_duty_on(duty.overdue, lot, if is_overdue { overstays.units } else { 0 })
}

// `overstays` is the part of the lot that won't have been exported by its deadline.
pub fn split_duty(lot: Lot, allowance: Allowance, overstays: Amount, is_overdue: Bool) -> Duty {
  // No cent is lost or counted twice.
  claim result.cleared + result.payable + result.on_track + result.at_risk + result.overdue
    == suspended(lot.arrival)
  claim result.cleared >= 0
    and result.payable >= 0
    and result.on_track >= 0
    and result.at_risk >= 0
    and result.overdue >= 0

  claim is_split_by_fate(result, lot, allowance, overstays, is_overdue)

  // What's payable is divided off first, so that later exports and the forecast can't move it.
  owing = lot.drawn(:sold) + lot.drawn(:scrapped) - free_scrap(lot, allowance)
  (payable, rest) = divide(suspended(lot.arrival), owing, lot.arrival.quantity - owing)
  (open, cleared) = divide(rest, lot.remaining, lot.arrival.quantity - owing - lot.remaining)
  (late, on_track) = divide(open, overstays, lot.remaining - overstays)
  spec whole = suspended(lot.arrival).units
  spec all = lot.arrival.quantity.units
  spec free = all - owing.units
  spec left = lot.remaining.units
  prove is_near(rest.units, whole, free, all, 1)

  // The cleared and the open duty have been through two divisions, and the last two through three.
  proof errors_add_up(whole, all, rest.units, free, cleared.units, free - left, 1)
  proof errors_add_up(whole, all, rest.units, free, open.units, left, 1)
  proof errors_add_up(whole, all, open.units, left, late.units, overstays.units, 2)
  proof errors_add_up(whole, all, open.units, left, on_track.units, left - overstays.units, 2)
  if is_overdue {
    Duty { cleared, payable, on_track, overdue: late }
  } else {
    Duty { cleared, payable, on_track, at_risk: late }
  }
}

// What's payable on a lot's entries that are dated up to a day.
pub fn payable_by(lot: Lot, allowance: Allowance, day: time.Date) -> Money {
  claim is_rounded(
    result,
    suspended(lot.arrival),
    owing_on(lot.as_of(day), allowance),
    lot.arrival.quantity.units,
  )

  split_duty(lot.as_of(day), allowance, 0, false).payable
}

// Once a return covers all of a lot's entries, its duties add up to what the overview calls
// payable.
pub proof fn all_is_payable_in_the_end(
  lot: Lot,
  allowance: Allowance,
  day: time.Date,
  overstays: Amount,
  is_overdue: Bool,
) {
  require lot.draws.all(draw => draw.need.date <= day)
  require payable_by(lot, allowance, day) returns _
    and split_duty(lot, allowance, overstays, is_overdue) returns _
  claim payable_by(lot, allowance, day) == split_duty(lot, allowance, overstays, is_overdue).payable

  prove identical(lot.as_of(day).draws, lot.draws)
}
