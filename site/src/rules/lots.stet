// Lots, and how they're drawn down. Only this file can change a lot, so the claims on Lot hold for
// every lot that the page shows.
import time
import ./entries { Arrival, Fate }
import ./units { Amount, LotId, MaterialId, OutflowId }

// What one outflow takes of one material.
pub data Need {
  outflow: OutflowId,
  fate: Fate,
  date: time.Date,
  // The day on which the material went into the goods, or else the day on which it left.
  used_on: time.Date,
  material: MaterialId,
  amount: Amount,
  named_lot: LotId? = none,
} where amount > 0 and used_on <= date

// The part of a need that one lot met.
pub data Draw { need: Need, amount: Amount }

pub type Lot {
  pub readonly id: LotId,
  pub readonly arrival: Arrival,
  pub readonly deadline: time.Date,
  pub readonly remaining: Amount,
  pub readonly draws: List<Draw>,
}
  // Rule 2: every imported unit is exactly one of remaining, exported, scrapped or sold locally.
  claim @arrival.quantity
    == @remaining + total(@draws, :exported) + total(@draws, :scrapped) + total(@draws, :sold)
  claim @remaining >= 0 and every draw in @draws { draw.amount > 0 }
  // Nothing is drawn for another material, or before the lot arrived, or for goods made before
  // then.
  claim every draw in @draws {
    draw.need.material == @arrival.material
      and @arrival.date <= draw.need.date
      and @arrival.date <= draw.need.used_on
  }
  // Rule 5, in part: an entry that names a lot draws on no other.
  claim every draw in @draws {
    if draw.need.named_lot is some(named) { named == @id }
  }
  // No export draws on a lot that has expired.
  claim every draw in @draws {
    if draw.need.fate == :exported { draw.need.date <= @deadline }
  }

pub spec fn total(draws: [Draw], fate: Fate) -> Amount {
  draws.sum(draw => if draw.need.fate == fate { draw.amount } else { 0 })
}

pub fn Lot.new(id: LotId, take arrival: Arrival, deadline: time.Date) -> Lot {
  Lot { id, remaining: arrival.quantity, arrival, deadline, draws: [] }
}

pub fn Lot.drawn(self, fate: Fate) -> Amount {
  claim result == total(@draws, fate)

  @draws.sum(draw => if draw.need.fate == fate { draw.amount } else { 0 })
}

// The lot with just the draws of the entries that are dated up to a day.
pub fn Lot.as_of(self, day: time.Date) -> Lot {
  claim result.arrival == @arrival and result.deadline == @deadline
  claim result.draws == @draws.filter(draw => draw.need.date <= day)

  later = @draws.sum(draw => if draw.need.date > day { draw.amount } else { 0 })
  Lot { ..self, remaining: @remaining + later, draws: @draws.filter(draw => draw.need.date <= day) }
}

// Scrap and local sales may draw on an expired lot, since that's the only way left to close it.
pub fn Lot.is_eligible(self, need: Need) -> Bool {
  @arrival.material == need.material
    and (need.named_lot is none or need.named_lot == some(@id))
    and @arrival.date <= need.date
    and @arrival.date <= need.used_on
    and (need.fate != :exported or need.date <= @deadline)
}

fn Lot.draw(edit self, need: Need, amount: Amount) {
  proved require @is_eligible(need) and 0 < amount <= @remaining

  @remaining -= amount
  @draws.push(Draw { need, amount })
}

// Whether `after` is the same lot as `before`, with at most one more draw, which is for this need.
pub spec fn is_drawn_for(before: Lot, after: Lot, need: Need) -> Bool {
  after.id == before.id
    and after.arrival == before.arrival
    and after.deadline == before.deadline
    and if after.remaining == before.remaining {
      after.draws == before.draws
    } else {
      before.is_eligible(need)
        and after.draws.size == before.draws.size + 1
        and after.draws[..before.draws.size] == before.draws
        and after.draws[before.draws.size].need == need
        and after.draws[before.draws.size].amount == before.remaining - after.remaining
    }
}

pub spec fn eligible_stock(lots: [Lot], need: Need) -> Int {
  lots.sum(lot => if lot.is_eligible(need) { lot.remaining.units } else { 0 })
}

pub spec fn is_given_in_turn(before: [Lot], after: Lot, need: Need, at: Int) -> Bool {
  require 0 <= at < before.size

  wanted = max(need.amount.units - eligible_stock(before[..at], need), 0)
  before[at].remaining.units - after.remaining.units
    == if before[at].is_eligible(need) { min(wanted, before[at].remaining.units) } else { 0 }
}

// Meets a need from the eligible lots, in their order, and returns the part that they couldn't
// meet.
pub fn draw_down(edit lots: [Lot], need: Need) -> Amount {
  claim every i in 0..lots.size { is_drawn_for((old lots)[i], lots[i], need) }

  // The lots give up just what was needed, less what's returned.
  claim 0 <= result <= need.amount
  claim every i in 0..lots.size { lots[i].remaining <= (old lots)[i].remaining }
  claim (old lots).sum(lot => lot.remaining) - lots.sum(lot => lot.remaining)
    == need.amount - result

  // Nothing goes unmatched while an eligible lot has something left.
  claim if result > 0 {
    every lot in lots { not lot.is_eligible(need) or lot.remaining == 0 }
  }

  // A lot is only drawn on once the eligible lots ahead of it are empty.
  claim every later in 0..lots.size {
    if lots[later].remaining != (old lots)[later].remaining {
      every earlier in 0..later {
        not lots[earlier].is_eligible(need) or lots[earlier].remaining == 0
      }
    }
  }

  // Each lot gives all that it can of what the eligible lots ahead of it couldn't.
  claim every i in 0..lots.size { is_given_in_turn(old lots, lots[i], need, i) }

  var wanted = need.amount
  for i in 0..lots.size {
    invariant wanted.units == max(need.amount.units - eligible_stock((old lots)[..i], need), 0)

    amount = min(wanted, lots[i].remaining)
    if amount > 0 and lots[i].is_eligible(need) {
      lots[i].draw(need, amount)
      wanted -= amount
    }
  }

  wanted
}
