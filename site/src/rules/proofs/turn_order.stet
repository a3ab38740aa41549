// Says exactly what each need is due from each lot, and proves that the ledger draws that.
// The proofs of rules 3 and 9 start from this.
//
// Quantities are in an Amount's smallest units. `queue` is the lots in their order, and only their
// ids, arrivals and deadlines are read.
import time
import ../lots { Draw, Lot, Need, eligible_stock, is_drawn_for, is_given_in_turn }
import ../units { MaterialId }

pub spec data Share { need: Need, units: Int }

// Of lots with the same deadline, the first to arrive goes first, and then the first to be logged.
pub spec fn is_queued(queue: [Lot]) -> Bool {
  every later in 0..queue.size {
    every earlier in 0..later { is_ahead(queue[earlier], queue[later]) }
  }
}

spec fn is_ahead(a: Lot, b: Lot) -> Bool {
  if a.deadline != b.deadline { return a.deadline < b.deadline }
  if a.arrival.date != b.arrival.date { return a.arrival.date < b.arrival.date }
  Int(a.id) < Int(b.id)
}

pub spec fn is_named_then_by_use(needs: [Need]) -> Bool {
  every later in 0..needs.size {
    every earlier in 0..later {
      if needs[earlier].named_lot is none {
        needs[later].named_lot is none and needs[earlier].used_on <= needs[later].used_on
      }
    }
  }
}

// This is worded afresh from the rules, so that it doesn't share a slip with Lot.is_eligible.
spec fn is_open_to(lot: Lot, need: Need) -> Bool {
  if lot.arrival.material != need.material { return false }
  if need.named_lot is some(named) and named != lot.id { return false }
  if lot.arrival.date > need.used_on or lot.arrival.date > need.date { return false }
  not (need.fate == :exported and lot.deadline < need.date)
}

// What the first `count` lots have for a need.
pub spec fn offered(queue: [Lot], stock: [Int], need: Need, count: Int) -> Int {
  if count <= 0 or count > queue.size or count > stock.size { return 0 }
  offered(queue, stock, need, count - 1)
    + if is_open_to(queue[count - 1], need) { stock[count - 1] } else { 0 }
}

// A need takes what the lots ahead don't offer, as far as this lot's stock goes.
pub spec fn share(queue: [Lot], stock: [Int], need: Need, at: Int) -> Int {
  require 0 <= at < queue.size and stock.size == queue.size

  if not is_open_to(queue[at], need) { return 0 }
  max(min(need.amount.units - offered(queue, stock, need, at), stock[at]), 0)
}

// What's left in each lot once these needs have had their turns.
pub spec fn stock_after(queue: [Lot], needs: [Need]) -> [Int] {
  claim result.size == queue.size

  need = needs.last() else return queue.map(lot => lot.arrival.quantity.units)
  stock = stock_after(queue, needs[..needs.size - 1])
  range_list(0, queue.size)
    .map(at => if 0 <= at < queue.size { stock[at] - share(queue, stock, need, at) } else { 0 })
}

// What one lot is due to give to each of these needs, leaving out those that get nothing.
pub spec fn due(queue: [Lot], needs: [Need], at: Int) -> [Share] {
  require 0 <= at < queue.size

  need = needs.last() else return []
  earlier = needs[..needs.size - 1]
  units = share(queue, stock_after(queue, earlier), need, at)
  if units > 0 {
    due(queue, earlier, at) + [Share { need, units }]
  } else {
    due(queue, earlier, at)
  }
}

pub spec fn shares_of(draws: [Draw]) -> [Share] {
  draws.map(draw => Share { need: draw.need, units: draw.amount.units })
}

// Whether `lots` is the queue as it stands once each of these needs has drawn just what it's due.
pub spec fn has_had_turns(queue: [Lot], needs: [Need], lots: [Lot]) -> Bool {
  lots.size == queue.size and every at, lot in lots {
    lot.id == queue[at].id
      and lot.arrival == queue[at].arrival
      and lot.deadline == queue[at].deadline
      and lot.remaining.units == stock_after(queue, needs)[at]
      and shares_of(lot.draws) == due(queue, needs, at)
  }
}

proof fn offers_its_stock(queue: [Lot], needs: [Need], lots: [Lot], need: Need, count: Int) {
  require has_had_turns(queue, needs, lots) and 0 <= count <= lots.size
  claim offered(queue, stock_after(queue, needs), need, count)
    == eligible_stock(lots[..count], need)

  if count > 0 { offers_its_stock(queue, needs, lots, need, count - 1) }
}

// This is one turn of the replay, in which the last of these needs is met.
pub proof fn takes_its_turn(queue: [Lot], needs: [Need], before: [Lot], after: [Lot]) {
  require needs.size > 0 and before.size == after.size

  spec need = needs[needs.size - 1]
  spec earlier = needs[..needs.size - 1]

  require has_had_turns(queue, earlier, before)
  require every at, lot in after {
    is_drawn_for(before[at], lot, need) and is_given_in_turn(before, lot, need, at)
  }

  claim has_had_turns(queue, needs, after)

  prove every at, lot in after {
    before[at].remaining.units - lot.remaining.units
      == share(queue, stock_after(queue, earlier), need, at)
  } by {
    offers_its_stock(queue, earlier, before, need, at)
  }
}

// Whether a need goes ahead of all the goods that are made after a day.
pub spec fn is_settled_by(need: Need, day: time.Date) -> Bool {
  need.named_lot is not none or need.used_on <= day
}

pub spec fn settled_by(needs: [Need], material: MaterialId, day: time.Date) -> [Need] {
  needs.filter(need => need.material == material and is_settled_by(need, day))
}

pub proof fn offers_the_same(queue: [Lot], a: [Int], b: [Int], need: Need, count: Int) {
  require a.size == queue.size and b.size == queue.size and 0 <= count <= queue.size
  require every at, lot in queue {
    if lot.arrival.material == need.material { a[at] == b[at] }
  }

  claim offered(queue, a, need, count) == offered(queue, b, need, count)

  if count > 0 { offers_the_same(queue, a, b, need, count - 1) }
}

// What a lot gives to the needs that are settled by a day depends on no other material, and on no
// other need.
pub proof fn only_earlier_needs_count(
  queue: [Lot],
  needs: [Need],
  material: MaterialId,
  day: time.Date,
) {
  require is_named_then_by_use(needs)
  claim every at, lot in queue {
    if lot.arrival.material == material {
      due(queue, needs, at).filter(it => is_settled_by(it.need, day))
        == due(queue, settled_by(needs, material, day), at)
    }
  }

  claim if needs.all(need => is_settled_by(need, day)) {
    every at, lot in queue {
      if lot.arrival.material == material {
        stock_after(queue, needs)[at] == stock_after(queue, settled_by(needs, material, day))[at]
      }
    }
  }

  need = needs.last() else return
  earlier = needs[..needs.size - 1]
  only_earlier_needs_count(queue, earlier, material, day)
  if need.material == material and is_settled_by(need, day) {
    prove settled_by(needs, material, day) == settled_by(earlier, material, day) + [need]
    prove earlier.all(it => is_settled_by(it, day))
    (all, own) =
      (stock_after(queue, earlier), stock_after(queue, settled_by(earlier, material, day)))
    prove every at in 0..queue.size {
      share(queue, all, need, at) == share(queue, own, need, at)
    } by {
      offers_the_same(queue, all, own, need, at)
    }
  } else {
    prove settled_by(needs, material, day) == settled_by(earlier, material, day)
  }
}
