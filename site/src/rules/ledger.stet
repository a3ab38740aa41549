// Replays the book's outflows, each in its turn, to find the lots that they drew on.
import ./book { Book }
import ./lots { Draw, Lot, Need, draw_down, is_drawn_for }
import ./needs { called_for, is_as_logged, is_for, needed_by, needs_in_order }
import ./proofs/rule_04_least_unmatched {
  drawn, has_hold_on, is_by_deadline, is_never_behind, needed, stays_ahead,
}
import ./proofs/rule_04_named_lots { have_own_ids, honors_holds, keeps_holds }
import ./proofs/turn_order { has_had_turns, is_queued, takes_its_turn }
import ./units { Amount, LotId, MaterialId, OutflowId }

// The part of a need that no eligible lot could meet.
pub data Shortfall { need: Need, amount: Amount } where amount > 0

// The lots are in the order in which they're drawn on, which is by their deadlines.
pub data Ledger { lots: List<Lot>, shortfalls: List<Shortfall> }

pub spec fn drawn_by(lots: [Lot], id: OutflowId, material: MaterialId) -> Int {
  lots.sum(lot => lot.draws.sum(draw => if is_for(draw.need, id, material) {
    draw.amount.units
  } else {
    0
  }))
}

pub spec fn unmatched_for(shortfalls: [Shortfall], id: OutflowId, material: MaterialId) -> Int {
  shortfalls.sum(short => if is_for(short.need, id, material) { short.amount.units } else { 0 })
}

spec fn is_as_imported(book: Book, lot: Lot) -> Bool {
  book.arrivals.get(lot.id) == lot.arrival and lot.deadline == book.deadline(lot.arrival)
}

pub fn untouched_lots(book: Book) -> List<Lot> {
  claim is_by_deadline(result) and is_queued(result) and have_own_ids(result)
  claim result.size == book.arrivals.size
  claim every id, _ in book.arrivals {
    any lot in result { lot.id == id }
  }

  claim every lot in result { is_as_imported(book, lot) and lot.draws.is_empty() }

  var lots = book.arrivals.map((id, arrival) => Lot(id, arrival, book.deadline(arrival)))
  lots.sort_by(lot => (lot.deadline.day_number(), lot.arrival.date.day_number(), Int(lot.id)))
  lots
}

pub spec fn unmatched(shortfalls: [Shortfall], material: MaterialId) -> Int {
  shortfalls.sum(short => if short.need.material == material { short.amount.units } else { 0 })
}

// What leaves the lots for a need is put down to its entry and its material, and to no other.
proof fn goes_to_its_entry(
  before: [Lot],
  after: [Lot],
  need: Need,
  id: OutflowId,
  material: MaterialId,
) {
  require before.size == after.size
    and every i in 0..after.size { is_drawn_for(before[i], after[i], need) }
  claim drawn_by(after, id, material) - drawn_by(before, id, material)
    == if is_for(need, id, material) {
      before.sum(lot => lot.remaining.units) - after.sum(lot => lot.remaining.units)
    } else {
      0
    }

  if after.size > 0 {
    goes_to_its_entry(before[..after.size - 1], after[..after.size - 1], need, id, material)
  }
}

pub fn replay(book: Book) -> Ledger {
  // Every arrival is one lot, and every draw is for an entry in the log. So the claims on Lot are
  // about the dates and the quantities that the clerk entered.
  claim result.lots.size == book.arrivals.size
  claim every id, _ in book.arrivals {
    any lot in result.lots { lot.id == id }
  }

  claim every lot in result.lots {
    is_as_imported(book, lot) and every draw in lot.draws { is_as_logged(book, draw.need) }
  }

  claim is_queued(result.lots)

  // Each lot's draws are just those that the entries are due, when they take their turns.
  claim has_had_turns(untouched_lots(book), needs_in_order(book), result.lots)

  // All that each entry calls for is either drawn for it or flagged as unmatched, and no more.
  claim every id: OutflowId {
    every material: MaterialId {
      drawn_by(result.lots, id, material) + unmatched_for(result.shortfalls, id, material)
        == called_for(book, id, material)
    }
  }

  claim every short in result.shortfalls { is_as_logged(book, short.need) }

  // Rule 5: an entry is only short of the lot that it names if all of that went to entries that
  // name it.
  claim every short in result.shortfalls {
    every lot in result.lots {
      if has_hold_on(short.need, lot) {
        lot.remaining == 0 and every draw in lot.draws { draw.need.named_lot == some(lot.id) }
      }
    }
  }

  // What's needed of each material is either drawn or unmatched, and no sharing draws more.
  claim every material: MaterialId {
    drawn(result.lots, material, result.lots.size) + unmatched(result.shortfalls, material)
      == needed(needs_in_order(book), material)
  }

  claim is_never_behind(needs_in_order(book), result.lots)

  var lots = untouched_lots(book), shortfalls = List<Shortfall>()
  needs = needs_in_order(book)
  spec queue = lots
  for at, need in needs {
    invariant has_had_turns(queue, needs[..at], lots)
    invariant is_by_deadline(lots)
    invariant every material: MaterialId {
      drawn(lots, material, lots.size) + unmatched(shortfalls, material)
        == needed(needs[..at], material)
    }

    invariant every id: OutflowId {
      every material: MaterialId {
        drawn_by(lots, id, material) + unmatched_for(shortfalls, id, material)
          == needed_by(needs[..at], id, material)
      }
    }

    invariant is_never_behind(needs[..at], lots)
    invariant have_own_ids(lots) and honors_holds(needs[..at], lots)
    invariant if needs[..at].all(it => it.named_lot is not none) {
      every lot in lots {
        every draw in lot.draws { draw.need.named_lot is not none }
      }
    }

    invariant every short in shortfalls {
      every lot in lots {
        if has_hold_on(short.need, lot) {
          lot.remaining == 0 and every draw in lot.draws { draw.need.named_lot is not none }
        }
      }
    }

    spec before = lots
    amount = draw_down(edit lots, need)
    proof takes_its_turn(queue, needs[..at + 1], before, lots)
    proof keeps_holds(needs[..at + 1], before, lots)
    proof stays_ahead(needs[..at + 1], before, lots, amount.units)
    prove every id: OutflowId {
      every material: MaterialId {
        drawn_by(lots, id, material) - drawn_by(before, id, material)
          == if is_for(need, id, material) { need.amount.units - amount.units } else { 0 }
      }
    } by {
      goes_to_its_entry(before, lots, need, id, material)
    }

    if amount > 0 { shortfalls.push(Shortfall { need, amount }) }
  }

  Ledger { lots, shortfalls }
}

// What one outflow took from one lot.
pub data Match { lot: LotId, amount: Amount }

spec fn matches_in(lot: Lot, draws: [Draw], id: OutflowId) -> [Match] {
  draws
    .filter(draw => draw.need.outflow == id)
    .map(draw => Match { lot: lot.id, amount: draw.amount })
}

pub spec fn matches_of(lots: [Lot], id: OutflowId) -> [Match] {
  lots.flat_map(lot => matches_in(lot, lot.draws, id))
}

// Lists each outflow's draws, in the order of the lots. One that drew nothing isn't here.
pub fn Ledger.matches(self) -> Map<OutflowId, List<Match>> {
  claim every id: OutflowId { (result.get(id) else []) == matches_of(@lots, id) }
  claim every _, own in result { not own.is_empty() }

  var found = Map<OutflowId, List<Match>>()
  for at, lot in @lots {
    invariant every id: OutflowId { (found.get(id) else []) == matches_of(@lots[..at], id) }

    for done, draw in lot.draws {
      invariant every id: OutflowId {
        (found.get(id) else [])
          == matches_of(@lots[..at], id) + matches_in(lot, lot.draws[..done], id)
      }

      found.get_or_insert(draw.need.outflow, []).push(Match { lot: lot.id, amount: draw.amount })
    }
  }

  found
}

pub fn Ledger.stock(self, material: MaterialId) -> Amount {
  @lots.sum(lot => if lot.arrival.material == material { lot.remaining } else { 0 })
}

pub fn Ledger.shortfalls_of(self, id: OutflowId) -> List<Shortfall> {
  claim every short in result { short.need.outflow == id }
  claim every material: MaterialId {
    unmatched_for(result, id, material) == unmatched_for(@shortfalls, id, material)
  }

  @shortfalls.filter(short => short.need.outflow == id)
}

pub fn Ledger.short_outflows(self) -> Set<OutflowId> {
  claim every id: OutflowId {
    result.has(id) == any short in @shortfalls { short.need.outflow == id }
  }

  Set.of(@shortfalls.map(it => it.need.outflow))
}
