// A step toward rule 4: a lot gives all that it's asked for by name, unless it runs out. Rule 5 is
// a claim of `replay` itself.
import ../lots { Lot, Need, eligible_stock, is_drawn_for, is_given_in_turn }
import ./rule_04_least_unmatched { has_hold_on }

pub spec fn have_own_ids(lots: [Lot]) -> Bool {
  every later in 0..lots.size {
    every earlier in 0..later { lots[earlier].id != lots[later].id }
  }
}

// What the needs that have a hold on a lot ask of it, in an Amount's smallest units.
pub spec fn asked_of(lot: Lot, needs: [Need]) -> Int {
  needs.sum(need => if has_hold_on(need, lot) { need.amount.units } else { 0 })
}

// Whether each lot is empty, or has given at least what was asked of it by name.
pub spec fn honors_holds(needs: [Need], lots: [Lot]) -> Bool {
  every lot in lots {
    lot.remaining == 0 or asked_of(lot, needs) <= lot.arrival.quantity.units - lot.remaining.units
  }
}

// This is one turn of the replay, in which the last of these needs is met.
pub proof fn keeps_holds(needs: [Need], before: [Lot], after: [Lot]) {
  require needs.size > 0 and before.size == after.size

  spec need = needs[needs.size - 1]
  spec earlier = needs[..needs.size - 1]

  require have_own_ids(before) and honors_holds(earlier, before)
  require every at, lot in after {
    is_drawn_for(before[at], lot, need) and is_given_in_turn(before, lot, need, at)
  }

  claim have_own_ids(after) and honors_holds(needs, after)

  prove every at, lot in after {
    lot.remaining == 0 or asked_of(lot, needs) <= lot.arrival.quantity.units - lot.remaining.units
  } by {
    if has_hold_on(need, lot) {
      // No lot ahead of this one has its id.
      prove every other in before[..at] { not other.is_eligible(need) }
    }
  }
}
