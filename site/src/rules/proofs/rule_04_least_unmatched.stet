// Rule 4: no other way of sharing out the eligible lots would leave less of a material unmatched.
//
// The idea is that, after each need, the ledger has drawn at least as much as any rival has from
// the first lot, from the first two lots, and so on up to all of them. `replay` keeps that true by
// `stays_ahead`.
import ../book { Book }
import ../ledger { replay, unmatched }
import ../lots { Lot, Need }
import ../needs { needs_in_order }
import ../units { MaterialId }
import ./rule_04_named_lots { asked_of, honors_holds }
import ./turn_order { is_named_then_by_use }

pub proof fn no_sharing_leaves_less_unmatched(
  book: Book,
  material: MaterialId,
  sharing: List<List<Int>>,
) {
  require is_sharing(sharing, material, needs_in_order(book), replay(book).lots)
  claim unmatched(replay(book).shortfalls, material)
    <= needed(needs_in_order(book), material) - shared(sharing, book.arrivals.size)

  prove shared(sharing, book.arrivals.size)
    <= drawn(replay(book).lots, material, book.arrivals.size)
}

// A sharing is any way of meeting the needs for one material, in part or whole, from the eligible
// lots. It has a row for each need and a column for each lot, in an Amount's smallest units.
spec fn is_sharing(sharing: [List<Int>], material: MaterialId, needs: [Need], lots: [Lot]) -> Bool {
  sharing.size == needs.size
    and (every i, row in sharing { is_share(row, material, needs[i], lots) })
    and every at, lot in lots { column(sharing, at) <= lot.arrival.quantity.units }
}

spec fn is_share(row: [Int], material: MaterialId, need: Need, lots: [Lot]) -> Bool {
  row.size == lots.size and row.sum() <= need.amount.units and every at, units in row {
    units >= 0 and if units > 0 { need.material == material and may_draw(need, lots[at]) }
  }
}

spec fn may_draw(need: Need, lot: Lot) -> Bool {
  lot.arrival.material == need.material
    and (if need.named_lot is some(named) { named == lot.id })
    and lot.arrival.date <= need.used_on
    and if need.fate == :exported { need.date <= lot.deadline }
}

// Whether a need names a lot, and is eligible for it.
pub spec fn has_hold_on(need: Need, lot: Lot) -> Bool {
  need.named_lot is not none and may_draw(need, lot)
}

spec fn column(sharing: [List<Int>], at: Int) -> Int { sharing.sum(row => row[at]) }

// What a sharing takes from the first `count` lots.
spec fn shared(sharing: [List<Int>], count: Int) -> Int { sharing.sum(row => row[..count].sum()) }

// What has been drawn of a material from the first `count` lots.
pub spec fn drawn(lots: [Lot], material: MaterialId, count: Int) -> Int {
  lots[..count].sum(lot => if lot.arrival.material == material {
    lot.arrival.quantity.units - lot.remaining.units
  } else {
    0
  })
}

pub spec fn needed(needs: [Need], material: MaterialId) -> Int {
  needs.sum(need => if need.material == material { need.amount.units } else { 0 })
}

pub spec fn is_never_behind(needs: [Need], lots: [Lot]) -> Bool {
  every material: MaterialId {
    every sharing: List<List<Int>> {
      if is_sharing(sharing, material, needs, lots) {
        every count in 0..=lots.size { shared(sharing, count) <= drawn(lots, material, count) }
      }
    }
  }
}

pub spec fn is_by_deadline(lots: [Lot]) -> Bool {
  every later in 0..lots.size {
    every earlier in 0..later { lots[earlier].deadline <= lots[later].deadline }
  }
}

spec fn are_same_lots(a: [Lot], b: [Lot]) -> Bool {
  a.size == b.size and every i in 0..a.size {
    a[i].id == b[i].id and a[i].arrival == b[i].arrival and a[i].deadline == b[i].deadline
  }
}

// What the proof uses of draw_down's claims.
spec fn is_drawn_down(before: [Lot], after: [Lot], need: Need, unmet: Int) -> Bool {
  are_same_lots(before, after)
    and (every i in 0..after.size {
      after[i].remaining <= before[i].remaining
        and if after[i].remaining != before[i].remaining {
          after[i].arrival.material == need.material
        }
    })
    and before.sum(lot => lot.remaining.units) - after.sum(lot => lot.remaining.units)
      == need.amount.units - unmet
    and unmet >= 0
    and every i in 0..after.size {
      if after[i].is_eligible(need) and after[i].remaining > 0 {
        unmet == 0
          and every later in i + 1..after.size { after[later].remaining == before[later].remaining }
      }
    }
}

spec fn stock(lots: [Lot], count: Int) -> Int { lots[..count].sum(lot => lot.remaining.units) }

// What leaves the first lots counts as drawn of the need's material, and of no other.
proof fn drawn_grows(
  before: [Lot],
  after: [Lot],
  need: Need,
  unmet: Int,
  material: MaterialId,
  count: Int,
) {
  require is_drawn_down(before, after, need, unmet) and 0 <= count <= after.size
  claim drawn(after, material, count) - drawn(before, material, count)
    == if need.material == material { stock(before, count) - stock(after, count) } else { 0 }
  claim stock(after, count) <= stock(before, count)

  if count > 0 { drawn_grows(before, after, need, unmet, material, count - 1) }
}

proof fn rest_is_untouched(before: [Lot], after: [Lot], count: Int) {
  require before.size == after.size and 0 <= count <= after.size
  require every i in count..after.size { after[i].remaining == before[i].remaining }
  claim stock(before, count) - stock(after, count)
    == stock(before, after.size) - stock(after, after.size)

  if count < after.size { rest_is_untouched(before, after, count + 1) }
}

proof fn shared_by_columns(sharing: [List<Int>], count: Int) {
  require count >= 0 and every row in sharing { count < row.size }
  claim shared(sharing, count + 1) == shared(sharing, count) + column(sharing, count)

  if sharing.size > 0 { shared_by_columns(sharing[..sharing.size - 1], count) }
}

// If a sharing only gives a lot to needs that name it, it takes no more of that than they ask.
proof fn takes_what_is_asked(sharing: [List<Int>], needs: [Need], lot: Lot, at: Int) {
  require sharing.size == needs.size and at >= 0
  require every i, row in sharing {
    at < row.size and row[at] <= if has_hold_on(needs[i], lot) { needs[i].amount.units } else { 0 }
  }

  claim column(sharing, at) <= asked_of(lot, needs)

  if needs.size > 0 {
    takes_what_is_asked(sharing[..needs.size - 1], needs[..needs.size - 1], lot, at)
  }
}

proof fn is_within_need(row: [Int], material: MaterialId, need: Need, lots: [Lot], at: Int) {
  require is_share(row, material, need, lots) and 0 <= at < lots.size
  claim row[at] <= need.amount.units
}

// Meeting the last need keeps the ledger level with a sharing, or ahead, on the first `count` lots.
proof fn keeps_up(
  sharing: [List<Int>],
  material: MaterialId,
  needs: [Need],
  before: [Lot],
  after: [Lot],
  unmet: Int,
  count: Int,
) {
  require needs.size > 0 and 0 <= count <= after.size
  require is_sharing(sharing, material, needs, after)
    and is_named_then_by_use(needs)
    and is_by_deadline(after)
  require honors_holds(needs, after)
  require is_drawn_down(before, after, needs[needs.size - 1], unmet)
  require every n in 0..=after.size {
    shared(sharing[..needs.size - 1], n) <= drawn(before, material, n)
  }

  claim shared(sharing, count) <= drawn(after, material, count)

  if count == 0 { return }
  (need, row, at) = (needs[needs.size - 1], sharing[needs.size - 1], count - 1)
  lot = after[at]
  keeps_up(sharing, material, needs, before, after, unmet, at)
  shared_by_columns(sharing, at)
  drawn_grows(before, after, need, unmet, material, count)
  prove is_share(row, material, need, after)
  prove shared(sharing, count) == shared(sharing[..needs.size - 1], count) + row[..count].sum()
  if need.material != material or (need.fate == :exported and lot.deadline < need.date) {
    // This need can't draw on any of these lots.
    prove every i in 0..count { row[i] == 0 }
  } else if lot.arrival.material != material {
    // No need can draw on the last of them.
    prove every i in 0..sharing.size { sharing[i][at] == 0 }
    prove column(sharing, at) == 0
  } else if lot.remaining == 0 {
    // The ledger has had all of the last.
    prove column(sharing, at) <= lot.arrival.quantity.units
  } else if need.named_lot is not none or need.used_on < lot.arrival.date {
    // So far, only needs that name the last can draw on it, and the ledger has met those in full.
    // This is where the order of the needs counts.
    prove every i, own in sharing {
      own[at] <= if has_hold_on(needs[i], lot) { needs[i].amount.units } else { 0 }
    } by {
      is_within_need(own, material, needs[i], after, at)
    }

    takes_what_is_asked(sharing, needs, lot, at)
  } else {
    // The ledger has met the whole need from these lots.
    prove lot.is_eligible(need)
    rest_is_untouched(before, after, count)
    prove row[..count].sum() <= row.sum()
  }
}

proof fn keeps_up_with(
  sharing: List<List<Int>>,
  material: MaterialId,
  needs: [Need],
  before: [Lot],
  after: [Lot],
  unmet: Int,
) {
  require needs.size > 0 and is_named_then_by_use(needs) and is_by_deadline(after)
  require honors_holds(needs, after)
  require is_drawn_down(before, after, needs[needs.size - 1], unmet)
  require is_never_behind(needs[..needs.size - 1], before)
  require is_sharing(sharing, material, needs, after)
  claim every count in 0..=after.size { shared(sharing, count) <= drawn(after, material, count) }

  last = needs.size - 1
  earlier = sharing[..last]

  prove is_sharing(earlier, material, needs[..last], before)
  prove every count in 0..=after.size {
    shared(sharing, count) <= drawn(after, material, count)
  } by {
    keeps_up(sharing, material, needs, before, after, unmet, count)
  }
}

// This is one turn of the replay, in which the last of these needs is met.
pub proof fn stays_ahead(needs: [Need], before: [Lot], after: [Lot], unmet: Int) {
  require needs.size > 0 and is_named_then_by_use(needs) and is_by_deadline(after)

  spec need = needs[needs.size - 1]

  require is_drawn_down(before, after, need, unmet) and honors_holds(needs, after)
  require is_never_behind(needs[..needs.size - 1], before)

  claim every material: MaterialId {
    drawn(after, material, after.size) - drawn(before, material, after.size)
      == if need.material == material { need.amount.units - unmet } else { 0 }
  }

  claim is_never_behind(needs, after)

  prove every material: MaterialId {
    every sharing: List<List<Int>> {
      if is_sharing(sharing, material, needs, after) {
        every count in 0..=after.size { shared(sharing, count) <= drawn(after, material, count) }
      }
    }
  } by {
    keeps_up_with(sharing, material, needs, before, after, unmet)
  }
}
