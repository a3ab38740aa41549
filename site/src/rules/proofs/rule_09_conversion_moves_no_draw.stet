// Rule 9: converting a material moves no draw.
//
// Both replays have the same lots and needs in the same order, with each material's amounts in one
// ratio. A need's share of a lot is made of sums, differences and the lesser of two amounts, all of
// which keep that ratio. rule_09_same_order.stet and rule_09_same_shares.stet prove those two
// steps.
import ../book { Book }
import ../ledger { drawn_by, replay, unmatched_for, untouched_lots }
import ../lots { Draw, Lot }
import ../needs { needs_in_order }
import ../ratio { Ratio }
import ../units { MaterialId, OutflowId }
import ./rule_09_same_order { calls_for_as_much, needs_keep_the_ratio, same_queue }
import ./rule_09_same_shares { draws_keep_the_ratio, is_drawn_alike }

// Book.convert_material claims what this requires.
pub proof fn converting_moves_no_draw(before: Book, after: Book, id: MaterialId, ratio: Ratio) {
  require before.converts_to(after, id, ratio)

  // These are calls that the replays make, so this only says that both of those finish.
  require needs_in_order(before) returns _ and needs_in_order(after) returns _
  require untouched_lots(before) returns _ and untouched_lots(after) returns _
  require replay(before) returns _ and replay(after) returns _
  claim replay(after).lots.size == replay(before).lots.size
  claim every at, lot in replay(before).lots {
    is_drawn_alike(lot, replay(after).lots[at], ratio.only_if(lot.arrival.material == id))
  }

  claim every entry: OutflowId {
    every material: MaterialId {
      ratio.only_if(material == id).relates(
        unmatched_for(replay(before).shortfalls, entry, material),
        unmatched_for(replay(after).shortfalls, entry, material),
      )
    }
  }

  (old_lots, new_lots) = (replay(before).lots, replay(after).lots)
  (old_needs, new_needs) = (needs_in_order(before), needs_in_order(after))
  (old_queue, new_queue) = (untouched_lots(before), untouched_lots(after))
  same_queue(before, after, old_queue, new_queue, id, ratio)
  prove every at, lot in old_lots {
    is_drawn_alike(lot, new_lots[at], ratio.only_if(lot.arrival.material == id))
  } by {
    material = lot.arrival.material
    own = ratio.only_if(material == id)
    needs_keep_the_ratio(before, after, old_needs, new_needs, id, ratio, material)
    draws_keep_the_ratio(old_queue, new_queue, old_needs, new_needs, old_lots, new_lots, own, at)
  }

  prove every entry: OutflowId {
    every material: MaterialId {
      ratio.only_if(material == id).relates(
        unmatched_for(replay(before).shortfalls, entry, material),
        unmatched_for(replay(after).shortfalls, entry, material),
      )
    }
  } by {
    // What's unmatched is what an entry calls for, less what it drew.
    calls_for_as_much(before, after, id, ratio, entry, material)
    draws_as_much(old_lots, new_lots, entry, material, ratio.only_if(material == id))
  }
}

proof fn draws_as_much(
  was: [Lot],
  now: [Lot],
  entry: OutflowId,
  material: MaterialId,
  ratio: Ratio,
) {
  require was.size == now.size and every at, lot in was {
    now[at].arrival.material == lot.arrival.material
      and if lot.arrival.material == material { is_drawn_alike(lot, now[at], ratio) }
  }

  claim ratio.relates(drawn_by(was, entry, material), drawn_by(now, entry, material))

  if was.size == 0 { return }
  last = was.size - 1
  draws_as_much(was[..last], now[..last], entry, material, ratio)
  if was[last].arrival.material == material {
    takes_as_much(was[last].draws, now[last].draws, entry, material, ratio)
  }
}

spec fn taken(draws: [Draw], entry: OutflowId, material: MaterialId) -> Int {
  draws.sum(draw => if draw.need.outflow == entry and draw.need.material == material {
    draw.amount.units
  } else {
    0
  })
}

proof fn takes_as_much(
  was: [Draw],
  now: [Draw],
  entry: OutflowId,
  material: MaterialId,
  ratio: Ratio,
) {
  require was.size == now.size and every at, draw in now {
    draw.need.outflow == was[at].need.outflow
      and draw.need.material == was[at].need.material
      and ratio.relates(was[at].amount.units, draw.amount.units)
  }

  claim ratio.relates(taken(was, entry, material), taken(now, entry, material))

  if was.size > 0 {
    takes_as_much(was[..was.size - 1], now[..was.size - 1], entry, material, ratio)
  }
}
