// The second step toward rule 9: if a material's lots and needs are all in one ratio to those of
// another replay, so are its draws.
import ../lots { Lot, Need }
import ../ratio { Ratio }
import ../units { MaterialId }
import ./rule_09_same_order { are_needs_alike, needs_for, place_of, turn_of }
import ./turn_order {
  Share, due, has_had_turns, offered, offers_the_same, share, shares_of, stock_after,
}

// Whether it's the same lot, from which the same entries drew as much material as before.
pub spec fn is_drawn_alike(was: Lot, now: Lot, ratio: Ratio) -> Bool {
  now.id == was.id
    and ratio.relates(was.remaining.units, now.remaining.units)
    and now.draws.size == was.draws.size
    and every at, draw in now.draws {
      draw.need.outflow == was.draws[at].need.outflow
        and ratio.relates(was.draws[at].amount.units, draw.amount.units)
    }
}

pub spec fn are_queues_alike(was: [Lot], now: [Lot], material: MaterialId, ratio: Ratio) -> Bool {
  now.size == was.size and every at, lot in was {
    place_of(now[at]) == place_of(lot)
      and now[at].arrival.material == lot.arrival.material
      and if lot.arrival.material == material {
        ratio.relates(lot.arrival.quantity.units, now[at].arrival.quantity.units)
      }
  }
}

spec fn are_stocks_alike(
  queue: [Lot],
  was: [Int],
  now: [Int],
  material: MaterialId,
  ratio: Ratio,
) -> Bool {
  was.size == queue.size and now.size == queue.size and every at, lot in queue {
    if lot.arrival.material == material { ratio.relates(was[at], now[at]) }
  }
}

spec fn are_shares_alike(was: [Share], now: [Share], ratio: Ratio) -> Bool {
  now.size == was.size and every at, it in was {
    now[at].need.outflow == it.need.outflow and ratio.relates(it.units, now[at].units)
  }
}

proof fn offers_as_much(
  old_queue: [Lot],
  new_queue: [Lot],
  old_stock: [Int],
  new_stock: [Int],
  was: Need,
  now: Need,
  ratio: Ratio,
  count: Int,
) {
  require are_queues_alike(old_queue, new_queue, was.material, ratio)
    and are_stocks_alike(old_queue, old_stock, new_stock, was.material, ratio)
  require turn_of(was) == turn_of(now) and 0 <= count <= old_queue.size
  claim ratio.relates(
    offered(old_queue, old_stock, was, count),
    offered(new_queue, new_stock, now, count),
  )

  if count > 0 {
    offers_as_much(old_queue, new_queue, old_stock, new_stock, was, now, ratio, count - 1)
  }
}

proof fn lesser_is_alike(
  ratio: Ratio,
  old_want: Int,
  new_want: Int,
  old_stock: Int,
  new_stock: Int,
) {
  require ratio.relates(old_want, new_want) and ratio.relates(old_stock, new_stock)
  claim ratio.relates(max(min(old_want, old_stock), 0), max(min(new_want, new_stock), 0))
}

proof fn shares_as_much(
  old_queue: [Lot],
  new_queue: [Lot],
  old_stock: [Int],
  new_stock: [Int],
  was: Need,
  now: Need,
  ratio: Ratio,
  at: Int,
) {
  require are_queues_alike(old_queue, new_queue, was.material, ratio)
    and are_stocks_alike(old_queue, old_stock, new_stock, was.material, ratio)
  require turn_of(was) == turn_of(now)
    and ratio.relates(was.amount.units, now.amount.units)
    and 0 <= at < old_queue.size
  claim ratio.relates(share(old_queue, old_stock, was, at), share(new_queue, new_stock, now, at))

  if old_queue[at].arrival.material != was.material { return }
  offers_as_much(old_queue, new_queue, old_stock, new_stock, was, now, ratio, at)
  lesser_is_alike(
    ratio,
    was.amount.units - offered(old_queue, old_stock, was, at),
    now.amount.units - offered(new_queue, new_stock, now, at),
    old_stock[at],
    new_stock[at],
  )
}

proof fn keeps_as_much(
  old_queue: [Lot],
  new_queue: [Lot],
  was: [Need],
  now: [Need],
  material: MaterialId,
  ratio: Ratio,
) {
  require are_queues_alike(old_queue, new_queue, material, ratio)
    and are_needs_alike(was, now, ratio)
  require every need in was { need.material == material }
  claim are_stocks_alike(
    old_queue,
    stock_after(old_queue, was),
    stock_after(new_queue, now),
    material,
    ratio,
  )

  if was.size == 0 { return }
  last = was.size - 1
  keeps_as_much(old_queue, new_queue, was[..last], now[..last], material, ratio)
  (old_stock, new_stock) =
    (stock_after(old_queue, was[..last]), stock_after(new_queue, now[..last]))
  prove every at, lot in old_queue {
    if lot.arrival.material == material {
      ratio.relates(stock_after(old_queue, was)[at], stock_after(new_queue, now)[at])
    }
  } by {
    shares_as_much(old_queue, new_queue, old_stock, new_stock, was[last], now[last], ratio, at)
    (old_share, new_share) =
      (share(old_queue, old_stock, was[last], at), share(new_queue, new_stock, now[last], at))
    prove stock_after(old_queue, was)[at] == old_stock[at] - old_share
    prove stock_after(new_queue, now)[at] == new_stock[at] - new_share
  }
}

proof fn is_due_as_much(
  old_queue: [Lot],
  new_queue: [Lot],
  was: [Need],
  now: [Need],
  material: MaterialId,
  ratio: Ratio,
  at: Int,
) {
  require are_queues_alike(old_queue, new_queue, material, ratio)
    and are_needs_alike(was, now, ratio)
  require 0 <= at < old_queue.size and every need in was { need.material == material }
  claim are_shares_alike(due(old_queue, was, at), due(new_queue, now, at), ratio)

  if was.size == 0 { return }
  last = was.size - 1
  is_due_as_much(old_queue, new_queue, was[..last], now[..last], material, ratio, at)
  keeps_as_much(old_queue, new_queue, was[..last], now[..last], material, ratio)
  (old_stock, new_stock) =
    (stock_after(old_queue, was[..last]), stock_after(new_queue, now[..last]))
  shares_as_much(old_queue, new_queue, old_stock, new_stock, was[last], now[last], ratio, at)
  prove (share(old_queue, old_stock, was[last], at) > 0)
    == (share(new_queue, new_stock, now[last], at) > 0)
}

// What a lot gives depends on no need for another material.
proof fn only_its_material_counts(queue: [Lot], needs: [Need], material: MaterialId) {
  claim every at, lot in queue {
    if lot.arrival.material == material {
      due(queue, needs, at) == due(queue, needs_for(needs, material), at)
        and stock_after(queue, needs)[at] == stock_after(queue, needs_for(needs, material))[at]
    }
  }

  need = needs.last() else return
  earlier = needs[..needs.size - 1]
  only_its_material_counts(queue, earlier, material)
  if need.material == material {
    prove needs_for(needs, material) == needs_for(earlier, material) + [need]
    (all, own) = (stock_after(queue, earlier), stock_after(queue, needs_for(earlier, material)))
    prove every at in 0..queue.size {
      share(queue, all, need, at) == share(queue, own, need, at)
    } by {
      offers_the_same(queue, all, own, need, at)
    }
  } else {
    prove needs_for(needs, material) == needs_for(earlier, material)
  }
}

pub proof fn draws_keep_the_ratio(
  old_queue: [Lot],
  new_queue: [Lot],
  old_needs: [Need],
  new_needs: [Need],
  old_lots: [Lot],
  new_lots: [Lot],
  ratio: Ratio,
  at: Int,
) {
  require has_had_turns(old_queue, old_needs, old_lots)
    and has_had_turns(new_queue, new_needs, new_lots)
  require 0 <= at < old_lots.size

  spec material = old_lots[at].arrival.material

  require are_queues_alike(old_queue, new_queue, material, ratio)
  require are_needs_alike(needs_for(old_needs, material), needs_for(new_needs, material), ratio)

  claim is_drawn_alike(old_lots[at], new_lots[at], ratio)

  only_its_material_counts(old_queue, old_needs, material)
  only_its_material_counts(new_queue, new_needs, material)
  (was, now) = (needs_for(old_needs, material), needs_for(new_needs, material))
  keeps_as_much(old_queue, new_queue, was, now, material, ratio)
  is_due_as_much(old_queue, new_queue, was, now, material, ratio, at)
  prove are_shares_alike(shares_of(old_lots[at].draws), shares_of(new_lots[at].draws), ratio)
}
