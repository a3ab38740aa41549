// The first step toward rule 9: a converted book has the same lots and needs as before, in the same
// order.
import time
import ../book { Book }
import ../lots { Lot, Need }
import ../needs { are_needs_of, called_for, goes_before, is_as_logged, needed_by }
import ../ratio { Ratio }
import ../recipes { Product, recipe_converts }
import ../units { MaterialId, OutflowId }
import ./turn_order { is_queued }

pub spec data Place { deadline: time.Date, arrived_on: time.Date, id: Int }

pub spec fn place_of(lot: Lot) -> Place {
  Place { deadline: lot.deadline, arrived_on: lot.arrival.date, id: Int(lot.id) }
}

spec fn is_earlier(a: Place, b: Place) -> Bool {
  if a.deadline != b.deadline { return a.deadline < b.deadline }
  if a.arrived_on != b.arrived_on { return a.arrived_on < b.arrived_on }
  a.id < b.id
}

spec fn is_queue_of(book: Book, queue: [Lot]) -> Bool {
  is_queued(queue)
    and (every id, _ in book.arrivals {
      any lot in queue { lot.id == id }
    })
    and every lot in queue {
      book.arrivals.get(lot.id) == lot.arrival and lot.deadline == book.deadline(lot.arrival)
    }
}

pub proof fn same_queue(
  before: Book,
  after: Book,
  was: [Lot],
  now: [Lot],
  id: MaterialId,
  ratio: Ratio,
) {
  require before.converts_to(after, id, ratio)
    and is_queue_of(before, was)
    and is_queue_of(after, now)
  claim now.size == was.size and every at, lot in was {
    place_of(now[at]) == place_of(lot) and lot.arrival.converts_to(now[at].arrival, id, ratio)
  }

  (a, b) = (was.map(place_of), now.map(place_of))
  prove every lot in was {
    any other in now { place_of(other) == place_of(lot) }
  }

  prove every lot in now {
    any other in was { place_of(other) == place_of(lot) }
  }

  same_members_sorted(a, b, (x, y) => is_earlier(x, y))
}

proof fn same_version(
  was: Product,
  now: Product,
  id: MaterialId,
  ratio: Ratio,
  made_on: time.Date,
) {
  require was.converts_to(now, id, ratio)
  claim recipe_converts(was.recipe_for(made_on), now.recipe_for(made_on), id, ratio)

  prove was.version_for(made_on) == now.version_for(made_on)
}

pub proof fn calls_for_as_much(
  before: Book,
  after: Book,
  id: MaterialId,
  ratio: Ratio,
  entry: OutflowId,
  material: MaterialId,
) {
  require before.converts_to(after, id, ratio)
  claim ratio.only_if(material == id)
    .relates(called_for(before, entry, material), called_for(after, entry, material))

  outflow = before.outflows.get(entry) else return
  prove outflow.converts_to(after.outflows[entry], id, ratio)
  :goods(goods) = outflow.contents else return
  (was, now, made_on) =
    (before.products[goods.product], after.products[goods.product], goods.made_on else outflow.date)
  same_version(was, now, id, ratio, made_on)
  per_piece = was.recipe_for(made_on).get(material) else return
  multiples_are_alike(
    ratio.only_if(material == id),
    per_piece.units,
    now.recipe_for(made_on)[material].units,
    goods.count,
  )
}

proof fn multiples_are_alike(ratio: Ratio, was: Int, now: Int, count: Int) {
  require ratio.relates(was, now)
  claim ratio.relates(was * count, now * count)
}

// A need apart from its amount.
pub spec fn turn_of(need: Need) -> Need { Need { ..need, amount: 1 } }

pub spec fn needs_for(needs: [Need], material: MaterialId) -> [Need] {
  needs.filter(need => need.material == material)
}

pub spec fn are_needs_alike(was: [Need], now: [Need], ratio: Ratio) -> Bool {
  now.size == was.size and every at, need in was {
    turn_of(now[at]) == turn_of(need) and ratio.relates(need.amount.units, now[at].amount.units)
  }
}

proof fn has_need_for(book: Book, needs: [Need], entry: OutflowId, material: MaterialId) {
  require are_needs_of(book, needs) and called_for(book, entry, material) > 0
  claim any need in needs_for(needs, material) {
    need.outflow == entry and is_as_logged(book, need)
  }

  prove needed_by(needs, entry, material) > 0
}

proof fn is_in_order(book: Book, needs: [Need], material: MaterialId) {
  require are_needs_of(book, needs)
  claim every need in needs_for(needs, material) {
    need.material == material and is_as_logged(book, need)
  }

  claim needs_for(needs, material).map(turn_of).strictly_sorted((x, y) => goes_before(x, y))
}

proof fn same_turn(before: Book, after: Book, id: MaterialId, ratio: Ratio, was: Need, now: Need) {
  require before.converts_to(after, id, ratio)
    and is_as_logged(before, was)
    and is_as_logged(after, now)
  require was.outflow == now.outflow and was.material == now.material
  claim turn_of(was) == turn_of(now)
}

pub proof fn needs_keep_the_ratio(
  before: Book,
  after: Book,
  old_needs: [Need],
  new_needs: [Need],
  id: MaterialId,
  ratio: Ratio,
  material: MaterialId,
) {
  require before.converts_to(after, id, ratio)
    and are_needs_of(before, old_needs)
    and are_needs_of(after, new_needs)
  claim are_needs_alike(
    needs_for(old_needs, material),
    needs_for(new_needs, material),
    ratio.only_if(material == id),
  )

  (was, now) = (needs_for(old_needs, material), needs_for(new_needs, material))
  is_in_order(before, old_needs, material)
  is_in_order(after, new_needs, material)

  // An entry that calls for some of the material in one book does so in the other.
  prove every need in was {
    any other in now { turn_of(other) == turn_of(need) }
  } by {
    calls_for_as_much(before, after, id, ratio, need.outflow, material)
    has_need_for(after, new_needs, need.outflow, material)
    prove every other in now {
      if other.outflow == need.outflow { turn_of(other) == turn_of(need) }
    } by {
      same_turn(before, after, id, ratio, need, other)
    }
  }

  prove every need in now {
    any other in was { turn_of(other) == turn_of(need) }
  } by {
    calls_for_as_much(before, after, id, ratio, need.outflow, material)
    has_need_for(before, old_needs, need.outflow, material)
    prove every other in was {
      if other.outflow == need.outflow { turn_of(other) == turn_of(need) }
    } by {
      same_turn(before, after, id, ratio, other, need)
    }
  }

  same_members_sorted(was.map(turn_of), now.map(turn_of), (x, y) => goes_before(x, y))
  prove every at, need in was {
    turn_of(now[at]) == turn_of(need)
      and ratio.only_if(material == id).relates(need.amount.units, now[at].amount.units)
  } by {
    calls_for_as_much(before, after, id, ratio, need.outflow, material)
  }
}
