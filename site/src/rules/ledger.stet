// Replays the book in the order in which material was used, to find the lots that outflows drew on.
import ./book { Book }
import ./entries { Outflow }
import ./lots { Lot, Need, draw_down }
import ./sharing {
  drawn, is_by_deadline, is_by_use, is_free_to_choose, is_never_behind, is_sharing, needed, shared,
  stays_ahead,
}
import ./units { Amount, LotId, MaterialId, OutflowId }

// The part of a need that no eligible lot could meet.
pub data Shortfall { need: Need, amount: Amount }

// The lots are in the order in which they're drawn on, which is by their deadlines.
pub data Ledger { lots: List<Lot>, shortfalls: List<Shortfall> }

// Whether a need says just what its entry in the log does. Goods need what their recipe called for
// on the day that they were made.
spec fn is_as_logged(book: Book, need: Need) -> Bool {
  outflow = book.outflows.get(need.outflow) else return false
  need.fate == outflow.fate and need.date == outflow.date and match outflow.contents {
    :goods(goods) => need.used_on == (goods.made_on else outflow.date)
      and book.products[goods.product].recipe_for(need.used_on).get(need.material)
        is some(per_piece)
      and need.amount == per_piece * goods.count
      and need.named_lot is none
    :loose(loose) => need.used_on == outflow.date
      and need.material == loose.material
      and need.amount == loose.quantity
      and need.named_lot == loose.lot
  }
}

spec fn is_as_imported(book: Book, lot: Lot) -> Bool {
  book.arrivals.get(lot.id) == lot.arrival and lot.deadline == book.deadline(lot.arrival)
}

pub fn needs_of(book: Book, id: OutflowId) -> List<Need> {
  require book.outflows.has(id)
  claim every need in result { is_as_logged(book, need) }

  Outflow { date, fate, contents, .. } = book.outflows[id]
  match contents {
    :goods(goods) => {
      used_on = goods.made_on else date
      recipe = book.products[goods.product].recipe_for(used_on)
      recipe.map((material, per_piece) => {
        amount = per_piece * goods.count
        Need { outflow: id, fate, date, used_on, material, amount }
      })
    }
    :loose(loose) => {
      (material, amount, named_lot) = (loose.material, loose.quantity, loose.lot)
      [Need { outflow: id, fate, date, used_on: date, material, amount, named_lot }]
    }
  }
}

// Material that was used later has more lots to choose from, so it waits its turn even if it left
// first. Ties go to the outflow that left first, and then to the one that was logged first.
fn needs_in_order(book: Book) -> List<Need> {
  claim every need in result { is_as_logged(book, need) }
  claim is_by_use(result)

  needs = book.outflows.keys().flat_map(id => needs_of(book, id))
  needs.sorted_by(need => (need.used_on.day_number(), need.date.day_number(), Int(need.outflow)))
}

fn untouched_lots(book: Book) -> List<Lot> {
  claim is_by_deadline(result)
  claim result.size == book.arrivals.size
  claim every id, _ in book.arrivals {
    any lot in result { lot.id == id }
  }

  claim every lot in result { is_as_imported(book, lot) and lot.draws.is_empty() }

  var lots = book.arrivals.map((id, arrival) => Lot(id, arrival, book.deadline(arrival)))
  lots.sort_by(lot => (lot.deadline.day_number(), lot.arrival.date.day_number(), Int(lot.id)))
  lots
}

spec fn unmatched(shortfalls: [Shortfall], material: MaterialId) -> Int {
  shortfalls.sum(short => if short.need.material == material { short.amount.units } else { 0 })
}

pub fn replay(book: Book) -> Ledger {
  // Every arrival is one lot, and every draw is for an entry in the log. So the claims on Lot are
  // about the dates and the quantities that the clerk entered.
  claim result.lots.size == book.arrivals.size
  claim every id, _ in book.arrivals {
    any lot in result.lots { lot.id == id }
  }

  claim every lot in result.lots {
    is_as_imported(book, lot) and every draw in lot.draws { is_as_logged(book, draw.need) }
  }

  claim is_by_deadline(result.lots)

  // What's needed of each material is either drawn or unmatched, and no sharing draws more.
  claim every material: MaterialId {
    drawn(result.lots, material, result.lots.size) + unmatched(result.shortfalls, material)
      == needed(needs_in_order(book), material)
  }

  claim if needs_in_order(book).all(is_free_to_choose) {
    is_never_behind(needs_in_order(book), result.lots)
  }

  var lots = untouched_lots(book), shortfalls = List<Shortfall>()
  needs = needs_in_order(book)
  for at, need in needs {
    invariant is_by_deadline(lots)
    invariant every material: MaterialId {
      drawn(lots, material, lots.size) + unmatched(shortfalls, material)
        == needed(needs[..at], material)
    }

    invariant if needs[..at].all(is_free_to_choose) { is_never_behind(needs[..at], lots) }

    spec before = lots
    amount = draw_down(edit lots, need)
    proof stays_ahead(needs[..at + 1], before, lots, amount.units)
    if amount > 0 { shortfalls.push(Shortfall { need, amount }) }
  }

  Ledger { lots, shortfalls }
}

// This is the brief's first rule, in terms of the log alone.
pub proof fn exports_only_draw_on_lots_in_time(book: Book) {
  claim every lot in replay(book).lots {
    every draw in lot.draws {
      book.arrivals.get(lot.id) is some(arrival)
        and book.outflows.get(draw.need.outflow) is some(outflow)
        and if outflow.fate == :exported { arrival.date <= outflow.date <= book.deadline(arrival) }
    }
  }
}

// Where no entry names a lot, no other way of sharing out the eligible lots leaves less of a
// material unmatched.
pub proof fn no_sharing_leaves_less_unmatched(
  book: Book,
  material: MaterialId,
  sharing: List<List<Int>>,
) {
  require every _, outflow in book.outflows {
    if outflow.contents is :loose(loose) { loose.lot is none }
  }

  require is_sharing(sharing, material, needs_in_order(book), replay(book).lots)
  claim unmatched(replay(book).shortfalls, material)
    <= needed(needs_in_order(book), material) - shared(sharing, book.arrivals.size)

  prove needs_in_order(book).all(is_free_to_choose)
  prove shared(sharing, book.arrivals.size)
    <= drawn(replay(book).lots, material, book.arrivals.size)
}

// What one outflow took from one lot.
pub data Match { lot: LotId, amount: Amount }

pub fn Ledger.matches(self) -> Map<OutflowId, List<Match>> {
  var found = Map<OutflowId, List<Match>>()
  for lot in @lots {
    for draw in lot.draws {
      found.get_or_insert(draw.need.outflow, []).push(Match { lot: lot.id, amount: draw.amount })
    }
  }

  found
}

pub fn Ledger.shortfalls_of(self, id: OutflowId) -> List<Shortfall> {
  @shortfalls.filter(short => short.need.outflow == id)
}

pub fn Ledger.short_outflows(self) -> Set<OutflowId> {
  Set.of(@shortfalls.map(it => it.need.outflow))
}
