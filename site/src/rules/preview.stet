// What an entry would do, worked out before it's saved.
import time
import ./book { Book }
import ./drafting { waiting }
import ./entries { Arrival, Outflow }
import ./ledger { Ledger, Match, Shortfall, matches_of, replay, unmatched_for }
import ./returns { Row }
import ./units { Amount, LotId, MaterialId, OutflowId }

// Another entry whose draws would change. It's left short if more of any material is unmatched.
pub data Redrawn { key id: OutflowId, is_left_short: Bool }

pub data Preview {
  matches: List<Match>,
  shortfalls: List<Shortfall>,
  // Those that are left short come first. Otherwise they run by date, and then as they were logged.
  redrawn: List<Redrawn>,
  // The lots that would then have corrections waiting.
  waiting: Map<LotId, Row> = Map(),
}

// `ledger` is the book's own. The answer is none if the book would refuse the outflow.
pub fn preview(
  take book: Book,
  ledger: Ledger,
  id: OutflowId?,
  take outflow: Outflow,
  today: time.Date,
) -> Preview? {
  saved_id = book.save_outflow(id, outflow, today) catch _ { return none }
  after = replay(book)
  Preview {
    matches: after.matches().get(saved_id) else [],
    shortfalls: after.shortfalls_of(saved_id),
    redrawn: redrawn_by(book, saved_id, ledger, after),
    waiting: waiting(book, after.lots),
  }
}

// The lots that would have corrections waiting. The answer is none if the book would refuse the
// arrival.
pub fn waiting_with(
  take book: Book,
  id: LotId?,
  take arrival: Arrival,
  today: time.Date,
) -> Map<LotId, Row>? {
  book.save_arrival(id, arrival, today) catch _ { return none }
  waiting(book, replay(book).lots)
}

spec fn is_worse_off(id: OutflowId, before: Ledger, after: Ledger) -> Bool {
  any material: MaterialId {
    unmatched_for(after.shortfalls, id, material) > unmatched_for(before.shortfalls, id, material)
  }
}

spec fn is_listed_before(book: Book, a: Redrawn, b: Redrawn) -> Bool {
  if a.is_left_short != b.is_left_short { return a.is_left_short }
  first = book.outflows.get(a.id) else return false
  second = book.outflows.get(b.id) else return false
  first.date < second.date or (first.date == second.date and Int(a.id) < Int(b.id))
}

fn redrawn_by(book: Book, saved_id: OutflowId, before: Ledger, after: Ledger) -> List<Redrawn> {
  // It has just the other entries whose draws differ, and marks just those that lose by it.
  claim every id: OutflowId {
    result.any(it => it.id == id)
      == (book.outflows.has(id)
        and id != saved_id
        and matches_of(before.lots, id) != matches_of(after.lots, id))
  }

  claim every it in result { it.is_left_short == is_worse_off(it.id, before, after) }
  claim every later in 0..result.size {
    every earlier in 0..later { is_listed_before(book, result[earlier], result[later]) }
  }

  (old_matches, new_matches) = (before.matches(), after.matches())
  short = left_short(before, after)
  book.outflows.keys()
    .filter(other => other != saved_id and old_matches.get(other) != new_matches.get(other))
    .map(other => Redrawn { id: other, is_left_short: short.has(other) })
    .sorted_by(it => (not it.is_left_short, book.outflows[it.id].date.day_number(), Int(it.id)))
}

fn left_short(before: Ledger, after: Ledger) -> Set<OutflowId> {
  claim every id: OutflowId { result.has(id) == is_worse_off(id, before, after) }

  (was_short, is_short) = (by_entry(before.shortfalls), by_entry(after.shortfalls))
  var worse = Set<OutflowId>()
  for key, amount in is_short {
    invariant every id in worse { is_worse_off(id, before, after) }
    invariant every done, _ in is_short {
      if not _rest.has(done) and is_short[done] > (was_short.get(done) else 0) { worse.has(done.0) }
    }

    prove amount.units == unmatched_for(after.shortfalls, key.0, key.1)
    prove (was_short.get(key) else 0).units == unmatched_for(before.shortfalls, key.0, key.1)
    if amount > (was_short.get(key) else 0) { worse.add(key.0) }
  }

  prove every id: OutflowId {
    every material: MaterialId {
      if unmatched_for(after.shortfalls, id, material)
          > unmatched_for(before.shortfalls, id, material) {
        is_short.has((id, material)) and worse.has(id)
      }
    }
  }

  worse
}

fn by_entry(shortfalls: [Shortfall]) -> Map<(OutflowId, MaterialId), Amount> {
  claim every id: OutflowId {
    every material: MaterialId {
      (result.get((id, material)) else 0).units == unmatched_for(shortfalls, id, material)
    }
  }

  var found = Map<(OutflowId, MaterialId), Amount>()
  for it in shortfalls {
    found.get_or_insert((it.need.outflow, it.need.material), 0) += it.amount
  }

  found
}
