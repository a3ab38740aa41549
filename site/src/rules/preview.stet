// What an outflow would do, worked out before it's saved.
import time
import ./book { Book }
import ./entries { Outflow }
import ./ledger { Ledger, Match, Shortfall, replay }
import ./units { OutflowId }

// Another entry whose draws would change. It's left short if more of any material is unmatched.
pub data Redrawn { key id: OutflowId, is_left_short: Bool }

pub data Preview {
  matches: List<Match>,
  shortfalls: List<Shortfall>,
  // Those that are left short come first. Otherwise they run by date, and then as they were logged.
  redrawn: List<Redrawn>,
}

// `ledger` is the book's own. The answer is none if the book would refuse the outflow.
pub fn preview(
  take book: Book,
  ledger: Ledger,
  id: OutflowId?,
  take outflow: Outflow,
  today: time.Date,
) -> Preview? {
  saved_id = book.save_outflow(id, outflow, today) catch _ { return none }
  after = replay(book)
  (old_matches, new_matches) = (ledger.matches(), after.matches())
  short = left_short(ledger, after)
  redrawn = book.outflows.keys()
    .filter(other => other != saved_id and old_matches.get(other) != new_matches.get(other))
    .map(other => Redrawn { id: other, is_left_short: short.has(other) })
    .sorted_by(it => (not it.is_left_short, book.outflows[it.id].date.day_number(), Int(it.id)))

  Preview {
    matches: new_matches.get(saved_id) else [],
    shortfalls: after.shortfalls_of(saved_id),
    redrawn,
  }
}

fn left_short(before: Ledger, after: Ledger) -> Set<OutflowId> {
  was_short = Map.of(before.shortfalls, it => ((it.need.outflow, it.need.material), it.amount))
  worse = after.shortfalls.filter(it => {
    it.amount > (was_short.get((it.need.outflow, it.need.material)) else 0)
  })

  Set.of(worse.map(it => it.need.outflow))
}
