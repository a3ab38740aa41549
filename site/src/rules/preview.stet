// What an outflow would do, worked out before it's saved.
import time
import ./book { Book }
import ./entries { Outflow }
import ./ledger { Ledger, Match, Shortfall, replay }
import ./units { OutflowId }

pub data Preview {
  matches: List<Match>,
  shortfalls: List<Shortfall>,
  // A backdated entry can take material that later ones had drawn. These are left short by it.
  displaced: Set<OutflowId>,
}

// `ledger` is the book's own. The answer is none if the book would refuse the outflow.
pub fn preview(
  take book: Book,
  ledger: Ledger,
  id: OutflowId?,
  take outflow: Outflow,
  today: time.Date,
) -> Preview? {
  saved_id = book.save_outflow(id, outflow, today) catch _ { return none }
  after = replay(book)
  was_short = Map.of(ledger.shortfalls, it => ((it.need.outflow, it.need.material), it.amount))
  worse = after.shortfalls.filter(it => {
    it.need.outflow != saved_id
      and it.amount > (was_short.get((it.need.outflow, it.need.material)) else 0)
  })

  Preview {
    matches: after.matches().get(saved_id) else [],
    shortfalls: after.shortfalls_of(saved_id),
    displaced: Set.of(worse.map(it => it.need.outflow)),
  }
}
