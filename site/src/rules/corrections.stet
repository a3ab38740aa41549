// Compares what the returns have said of a lot with what its statement says now.
import ./book { Book }
import ./journal { Entry, EntryId, entry_in }
import ./returns { Correction, DutyCorrection, Row }
import ./statement { Line }
import ./units { Amount, LotId }

// What an entry is said to have added to a lot. It's below zero for a draw.
data Posting { entry: Entry, amount: Amount }

fn posting_of(line: Line) -> Posting {
  entry = Entry { id: line.entry, kind: line.kind, date: line.date, reference: line.reference }
  Posting { entry, amount: line.amount }
}

fn postings_in(row: Row) -> List<Posting> {
  row.corrections.map(it => Posting { entry: it.entry, amount: it.effect() })
    + row.lines.map(posting_of)
}

// Each entry has the name that it was last given.
fn side_by_side(reported: [Posting], present: [Posting]) -> Map<EntryId, Correction> {
  var found = Map<EntryId, Correction>()
  for it in reported {
    so_far = found.get(it.entry.id)?.reported else 0
    found[it.entry.id] = Correction { entry: it.entry, reported: so_far + it.amount, present: 0 }
  }

  for it in present {
    found.get_or_insert(it.entry.id, Correction {
      entry: it.entry,
      reported: 0,
      present: 0,
    }).present += it.amount
  }

  found
}

// `past` has a lot's filed rows, and `lines` its statement up to the last filed day. An entry that
// has been removed is named as it was last filed.
pub fn corrections(book: Book, past: [Row], lines: [Line]) -> List<Correction> {
  side_by_side(past.flat_map(postings_in), lines.map(posting_of))
    .values()
    .filter(it => it.reported != it.present)
    .map(it => Correction { ..it, entry: entry_in(book, it.entry.id) else it.entry })
    .sorted_by(it => (it.entry.kind != :arrival, it.entry.date.day_number(), it.entry.id.number()))
}

fn amounts_in(row: Row) -> (Map<EntryId, (Amount, Amount)>, DutyCorrection?) {
  (Map.of(row.corrections, it => (it.entry.id, (it.reported, it.present))), row.duty_correction)
}

// Names and dates don't count, and nor does the order that follows from them.
pub fn are_same_corrections(a: Map<LotId, Row>, b: Map<LotId, Row>) -> Bool {
  a.size == b.size and a.all((id, row) => b.get(id) is some(other) and amounts_in(row) == amounts_in(other))
}
