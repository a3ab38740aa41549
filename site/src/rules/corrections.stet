// Compares what the returns have said of a lot with what its statement says now.
import ./book { Book }
import ./journal { Entry, EntryId, entry_in }
import ./returns { Correction, DutyCorrection, Row }
import ./statement { Line }
import ./units { Amount, LotId }

// What a statement's lines say that an entry added to the lot, in an Amount's smallest units.
pub spec fn stated(lines: [Line], entry: EntryId) -> Int {
  lines.sum(line => if line.entry == entry { line.amount.units } else { 0 })
}

pub spec fn amended(listed: [Correction], entry: EntryId) -> Int {
  listed.sum(it => if it.entry.id == entry { it.present.units - it.reported.units } else { 0 })
}

// The same for all that a lot's rows have told customs, their corrections included.
pub spec fn told(rows: [Row], entry: EntryId) -> Int {
  rows.sum(row => amended(row.corrections, entry) + stated(row.lines, entry))
}

// The same for all of its entries together.
pub spec fn told_in_all(rows: [Row]) -> Int {
  rows.sum(
    row => row.corrections.sum(it => it.present.units - it.reported.units)
      + row.lines.sum(it => it.amount.units)
  )
}

// Each of a lot's rows opens where the one before it closed, so this is its last filed closing.
pub fn balance_after(rows: [Row]) -> Amount {
  claim result.units == told_in_all(rows)

  var balance: Amount = 0
  for at, row in rows {
    invariant balance.units == told_in_all(rows[..at])

    balance += row.net_change()
  }

  balance
}

// Whether the list has just the entries whose amounts differ, once each, with both of those.
pub spec fn are_corrections(listed: [Correction], past: [Row], lines: [Line]) -> Bool {
  listed.all_distinct(it => it.entry.id)
    and (every entry: EntryId {
      listed.any(it => it.entry.id == entry) == (told(past, entry) != stated(lines, entry))
    })
    and every it in listed {
      it.reported.units == told(past, it.entry.id)
        and it.present.units == stated(lines, it.entry.id)
    }
}

// What an entry is said to have added to a lot. It's below zero for a draw.
data Posting { entry: Entry, amount: Amount }

fn posting_of(line: Line) -> Posting {
  entry = Entry { id: line.entry, kind: line.kind, date: line.date, reference: line.reference }
  Posting { entry, amount: line.amount }
}

spec fn posted(postings: [Posting], entry: EntryId) -> Int {
  postings.sum(it => if it.entry.id == entry { it.amount.units } else { 0 })
}

fn postings_in(rows: [Row]) -> List<Posting> {
  claim every entry: EntryId { posted(result, entry) == told(rows, entry) }
  claim result.sum(it => it.amount.units) == told_in_all(rows)

  var found = List<Posting>()
  for row in rows {
    found += row.corrections.map(it => Posting { entry: it.entry, amount: it.effect() })
    found += row.lines.map(posting_of)
  }

  found
}

// Each entry has the name that it was last given.
fn side_by_side(reported: [Posting], present: [Posting]) -> Map<EntryId, Correction> {
  claim every id, it in result { it.entry.id == id }
  claim every id: EntryId {
    (result.get(id)?.reported else 0).units == posted(reported, id)
      and (result.get(id)?.present else 0).units == posted(present, id)
  }

  claim result.values().sum(it => it.present.units - it.reported.units)
    == present.sum(it => it.amount.units) - reported.sum(it => it.amount.units)

  var found = Map<EntryId, Correction>()
  for it in reported {
    so_far = found.get(it.entry.id)?.reported else 0
    found[it.entry.id] = Correction { entry: it.entry, reported: so_far + it.amount, present: 0 }
  }

  for it in present {
    found.get_or_insert(it.entry.id, Correction {
      entry: it.entry,
      reported: 0,
      present: 0,
    }).present += it.amount
  }

  found
}

fn differing(found: Map<EntryId, Correction>) -> List<Correction> {
  proved require every id, it in found { it.entry.id == id }
  claim result.all_distinct(it => it.entry.id)
  claim every it in result { found.get(it.entry.id) == it and it.reported != it.present }
  claim every _, it in found { it.reported == it.present or result.has(it) }
  claim every id: EntryId {
    amended(result, id)
      == (found.get(id)?.present else 0).units - (found.get(id)?.reported else 0).units
  }

  claim result.sum(it => it.present.units - it.reported.units)
    == found.values().sum(it => it.present.units - it.reported.units)

  found.values().filter(it => it.reported != it.present)
}

spec fn is_among(it: Correction, listed: [Correction]) -> Bool {
  listed.any(
    other => other.entry.id == it.entry.id
      and other.reported == it.reported
      and other.present == it.present
  )
}

// An entry has its present name, unless it has been removed. The arrival comes first, as on a
// statement.
fn as_listed(book: Book, found: [Correction]) -> List<Correction> {
  proved require found.all_distinct(it => it.entry.id)
  claim result.all_distinct(it => it.entry.id)
  claim result.all(it => is_among(it, found)) and found.all(it => is_among(it, result))
  claim every id: EntryId { amended(result, id) == amended(found, id) }
  claim result.sum(it => it.present.units - it.reported.units)
    == found.sum(it => it.present.units - it.reported.units)

  found
    .map(it => Correction { ..it, entry: entry_in(book, it.entry.id) else it.entry })
    .sorted_by(it => (it.entry.kind != :arrival, it.entry.date.day_number(), it.entry.id.number()))
}

// `past` has a lot's filed rows, and `lines` its statement up to the last filed day.
pub fn corrections(book: Book, past: [Row], lines: [Line]) -> List<Correction> {
  claim are_corrections(result, past, lines)

  // They make up the whole difference, for each entry and for the lot's balance.
  claim every entry: EntryId {
    told(past, entry) + amended(result, entry) == stated(lines, entry)
  }

  claim told_in_all(past) + result.sum(it => it.present.units - it.reported.units)
    == lines.sum(line => line.amount.units)

  (reported, present) = (postings_in(past), lines.map(posting_of))
  prove every entry: EntryId { posted(present, entry) == stated(lines, entry) }
  found = differing(side_by_side(reported, present))
  prove are_corrections(found, past, lines)
  as_listed(book, found)
}

fn amounts_in(row: Row) -> (Map<EntryId, (Amount, Amount)>, DutyCorrection?) {
  (Map.of(row.corrections, it => (it.entry.id, (it.reported, it.present))), row.duty_correction)
}

// Names and dates don't count, and nor does the order that follows from them.
pub fn are_same_corrections(a: Map<LotId, Row>, b: Map<LotId, Row>) -> Bool {
  a.size == b.size
    and a.all((id, row) => b.get(id) is some(other) and amounts_in(row) == amounts_in(other))
}
