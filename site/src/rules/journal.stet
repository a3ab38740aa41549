// The book's arrivals and outflows as one list.
import time
import ./book { Book }
import ./entries { Fate }
import ./units { LotId, OutflowId }

pub type EntryId = arrival(LotId) | outflow(OutflowId)

pub table Kind | label: Str   | noun: Str    | fate: Fate? {
  arrival      | "Arrival"    | "arrival"    | none
  exported     | "Export"     | "export"     | :exported
  scrapped     | "Scrap"      | "scrap"      | :scrapped
  sold         | "Local sale" | "local sale" | :sold
}

pub table kind_of(fate: Fate) -> Kind {
  :exported => :exported
  :scrapped => :scrapped
  :sold     => :sold
}

pub data Entry { id: EntryId, kind: Kind, date: time.Date, reference: Text }

// Entries are numbered in the order in which they were logged.
pub fn EntryId.number(self) -> Int {
  match self {
    :arrival(id) => Int(id)
    :outflow(id) => Int(id)
  }
}

pub fn newest_first(book: Book) -> List<Entry> {
  arrivals = book.arrivals.map((id, it) => Entry {
    id: :arrival(id),
    kind: :arrival,
    date: it.date,
    reference: it.reference,
  })

  outflows = book.outflows.map((id, it) => Entry {
    id: :outflow(id),
    kind: kind_of(it.fate),
    date: it.date,
    reference: it.reference,
  })

  (arrivals + outflows).sorted_by(entry => (-entry.date.day_number(), -entry.id.number()))
}
