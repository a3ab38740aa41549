// The book's arrivals and outflows as one list.
import time
import ./book { Book }
import ./entries { Arrival, Fate, Outflow }
import ./units { LotId, OutflowId }

pub type EntryId = arrival(LotId) | outflow(OutflowId)

pub table Kind | label: Str   | noun: Str    | fate: Fate? {
  arrival      | "Arrival"    | "arrival"    | none
  exported     | "Export"     | "export"     | :exported
  scrapped     | "Scrap"      | "scrap"      | :scrapped
  sold         | "Local sale" | "local sale" | :sold
}

pub table kind_of(fate: Fate) -> Kind {
  :exported => :exported
  :scrapped => :scrapped
  :sold     => :sold
}

pub data Entry { id: EntryId, kind: Kind, date: time.Date, reference: Text }

// Entries are numbered in the order in which they were logged.
pub fn EntryId.number(self) -> Int {
  match self {
    :arrival(id) => Int(id)
    :outflow(id) => Int(id)
  }
}

fn arrival_entry(id: LotId, it: Arrival) -> Entry {
  Entry { id: :arrival(id), kind: :arrival, date: it.date, reference: it.reference }
}

fn outflow_entry(id: OutflowId, it: Outflow) -> Entry {
  Entry { id: :outflow(id), kind: kind_of(it.fate), date: it.date, reference: it.reference }
}

pub fn entry_in(book: Book, id: EntryId) -> Entry? {
  match id {
    :arrival(lot) => book.arrivals.get(lot).map(it => arrival_entry(lot, it))
    :outflow(outflow) => book.outflows.get(outflow).map(it => outflow_entry(outflow, it))
  }
}

pub fn newest_first(book: Book) -> List<Entry> {
  (arrivals, outflows) = (book.arrivals.map(arrival_entry), book.outflows.map(outflow_entry))
  (arrivals + outflows).sorted_by(entry => (-entry.date.day_number(), -entry.id.number()))
}
