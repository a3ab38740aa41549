// Rule 1: an export never draws on material that arrived after it, or had already expired.
//
// The claims on Lot say that of each draw. This says it in terms of the log alone.
import ../book { Book }
import ../ledger { replay }

pub proof fn exports_only_draw_on_lots_in_time(book: Book) {
  claim every lot in replay(book).lots {
    every draw in lot.draws {
      book.arrivals.get(lot.id) is some(arrival)
        and book.outflows.get(draw.need.outflow) is some(outflow)
        and if outflow.fate == :exported { arrival.date <= outflow.date <= book.deadline(arrival) }
    }
  }
}
