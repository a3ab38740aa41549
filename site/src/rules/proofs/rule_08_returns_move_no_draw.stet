// Rule 8: returns never move a draw.
import ../book { Book }
import ../ledger { replay }

// Filing, settling and withdrawing all claim what this requires.
pub proof fn returns_move_no_draw(before: Book, after: Book) {
  require identical(after.permit, before.permit)
    and identical(after.products, before.products)
    and identical(after.arrivals, before.arrivals)
    and identical(after.outflows, before.outflows)
  claim replay(after) == replay(before)
}
