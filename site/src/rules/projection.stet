// Shares out the coming exports among the lots of one material, in the order of their deadlines.
import ./recipes { PerPiece }
import ./units { Amount }

// A lot that's waiting its turn. `reach` is all that will be exported from now to its deadline.
pub data Waiting { remaining: Amount, reach: Amount } where remaining >= 0 and reach >= 0

pub data Projection {
  // How much the lots ahead of this one will export before its turn comes.
  ahead: Amount,
  exported: Amount,
  overstays: Amount,
  // The extra exports that would clear it. Those go to the earliest lot first, so they have to
  // cover whatever overstays in the lots ahead too.
  to_clear: Amount,
}

fn is_in_order(queue: [Waiting]) -> Bool {
  every i in 1..queue.size { queue[i - 1].reach <= queue[i].reach }
}

// What the first `count` lots will export, if `extra` is exported at once on top of the pace.
spec fn exported_by(queue: [Waiting], count: Int, extra: Int) -> Int {
  if count <= 0 or count > queue.size { return 0 }
  last = queue[count - 1]
  min(exported_by(queue, count - 1, extra) + last.remaining.units, last.reach.units + extra)
}

spec fn left_in(queue: [Waiting], at: Int, extra: Int) -> Int {
  queue[at].remaining.units - (exported_by(queue, at + 1, extra) - exported_by(queue, at, extra))
}

spec fn stock(queue: [Waiting], count: Int) -> Int {
  queue[..count].sum(lot => lot.remaining.units)
}

spec fn is_projected(queue: [Waiting], at: Int, lot: Projection) -> Bool {
  lot.ahead.units == exported_by(queue, at, 0)
    and lot.overstays.units == left_in(queue, at, 0)
    and lot.to_clear.units
      == if lot.overstays > 0 { stock(queue, at + 1) - queue[at].reach.units } else { 0 }
}

pub fn project(queue: [Waiting]) -> List<Projection> {
  require is_in_order(queue)
  claim result.size == queue.size and every i, lot in result { is_projected(queue, i, lot) }
  claim every i, lot in result {
    lot.exported >= 0 and lot.overstays >= 0 and lot.exported + lot.overstays == queue[i].remaining
  }

  var found = List<Projection>(), ahead: Amount = 0, overstayed: Amount = 0
  for at, lot in queue {
    invariant ahead.units == exported_by(queue, at, 0)
    invariant ahead.units + overstayed.units == stock(queue, at)

    exported = min(lot.remaining, lot.reach - ahead)
    overstays = lot.remaining - exported
    overstayed += overstays
    to_clear = if overstays > 0 { overstayed } else { 0 }
    found.push(Projection { ahead, exported, overstays, to_clear })
    ahead += exported
  }

  found
}

// Extra exports are all used, until the lots run out.
proof fn extra_is_used(queue: [Waiting], count: Int, extra: Int) {
  require 0 <= count <= queue.size and extra >= 0
  claim exported_by(queue, count, extra)
    == min(exported_by(queue, count, 0) + extra, stock(queue, count))

  if count > 0 { extra_is_used(queue, count - 1, extra) }
}

// Exporting `to_clear` on top of the pace clears a lot, and nothing less does.
pub proof fn to_clear_is_just_enough(queue: [Waiting], at: Int, extra: Int) {
  require is_in_order(queue) and 0 <= at < queue.size and extra >= 0
  claim (left_in(queue, at, extra) == 0) == (extra >= project(queue)[at].to_clear.units)

  extra_is_used(queue, at, extra)
}

// The fewest whole pieces that hold this much of a material.
pub fn pieces_holding(amount: Amount, per_piece: PerPiece) -> Int {
  claim result * per_piece.units >= amount.units
  claim (result - 1) * per_piece.units < amount.units

  amount.units.ceil_div(per_piece.units)
}
