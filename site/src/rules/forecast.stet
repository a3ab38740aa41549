// Puts the ledger, the pace and the duty together, to say where each lot is heading.
import time
import ./book { Book }
import ./duty { Duty, is_split_by_fate, split_duty }
import ./lots { Lot }
import ./pace { Pace, Percent, Rate }
import ./projection { Projection, Waiting, pieces_holding, project }
import ./units { Amount, MaterialId, ProductId }

pub table Status | label: Str {
  overdue        | "Overdue"
  at_risk        | "At risk"
  on_track       | "On track"
  closed         | "Closed"
}

pub data Outlook {
  lot: Lot,
  status: Status,
  // It's 0 on the day of the deadline.
  days_left: Int,
  projection: Projection,
  // The day on which the pace empties the lot, if it's on track.
  clears_on: time.Date?,
  duty: Duty,
}

table status_of(is_empty: Bool, is_expired: Bool, overstays: Bool) -> Status {
  true | _    | _    => :closed
  _    | true | _    => :overdue
  _    | _    | true => :at_risk
  _    | _    | _    => :on_track
}

// Whether an outlook's status and duty follow from its lot, the permit and what will overstay.
spec fn is_fair(it: Outlook, book: Book, today: time.Date) -> Bool {
  (left, overstays, is_expired) =
    (it.lot.remaining, it.projection.overstays, today > it.lot.deadline)
  0 <= overstays <= left
    and is_split_by_fate(it.duty, it.lot, book.permit.scrap_allowance, overstays, is_expired)
    and match it.status {
      :closed => left == 0
      :overdue => left > 0 and is_expired and overstays == left
      :at_risk => not is_expired and overstays > 0
      :on_track => left > 0 and not is_expired and overstays == 0
    }
}

fn outlook(book: Book, lot: Lot, projected: Projection, rate: Rate, today: time.Date) -> Outlook {
  claim identical(result.lot, lot) and is_fair(result, book, today)

  is_expired = lot.deadline < today
  projection = if is_expired {
    Projection { ..projected, overstays: lot.remaining }
  } else {
    projected
  }

  status = status_of(lot.remaining == 0, is_expired, projection.overstays > 0)
  days_to_empty = if status == :on_track {
    rate.days_for(projection.ahead + lot.remaining)
  } else {
    none
  }

  Outlook {
    lot,
    status,
    days_left: time.days_between(today, lot.deadline),
    projection,
    clears_on: if days_to_empty is some(days) { today.plus_days(days) } else { none },
    duty: split_duty(lot, book.permit.scrap_allowance, projection.overstays, is_expired),
  }
}

// The lots are of one material, and in the ledger's order. An expired one can't be exported, so it
// waits in the queue with nothing to offer.
fn forecast_material(book: Book, lots: [Lot], rate: Rate, today: time.Date) -> List<Outlook> {
  claim identical(result.map(it => it.lot), lots)
  claim every it in result { is_fair(it, book, today) }

  queue = lots.map(lot => Waiting {
    remaining: if lot.deadline < today { 0 } else { lot.remaining },
    reach: rate.reach(time.days_between(today, lot.deadline)),
  })

  projections = project(queue)
  List.filled_by(lots.size, i => outlook(book, lots[i], projections[i], rate, today))
}

// Gives an outlook for each of the ledger's lots, the soonest deadline first.
pub fn forecast(
  book: Book,
  lots: [Lot],
  pace: Pace,
  percent: Percent,
  today: time.Date,
) -> List<Outlook> {
  // No lot's duty is left out of the totals, or counted twice.
  claim if lots.all(lot => book.materials.has(lot.arrival.material)) {
    is_permutation(result.map(it => it.lot), lots)
  }

  claim every it in result { is_fair(it, book, today) }

  var outlooks = List<Outlook>()
  for material, _ in book.materials {
    invariant is_permutation(
      outlooks.map(it => it.lot),
      lots.filter(
        lot => book.materials.has(lot.arrival.material) and not _rest.has(lot.arrival.material)
      ),
    )

    own = lots.filter(lot => lot.arrival.material == material)
    outlooks += forecast_material(book, own, pace.rate(book, material, percent), today)
  }

  outlooks.sort_by(it => it.days_left)
  outlooks
}

// The lowest percentage of the pace that leaves no lot at risk, if one up to 300 does.
pub fn safe_percent(book: Book, lots: [Lot], pace: Pace, today: time.Date) -> Percent? {
  open = lots.filter(lot => lot.remaining > 0)
  percents = List.filled_by(301, n => n).filter_map(n => Percent.of(n))
  unsafe = percents.partition_point(
    percent => forecast(book, open, pace, percent, today).any(it => it.status == :at_risk)
  )
  percents.get(unsafe)
}

pub fn total_duty(outlooks: [Outlook]) -> Duty {
  claim result.cleared == outlooks.sum(it => it.duty.cleared)
    and result.payable == outlooks.sum(it => it.duty.payable)
    and result.on_track == outlooks.sum(it => it.duty.on_track)
    and result.at_risk == outlooks.sum(it => it.duty.at_risk)
    and result.overdue == outlooks.sum(it => it.duty.overdue)

  var sum = Duty {}
  for it in outlooks { sum = sum.plus(it.duty) }
  sum
}

// One way to clear a lot, by exporting a single product.
pub data Remedy {
  product: ProductId,
  per_piece: Amount,
  // The pieces that are needed on top of the pace.
  extra: Int,
  // The pieces that would empty the lot today, with the unexpired lots that are ahead of it. It's
  // none if the material only goes into those that are made from tomorrow.
  outright: Int?,
}

// Lists the products that will use a lot's material on its last day, the most exported first. A
// change that's dated today only applies from tomorrow, so the two counts may have different
// recipes.
pub fn remedies(
  book: Book,
  outlooks: [Outlook],
  wanted: Outlook,
  pace: Pace,
  today: time.Date,
) -> List<Remedy> {
  // The extra pieces are the fewest that hold what the lot needs, if they're made on its last day.
  claim every it in result {
    recipe = book.products[it.product].recipe_for(wanted.lot.deadline)
    recipe.get(wanted.lot.arrival.material) is some(per_piece)
      and it.per_piece == per_piece
      and (it.extra - 1) * per_piece.units
        < wanted.projection.to_clear.units
        <= it.extra * per_piece.units
  }

  // No such product is left out.
  claim if wanted.status is :at_risk | :on_track {
    every id, product in book.products {
      if product.recipe_for(wanted.lot.deadline).has(wanted.lot.arrival.material) {
        result.any(it => it.product == id)
      }
    }
  }

  if wanted.status is :overdue | :closed { return [] }
  material = wanted.lot.arrival.material
  stock = stock_through(outlooks, material, wanted.lot)
  found = book.products.filter_map((id, product) => {
    per_piece = try product.recipe_for(wanted.lot.deadline).get(material)
    extra = pieces_holding(wanted.projection.to_clear, per_piece)
    outright = product.recipe_for(today).get(material).map(it => pieces_holding(stock, it))
    some(Remedy { product: id, per_piece, extra, outright })
  })

  found.sorted_by(remedy => -(pace.pieces.get(remedy.product) else 0))
}

fn stock_through(outlooks: [Outlook], material: MaterialId, last: Lot) -> Amount {
  var stock: Amount = 0
  for it in outlooks {
    if it.lot.arrival.material == material and it.status != :overdue { stock += it.lot.remaining }
    if it.lot.id == last.id { break }
  }

  stock
}
