// A second slow model of the ledger, for steel alone, which follows each half kilo by itself.
//
// model.tests has richer books, but only of a few entries on ten set dates. This one adds logs of
// any length, empty ones included, on days that follow each other. Its books are also plain enough
// to work out the least that any sharing leaves unmatched, which checks rule 4.
import ./book { Book }
import ./entries { Arrival, Fate, Outflow }
import ./fixtures {
  arrival, cart, cart_recipe, carts, day, far_future, loose_steel, receive, send, steel,
  steel_shortfalls, workshop,
}
import ./ledger { replay }
import ./recipes { Change }
import ./units { Amount, LotId }

// Days are counted from the start of 2026, and are few, so that ties and deadlines are often hit.
type Offset = Int where 0 <= it <= 12
type UpToTwelve = Int where 1 <= it <= 12

data SteelLot { on: Offset, stay: Offset, kilos: UpToTwelve }

data SteelEntry {
  made: Offset,
  wait: Offset,
  fate: Fate,
  count: UpToTwelve,
  is_goods: Bool,
  lot: Offset?,
}

data HalfKilo { lot: LotId, arrived: Int, deadline: Int, fate: Fate? = none }

fn date_at(offset: Int) -> Text { "{day("2026-01-01").plus_days(offset) else panic("a date")}" }

// The place of the lot that an entry names, among so many. Goods can't name one.
fn SteelEntry.named(self, lots: Int) -> Int? {
  if @is_goods or lots == 0 { none } else { @lot.map(choice => choice % lots) }
}

fn model(book_lots: [(LotId, SteelLot)], log: [SteelEntry], changed: Offset) -> List<HalfKilo> {
  var pieces = List<HalfKilo>()
  for (lot, it) in book_lots {
    for _ in 0..it.kilos * 2 {
      pieces.push(HalfKilo { lot, arrived: it.on, deadline: it.on + it.stay })
    }
  }

  pieces.sort_by(piece => (piece.deadline, piece.arrived))
  for it in log.sorted_by(
    it => (
      it.named(book_lots.size) is none,
      if it.is_goods { it.made } else { it.made + it.wait },
      it.made + it.wait,
    )
  ) {
    named = it.named(book_lots.size).map(at => book_lots[at].0)
    date = it.made + it.wait
    used_on = if it.is_goods { it.made } else { date }
    var wanted = it.count * (if not it.is_goods { 2 } else if it.made > changed { 3 } else { 5 })
    for edit piece in pieces {
      if named is some(lot) and lot != piece.lot { continue }
      is_expired = it.fate == :exported and date > piece.deadline
      if wanted > 0 and piece.fate is none and piece.arrived <= used_on and not is_expired {
        piece.fate = it.fate
        wanted -= 1
      }
    }
  }

  pieces
}

fn book_of(
  lots: [SteelLot],
  log: [SteelEntry],
  changed: Offset,
) -> (Book, List<(LotId, SteelLot)>) {
  var book = workshop(), book_lots = List<(LotId, SteelLot)>()
  change = Change { changed_on: day(date_at(changed)), recipe: cart_recipe(1.5) }
  book.change_recipe(cart, change, far_future())
  for i, it in lots {
    entry = arrival(date_at(it.on), steel, Amount(it.kilos))
    own_deadline = day(date_at(it.on + it.stay))
    book_lots.push((receive(edit book, Arrival { ..entry, reference: "IM {i}", own_deadline }), it))
  }

  for i, it in log {
    date = date_at(it.made + it.wait)
    entry = if it.is_goods {
      carts(date, it.count, made_on: date_at(it.made), fate: it.fate)
    } else {
      lot = it.named(book_lots.size).map(at => book_lots[at].0)
      loose_steel(date, it.fate, Amount(it.count), lot: lot)
    }

    send(edit book, Outflow { ..entry, reference: "OUT {i}" })
  }

  (book, book_lots)
}

test "the ledger agrees with a model" (
  lots: List<SteelLot>,
  log: List<SteelEntry>,
  changed: Offset,
) {
  (book, book_lots) = book_of(lots, log, changed)
  pieces = model(book_lots, log, changed)
  for lot in replay(book).lots {
    expect lot.remaining * 2 == Amount(pieces.count(p => p.lot == lot.id and p.fate is none))
    for fate in Fate.all {
      expect lot.drawn(fate) * 2
        == Amount(pieces.count(p => p.lot == lot.id and p.fate == some(fate)))
    }
  }
}

// The fewest half kilos that any sharing leaves unmatched, found without choosing an order. For any
// group of lots, the entries that can draw on no others are short by what they need beyond the
// group's stock. By Hall's theorem, some sharing does no worse than the worst group.
fn least_unmatched(lots: [SteelLot], log: [SteelEntry], changed: Offset) -> Int {
  var worst = 0
  for group in 0..1 << lots.size {
    var outside = List<Int>(), short = 0
    for i, lot in lots {
      if ((group >> i) & 1) == 1 { short -= lot.kilos * 2 } else { outside.push(i) }
    }

    for it in log {
      date = it.made + it.wait
      has_another = outside.any(i => {
        lot = lots[i]
        (it.named(lots.size) else i) == i
          and lot.on <= (if it.is_goods { it.made } else { date })
          and (it.fate != :exported or date <= lot.on + lot.stay)
      })

      each_piece = if not it.is_goods { 2 } else if it.made > changed { 3 } else { 5 }
      if not has_another { short += it.count * each_piece }
    }

    worst = max(worst, short)
  }

  worst
}

type FewLots = List<SteelLot> where it.size <= 6

test "no other way of sharing out the lots leaves less unmatched" (
  lots: FewLots,
  log: List<SteelEntry>,
  changed: Offset,
) {
  (book, _) = book_of(lots, log, changed)
  expect steel_shortfalls(book).sum() * 2 == Amount(least_unmatched(lots, log, changed))
}
