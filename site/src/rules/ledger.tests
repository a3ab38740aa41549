import ./entries { Arrival, Fate, Outflow }
import ./fixtures {
  arrival, cart, cart_recipe, carts, day, far_future, loose_steel, receive, send, steel, workshop,
}
import ./plans { Plan }
import ./recipes { Change }

fn remaining(book: Book) -> List<Amount> { replay(book).lots.map(lot => lot.remaining) }

fn steel_shortfalls(book: Book) -> List<Amount> {
  replay(book).shortfalls.filter(short => short.need.material == steel).map(short => short.amount)
}

test "entries count by their dates, and not by when they were typed" {
  var book = workshop()
  late = send(edit book, carts("2026-03-01", 30))
  early = send(edit book, carts("2026-02-01", 20))
  lot = receive(edit book, arrival("2026-01-10", steel, 100))
  matches = replay(book).matches()
  expect matches[early] == [Match { lot, amount: 50 }]
  expect matches[late] == [Match { lot, amount: 50 }]
  expect steel_shortfalls(book) == [25]
}

test "entries that were used and left on one day draw as they were logged, even after a removal" {
  var book = workshop()
  lot = receive(edit book, arrival("2026-01-10", steel, 100))
  removed = send(edit book, carts("2026-02-01", 1))
  first = send(edit book, carts("2026-03-01", 30))
  second = send(edit book, loose_steel("2026-03-01", :sold, 80))
  book.remove_outflow(removed)
  matches = replay(book).matches()
  expect matches[first] == [Match { lot, amount: 75 }]
  expect matches[second] == [Match { lot, amount: 25 }]
}

test "a lot whose deadline was extended waits behind one that's due sooner" {
  var book = workshop()
  receive(edit book, Arrival {
    ..arrival("2026-01-10", steel, 100),
    own_deadline: day("2026-12-31"),
  })

  sooner = receive(edit book, arrival("2026-02-10", steel, 100))
  id = send(edit book, carts("2026-03-01", 10))
  expect replay(book).matches()[id] == [Match { lot: sooner, amount: 25 }]
}

test "goods that were made before a change keep the old recipe, even if they leave after it" {
  var book = workshop()
  receive(edit book, arrival("2026-01-10", steel, 1000))
  send(edit book, carts("2026-04-01", 10, made_on: "2026-03-01"))
  send(edit book, carts("2026-04-01", 100, made_on: "2026-03-02"))
  change = Change { changed_on: day("2026-03-01"), recipe: cart_recipe(2) }
  book.change_recipe(cart, change, far_future())
  expect remaining(book) == [775]
}

// The rest compares the ledger with a model that follows each half kilo by itself. Days are counted
// from the start of 2026, and are few, so that ties and deadlines are often hit.
type Offset = Int where 0 <= it <= 12
type Few = Int where 1 <= it <= 12

data Arrived { on: Offset, stay: Offset, kilos: Few }
data Left { made: Offset, wait: Offset, fate: Fate, count: Few, is_goods: Bool, lot: Offset? }
data HalfKilo { lot: LotId, arrived: Int, deadline: Int, fate: Fate? = none }

fn date_at(offset: Int) -> Text { "{day("2026-01-01").plus_days(offset) else panic("a date")}" }

// The place of the lot that an entry names, among so many. Goods can't name one.
fn Left.named(self, lots: Int) -> Int? {
  if @is_goods or lots == 0 { none } else { @lot.map(choice => choice % lots) }
}

fn model(book_lots: [(LotId, Arrived)], left: [Left], changed: Offset) -> List<HalfKilo> {
  var pieces = List<HalfKilo>()
  for (lot, it) in book_lots {
    for _ in 0..it.kilos * 2 {
      pieces.push(HalfKilo { lot, arrived: it.on, deadline: it.on + it.stay })
    }
  }

  pieces.sort_by(piece => (piece.deadline, piece.arrived))
  for it in left.sorted_by(
    it => (
      it.named(book_lots.size) is none,
      if it.is_goods { it.made } else { it.made + it.wait },
      it.made + it.wait,
    )
  ) {
    named = it.named(book_lots.size).map(at => book_lots[at].0)
    date = it.made + it.wait
    used_on = if it.is_goods { it.made } else { date }
    var wanted = it.count * (if not it.is_goods { 2 } else if it.made > changed { 3 } else { 5 })
    for edit piece in pieces {
      if named is some(lot) and lot != piece.lot { continue }
      is_expired = it.fate == :exported and date > piece.deadline
      if wanted > 0 and piece.fate is none and piece.arrived <= used_on and not is_expired {
        piece.fate = it.fate
        wanted -= 1
      }
    }
  }

  pieces
}

fn book_of(arrived: [Arrived], left: [Left], changed: Offset) -> (Book, List<(LotId, Arrived)>) {
  var book = workshop(), book_lots = List<(LotId, Arrived)>()
  change = Change { changed_on: day(date_at(changed)), recipe: cart_recipe(1.5) }
  book.change_recipe(cart, change, far_future())
  for i, it in arrived {
    entry = arrival(date_at(it.on), steel, Amount(it.kilos))
    own_deadline = day(date_at(it.on + it.stay))
    book_lots.push((receive(edit book, Arrival { ..entry, reference: "IM {i}", own_deadline }), it))
  }

  for i, it in left {
    date = date_at(it.made + it.wait)
    entry = if it.is_goods {
      carts(date, it.count, made_on: date_at(it.made), fate: it.fate)
    } else {
      lot = it.named(book_lots.size).map(at => book_lots[at].0)
      loose_steel(date, it.fate, Amount(it.count), lot: lot)
    }

    send(edit book, Outflow { ..entry, reference: "OUT {i}" })
  }

  (book, book_lots)
}

test "the ledger agrees with a model" (arrived: List<Arrived>, left: List<Left>, changed: Offset) {
  (book, book_lots) = book_of(arrived, left, changed)
  pieces = model(book_lots, left, changed)
  for lot in replay(book).lots {
    expect lot.remaining * 2 == Amount(pieces.count(p => p.lot == lot.id and p.fate is none))
    for fate in Fate.all {
      expect lot.drawn(fate) * 2
        == Amount(pieces.count(p => p.lot == lot.id and p.fate == some(fate)))
    }
  }
}

// The fewest half kilos that any sharing leaves unmatched, found without choosing an order. For any
// group of lots, the entries that can draw on no others are short by what they need beyond the
// group's stock. By Hall's theorem, some sharing does no worse than the worst group.
fn least_unmatched(arrived: [Arrived], left: [Left], changed: Offset) -> Int {
  var worst = 0
  for group in 0..1 << arrived.size {
    var outside = List<Int>(), short = 0
    for i, lot in arrived {
      if ((group >> i) & 1) == 1 { short -= lot.kilos * 2 } else { outside.push(i) }
    }

    for it in left {
      date = it.made + it.wait
      has_another = outside.any(i => {
        lot = arrived[i]
        (it.named(arrived.size) else i) == i
          and lot.on <= (if it.is_goods { it.made } else { date })
          and (it.fate != :exported or date <= lot.on + lot.stay)
      })

      each_piece = if not it.is_goods { 2 } else if it.made > changed { 3 } else { 5 }
      if not has_another { short += it.count * each_piece }
    }

    worst = max(worst, short)
  }

  worst
}

type FewLots = List<Arrived> where it.size <= 6

test "no other way of sharing out the lots leaves less unmatched" (
  arrived: FewLots,
  left: List<Left>,
  changed: Offset,
) {
  (book, _) = book_of(arrived, left, changed)
  expect steel_shortfalls(book).sum() * 2 == Amount(least_unmatched(arrived, left, changed))
}

test "entries that name a lot draw just what they would if no others were logged" (plan: Plan) {
  book = plan.book()
  var alone = copy book
  for place, entry in plan.log {
    if plan.named_by(entry) is none { alone.remove_outflow(plan.outflow_id(place)) }
  }

  (together, apart) = (replay(book).matches(), replay(alone).matches())
  for id, _ in alone.outflows { expect together.get(id) == apart.get(id) }
}
