import ./entries { Arrival }
import ./fixtures {
  arrival, cart, cart_recipe, carts, day, far_future, loose_steel, receive, send, steel,
  steel_shortfalls, workshop,
}
import ./plans { Plan }
import ./recipes { Change }

fn remaining(book: Book) -> List<Amount> { replay(book).lots.map(lot => lot.remaining) }

test "entries count by their dates, and not by when they were typed" {
  var book = workshop()
  late = send(edit book, carts("2026-03-01", 30))
  early = send(edit book, carts("2026-02-01", 20))
  lot = receive(edit book, arrival("2026-01-10", steel, 100))
  matches = replay(book).matches()
  expect matches[early] == [Match { lot, amount: 50 }]
  expect matches[late] == [Match { lot, amount: 50 }]
  expect steel_shortfalls(book) == [25]
}

test "entries that were used and left on one day draw as they were logged, even after a removal" {
  var book = workshop()
  lot = receive(edit book, arrival("2026-01-10", steel, 100))
  removed = send(edit book, carts("2026-02-01", 1))
  first = send(edit book, carts("2026-03-01", 30))
  second = send(edit book, loose_steel("2026-03-01", :sold, 80))
  book.remove_outflow(removed)
  matches = replay(book).matches()
  expect matches[first] == [Match { lot, amount: 75 }]
  expect matches[second] == [Match { lot, amount: 25 }]
}

test "a lot whose deadline was extended waits behind one that's due sooner" {
  var book = workshop()
  receive(edit book, Arrival {
    ..arrival("2026-01-10", steel, 100),
    own_deadline: day("2026-12-31"),
  })

  sooner = receive(edit book, arrival("2026-02-10", steel, 100))
  id = send(edit book, carts("2026-03-01", 10))
  expect replay(book).matches()[id] == [Match { lot: sooner, amount: 25 }]
}

test "goods that were made before a change keep the old recipe, even if they leave after it" {
  var book = workshop()
  receive(edit book, arrival("2026-01-10", steel, 1000))
  send(edit book, carts("2026-04-01", 10, made_on: "2026-03-01"))
  send(edit book, carts("2026-04-01", 100, made_on: "2026-03-02"))
  change = Change { changed_on: day("2026-03-01"), recipe: cart_recipe(2) }
  book.change_recipe(cart, change, far_future())
  expect remaining(book) == [775]
}

test "entries that name a lot draw just what they would if no others were logged" (plan: Plan) {
  book = plan.book()
  var alone = copy book
  for place, entry in plan.log {
    if plan.named_by(entry) is none { alone.remove_outflow(plan.outflow_id(place)) }
  }

  (together, apart) = (replay(book).matches(), replay(alone).matches())
  for id, _ in alone.outflows { expect together.get(id) == apart.get(id) }
}
