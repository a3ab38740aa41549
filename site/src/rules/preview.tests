import ./entries { Loose }
import ./fixtures {
  arrival, carts, far_future, loose_steel, receive, send, steel, wheels, workshop,
}
import ./model { places, play }
import ./plans { Left, Log, Place, Plan, Stuff, amount_of, material_of }

test "an entry that gains one material and loses another is left short" {
  var book = workshop()
  receive(edit book, arrival("2026-01-10", steel, 100))
  receive(edit book, arrival("2026-01-10", wheels, 160))
  sale = loose_steel("2026-02-01", :sold, 90)
  sold = send(edit book, sale)
  exported = send(edit book, carts("2026-03-01", 40))
  one_wheel = Outflow { ..sale, contents: :loose(Loose { material: wheels, quantity: 1 }) }
  expect preview(book, replay(book), sold, one_wheel, far_future())?.redrawn
    == [Redrawn { id: exported, is_left_short: true }]
}

test "an entry that has nothing left to lose isn't named" {
  var book = workshop()
  receive(edit book, arrival("2026-01-10", steel, 100))
  partly = send(edit book, loose_steel("2026-03-01", :sold, 150))
  send(edit book, loose_steel("2026-03-02", :sold, 10))
  scrap = loose_steel("2026-02-01", :scrapped, 1)
  expect preview(book, replay(book), none, scrap, far_future())?.redrawn
    == [Redrawn { id: partly, is_left_short: true }]
}

// `next` is the plan once the entry at `saved` has been added or corrected.
fn modeled(plan: Plan, next: Plan, saved: Int) -> List<Redrawn> {
  (before, after) = (play(plan), play(next))
  moved = places(plan.log.size)
    .filter(i => i != saved and before.matches(plan, i) != after.matches(next, i))
    .sorted_by(i => plan.log[i].on)
    .map(i => Redrawn {
      id: plan.outflow_id(i),
      is_left_short: Stuff.all.any(stuff => after.short(i, stuff) > before.short(i, stuff)),
    })

  moved.filter(it => it.is_left_short) + moved.filter(it => not it.is_left_short)
}

test "a form shows the model's draws, and names and marks the entries that the model moves" (
  plan: Plan,
  entry: Left,
  corrected: Place?,
) {
  var log: List<Left> = plan.log
  saved = if corrected is some(place) { place % log.size } else { log.size }
  if saved < log.size { log[saved] = entry } else { log.push(entry) }
  next = Plan { ..plan, log: Log.of(log) else return }

  book = plan.book()
  id = corrected.map(_ => plan.outflow_id(saved))
  shown =
    preview(book, replay(book), id, plan.outflow(entry, saved), far_future()) else panic("refused")
  outcome = play(next)
  expect shown.redrawn == modeled(plan, next, saved)
  expect shown.matches == outcome.matches(next, saved)
  for stuff in Stuff.all {
    expect shown.shortfalls
        .filter(it => it.need.material == material_of(stuff))
        .sum(it => it.amount)
      == amount_of(outcome.short(saved, stuff))
  }
}
