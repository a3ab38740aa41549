import ./fixtures {
  arrival, cart, cart_recipe, carts, day, far_future, loose_steel, receive, send, steel, workshop,
}
import ./recipes { Change }
import ./permit { Permit }

fn since_january() -> Book {
  var book = workshop()
  receive(edit book, arrival("2026-01-01", steel, 1000))
  book
}

test "only goods that were exported in the last 90 days set the pace" {
  var book = since_january()
  send(edit book, carts("2026-04-01", 1000))
  send(edit book, carts("2026-04-02", 100))
  send(edit book, carts("2026-06-30", 80))
  send(edit book, carts("2026-07-01", 3000))
  send(edit book, carts("2026-06-01", 7, fate: :sold))
  send(edit book, loose_steel("2026-06-01", :exported, 9))
  pace = recent_pace(book, day("2026-06-30"))
  expect pace.days == 90 and pace.pieces[cart] == 180
  expect pace.rate(book, steel, 100).reach(1) == 5
  expect pace.rate(book, steel, 50).reach(3) == 7.5
}

test "a young log is averaged over its own age, but over no less than 30 days" {
  var book = since_january()
  expect recent_pace(book, day("2026-01-02")).days == 30
  expect recent_pace(book, day("2026-02-09")).days == 40
  book.save_permit(Permit { ..book.permit, pace_days: 14 })
  expect recent_pace(book, day("2026-01-02")).days == 14
}

test "the pace uses up material by the latest recipe" {
  var book = since_january()
  send(edit book, carts("2026-06-01", 90))
  book.change_recipe(
    cart,
    Change { changed_on: day("2026-06-30"), recipe: cart_recipe(2) },
    far_future(),
  )
  expect recent_pace(book, day("2026-06-30")).rate(book, steel, 100).reach(10) == 20
}

test "days_for gives the first day on which an amount is reached" (
  units: u16,
  days: u8,
  wanted: u16,
) {
  rate = Rate { units: i128(units) + 1, days: i128(days) + 1 }
  amount = Amount.units(Int(wanted) + 1)
  found = rate.days_for(amount) else panic("the rate isn't zero")
  expect rate.reach(found - 1) < amount <= rate.reach(found)
}

expect Rate { units: 0, days: 1 }.days_for(1) is none
