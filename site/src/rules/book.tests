import ./fixtures {
  arrival, cart, cart_recipe, carts, day, far_future, loose_steel, receive, send, steel, wheels,
  workshop,
}

test "names can't be used twice, however they're capitalized" {
  var book = workshop()
  material = Material { name: "STEEL", unit: "t", duty_rate: 1 }
  expect book.save_material(none, material) fails Refusal.name_taken
  expect book.save_material(steel, material) == steel
  expect book.save_product(none, "cart", cart_recipe(1)) fails Refusal.name_taken
}

test "what's in use can't be removed" {
  var book = workshop()
  lot = receive(edit book, arrival("2026-01-10", steel, 100))
  scrap = send(edit book, loose_steel("2026-02-01", :scrapped, 5, lot: lot))
  export_id = send(edit book, carts("2026-02-01", 1))
  expect book.remove_material(wheels) fails Refusal.material_in_use
  expect book.remove_product(cart) fails Refusal.product_in_use
  expect book.remove_arrival(lot) fails Refusal.lot_is_named
  expect book.save_arrival(
    lot,
    arrival("2026-01-10", wheels, 100),
    far_future(),
  ) fails Refusal.lot_is_named

  book.remove_outflow(scrap)
  book.remove_outflow(export_id)
  book.remove_product(cart)
  book.remove_material(wheels)
  expect book.remove_material(steel) fails Refusal.material_in_use
  book.remove_arrival(lot)
  book.remove_material(steel)
  expect book.materials.is_empty()
}

test "a recipe can be rewritten only until its goods are logged" {
  var book = workshop()
  book.save_product(cart, "Cart", cart_recipe(3))
  expect book.products[cart].original == cart_recipe(3)
  send(edit book, carts("2026-02-01", 1))
  expect book.save_product(cart, "Cart", cart_recipe(4)) fails Refusal.product_in_use
}

test "dates have to be in a possible order" {
  var book = workshop()
  today = day("2026-03-01")
  expect book.save_arrival(none, arrival("2026-03-02", steel, 1), today) fails Refusal.after_today
  expect book.save_outflow(none, carts("2026-03-02", 1), today) fails Refusal.after_today
  change = Change { changed_on: day("2026-03-02"), recipe: cart_recipe(1) }
  expect book.change_recipe(cart, change, today) fails Refusal.after_today
  expect send(
    edit book,
    carts("2026-02-01", 1, made_on: "2026-02-02"),
  ) fails Refusal.made_after_leaving
  backward = Arrival { ..arrival("2026-02-01", steel, 1), own_deadline: day("2026-01-31") }
  expect receive(edit book, backward) fails Refusal.deadline_too_early
  book.save_permit(Permit { ..book.permit, ends: day("2026-01-31") })
  expect receive(edit book, arrival("2026-02-01", steel, 1)) fails Refusal.after_permit
}

test "an entry can't be logged twice, but can be saved again as it is" {
  var book = workshop()
  lot = receive(edit book, arrival("2026-01-10", steel, 100))
  id = send(edit book, carts("2026-02-01", 1))
  expect receive(edit book, arrival("2026-01-10", steel, 100)) fails Refusal.logged_already
  expect send(edit book, carts("2026-02-01", 1)) fails Refusal.logged_already
  expect book.save_arrival(lot, arrival("2026-01-10", steel, 100), far_future()) == lot
  expect book.save_outflow(id, carts("2026-02-01", 1), far_future()) == id
}

test "a stray space or another case in its reference doesn't make an entry a new one" {
  var book = workshop()
  (lot, sent) = (arrival("2026-01-10", steel, 100), carts("2026-02-01", 1))
  receive(edit book, Arrival { ..lot, reference: "AB-1" })
  send(edit book, Outflow { ..sent, reference: "AB-1" })
  reference: Name = each("AB-1 ", " AB-1", "AB-1\t", "AB-1\u{a0}", "ab-1")
  expect receive(edit book, Arrival { ..lot, reference }) fails Refusal.logged_already
  expect send(edit book, Outflow { ..sent, reference }) fails Refusal.logged_already

  // One declaration may have several lines, and two may be alike in all else.
  expect receive(edit book, Arrival { ..lot, reference, quantity: 101 }) succeeds
  expect send(edit book, Outflow { ..carts("2026-02-01", 2), reference }) succeeds
  expect receive(edit book, Arrival { ..lot, reference: "AB-2" }) succeeds
  expect send(edit book, Outflow { ..sent, reference: "AB-2" }) succeeds
}

test "an entry can only name a lot of its own material" {
  var book = workshop()
  lot = receive(edit book, arrival("2026-01-10", wheels, 100))
  expect send(edit book, loose_steel("2026-02-01", :sold, 5, lot: lot)) fails Refusal.wrong_lot
}

test "a book reads back as it was saved, unless it refers to something that it doesn't have" {
  var book = workshop()
  receive(edit book, arrival("2026-01-10", steel, 100.125))
  send(edit book, carts("2026-02-01", 1))
  saved = json.encode(book)
  expect json.try_decode<Book>(saved) == book
  expect json.try_decode<Book>(saved.replace(`"material":1`, `"material":77`)) is none
}

test "a saved book isn't read if it has goods that were made after they left" {
  var book = workshop()
  send(edit book, carts("2026-08-01", 1, made_on: "2026-07-15"))
  saved = json.encode(book)
  expect json.try_decode<Book>(saved.replace("2026-07-15", "2026-08-01")) is not none
  expect json.try_decode<Book>(saved.replace("2026-07-15", "2026-08-02")) is none
  expect json.try_decode<Book>(saved.replace("2026-07-15", "2026-09-01")) is none
}
