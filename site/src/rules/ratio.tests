import ./book { Book }
import ./fixtures {
  cart, cart_recipe, convert, day, far_future, im_1, im_2, im_w, resize_inv_1, resize_lot, steel,
  wheels, yard_with_wheels,
}
import ./recipes { Change, Material, PerPiece }
import ./refusal { Refusal }
import ./units { MaterialId }

fn change_cart(edit book: Book, date: Str, kilos: PerPiece) {
  book.change_recipe(
    cart,
    Change { changed_on: day(date), recipe: cart_recipe(kilos) },
    far_future(),
  )
}

fn expect_misfit(before: Book, from: Factor, to: Factor, name: Str, fault: Fault) {
  var book = copy before
  expect convert(edit book, from, to, "new") fails Misfit { name, fault, reported_in: none }
  expect book == before
}

test "a conversion gives the book that would have been typed in the new unit" {
  var book = yard_with_wheels(), typed = yard_with_wheels()
  change_cart(edit book, "2026-09-01", 2)
  convert(edit book, 1000, 1, "t")

  typed.save_material(steel, Material { name: "Steel", unit: "t", duty_rate: 10 })
  for lot in [im_1, im_2] { resize_lot(edit typed, lot, 1) }
  resize_inv_1(edit typed, 0.1)
  expect book.materials == typed.materials
  expect book.arrivals == typed.arrivals and book.outflows == typed.outflows
  expect book.products[cart].original == cart_recipe(0.0025)
  expect book.products[cart].changes
    == [Change { changed_on: day("2026-09-01"), recipe: cart_recipe(0.002) }]
}

test "an arrival, unused material or a past recipe that would be rounded is named" {
  var lot = yard_with_wheels(), sale = yard_with_wheels(), recipe = yard_with_wheels()
  resize_lot(edit lot, im_2, 1000.01)
  expect_misfit(lot, 1000, 1, "IM-2", :too_many_decimals)
  resize_inv_1(edit sale, 100.05)
  expect_misfit(sale, 1000, 1, "INV-1", :too_many_decimals)
  change_cart(edit recipe, "2026-09-01", 2.55)
  change_cart(edit recipe, "2026-10-01", 2)
  expect_misfit(recipe, 1000, 1, "Cart", :too_many_decimals)
}

test "an amount may reach the limit of its own form, but not pass it" {
  var book = yard_with_wheels()
  resize_lot(edit book, im_2, 1_000_000.0001)
  expect_misfit(book, 1, 1000, "IM-2", :over_limit(1_000_000_000))
  resize_lot(edit book, im_2, 1_000_000)
  resize_inv_1(edit book, 1_000_000.0001)
  expect_misfit(book, 1, 1000, "INV-1", :over_limit(1_000_000_000))
  resize_inv_1(edit book, 1_000_000)
  change_cart(edit book, "2026-09-01", 100.0001)
  expect_misfit(book, 1, 1000, "Cart", :over_limit(100_000))
  change_cart(edit book, "2026-09-01", 100)
  expect convert(edit book, 1, 1000, "g") succeeds
}

test "the largest amounts and numbers overflow nothing" {
  var book = yard_with_wheels()
  resize_lot(edit book, im_1, 1_000_000_000)
  expect_misfit(book, 1, 1_000_000, "IM-1", :over_limit(1_000_000_000))
  convert(edit book, 1_000_000, 1_000_000, "kilos")
  expect book.arrivals[im_1].quantity == 1_000_000_000
}

test "another material's amounts are no obstacle" {
  var book = yard_with_wheels()
  resize_inv_1(edit book, 0.0001)
  convert(edit book, 2, 1, "pair", material: wheels)
  expect book.arrivals[im_w].quantity == 500 and book.arrivals[im_1].quantity == 1000
}

test "the material has to be there, in the unit that was shown, and the new unit has to differ" {
  var book = yard_with_wheels()
  ratio = Ratio { from: 1000, to: 1 }
  expect book.convert_material(MaterialId(99), "kg", "t", ratio) fails Refusal.gone
  expect book.convert_material(steel, "g", "t", ratio) fails Refusal.unit_altered
  expect book.convert_material(steel, "kg", each("kg", " KG "), ratio) fails Refusal.same_unit
  expect book == yard_with_wheels()
}
