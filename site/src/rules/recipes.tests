import ./fixtures { day }

fn steel(per_piece: PerPiece) -> Recipe { Map.of_pairs([(MaterialId(1), per_piece)]) }

fn changed_twice() -> Product {
  var product = Product("Rack", steel(3))
  product.change_recipe(Change { changed_on: day("2026-06-01"), recipe: steel(1) })
  product.change_recipe(Change { changed_on: day("2026-03-01"), recipe: steel(2) })
  product
}

test "a change begins with the goods made on the next day, in whatever order it's entered" {
  product = changed_twice()
  expect product.recipe_for(day("2026-03-01")) == steel(3)
  expect product.recipe_for(day("2026-03-02")) == steel(2)
  expect product.recipe_for(day("2026-06-01")) == steel(2)
  expect product.recipe_for(day("2026-06-02")) == steel(1)
  expect product.latest_recipe() == steel(1)
}

test "a second change on one day replaces the first" {
  var product = changed_twice()
  product.change_recipe(Change { changed_on: day("2026-03-01"), recipe: steel(2.5) })
  expect product.changes.size == 2
  expect product.recipe_for(day("2026-04-01")) == steel(2.5)
}

test "a change that's withdrawn leaves its goods to the one before" {
  var product = changed_twice()
  product.withdraw_change(day("2026-06-01"))
  expect product.recipe_for(day("2026-07-01")) == steel(2)
}
