// Rule 10: converting straight back gives the amounts that the book had.
import ../book { Book }
import ../ratio { Ratio }
import ../recipes { Product, Recipe, recipe_converts }
import ../units { MaterialId }

spec fn reversed(ratio: Ratio) -> Ratio { Ratio { from: ratio.to, to: ratio.from } }

// Book.convert_material claims what this requires. No amount in the log or a recipe can then stand
// in the way of converting back.
pub proof fn can_be_converted_back(first: Book, converted: Book, id: MaterialId, ratio: Ratio) {
  require first.converts_to(converted, id, ratio)
  claim converted.fits(id, reversed(ratio))
}

pub proof fn converting_back_restores(
  first: Book,
  converted: Book,
  back: Book,
  id: MaterialId,
  ratio: Ratio,
) {
  require first.converts_to(converted, id, ratio)
    and converted.converts_to(back, id, reversed(ratio))
  claim back.arrivals == first.arrivals
  claim back.outflows == first.outflows
  claim back.products == first.products

  prove every key, product in first.products { back.products[key] == product } by {
    restores_product(product, converted.products[key], back.products[key], id, ratio)
  }
}

proof fn restores_product(
  first: Product,
  converted: Product,
  back: Product,
  id: MaterialId,
  ratio: Ratio,
) {
  require first.converts_to(converted, id, ratio)
    and converted.converts_to(back, id, reversed(ratio))
  claim back == first

  restores_recipe(first.original, converted.original, back.original, id, ratio)
}

proof fn restores_recipe(
  first: Recipe,
  converted: Recipe,
  back: Recipe,
  id: MaterialId,
  ratio: Ratio,
) {
  require recipe_converts(first, converted, id, ratio)
    and recipe_converts(converted, back, id, reversed(ratio))
  claim back == first
}
