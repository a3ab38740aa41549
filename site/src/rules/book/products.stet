// Adding, editing and removing products, and changing their recipes.
part of book

fn Book.has_logged(self, product: ProductId) -> Bool {
  @outflows.any((_, outflow) => outflow.contents is :goods(goods) and goods.product == product)
}

// Whether goods have been logged, or a change of recipe, that rewriting a product would falsify.
pub fn Book.has_history(self, id: ProductId) -> Bool {
  @has_logged(id) or (@products.get(id) is some(product) and not product.changes.is_empty())
}

fn Book.check_product_name(self, id: ProductId?, name: Str) {
  if @products.any((other_id, other) => some(other_id) != id and is_same_name(other.name, name)) {
    fail Refusal.name_taken
  }
}

// Whether all the goods in a book's log still have the recipes that they had.
spec fn keeps_logged_recipes(before: Book, after: Book) -> Bool {
  every _, outflow in before.outflows {
    if outflow.contents is :goods(goods) {
      after.products.get(goods.product) is some(product)
        and product.original == before.products[goods.product].original
        and product.changes == before.products[goods.product].changes
    }
  }
}

// Whether two books have the same terms and log, and the same recipes for goods made up to a day.
pub spec fn differs_only_after(before: Book, after: Book, day: time.Date) -> Bool {
  identical(after.permit, before.permit)
    and identical(after.arrivals, before.arrivals)
    and identical(after.outflows, before.outflows)
    and every id, product in before.products {
      after.products.has(id) and every made_on: time.Date {
        if made_on <= day {
          after.products[id].recipe_for(made_on) == product.recipe_for(made_on)
        }
      }
    }
}

spec fn keeps_other_products(before: Book, after: Book, id: ProductId) -> Bool {
  every other: ProductId {
    other == id or after.products.get(other) == before.products.get(other)
  }
}

// Once goods have been logged, a product can't be replaced, and only a dated change alters its
// recipe.
pub fn Book.save_product(
  edit self,
  id: ProductId?,
  name: Name,
  take recipe: Recipe,
) -> ignorable ProductId {
  claim if id is some(known) and (old self).has_logged(known) { fails }
  claim keeps_logged_recipes(old self, self)
  claim identical(self, Book { ..old self, products: @products, next_id: @next_id })
  claim if fails { identical(self, old self) }
  claim if succeeds {
    keeps_other_products(old self, self, result)
      and (if id is some(known) { result == known } else { not (old @products).has(result) })
      and @products[result].name == name
      and @products[result].original == recipe
  }

  if id is some(known) and not @products.has(known) { fail Refusal.gone }
  if id is some(known) and @has_history(known) { fail Refusal.product_in_use }
  if not knows_all(@materials, recipe) { fail Refusal.gone }
  @check_product_name(id, name)

  saved_id = id else ProductId(@new_id())
  @products[saved_id] = Product(name, recipe)
  saved_id
}

pub fn Book.rename_product(edit self, id: ProductId, name: Name) {
  claim keeps_logged_recipes(old self, self)
  claim identical(self, Book { ..old self, products: @products })
  claim keeps_other_products(old self, self, id)
  claim if succeeds { @products[id].name == name }

  if not @products.has(id) { fail Refusal.gone }
  @check_product_name(id, name)
  @products[id].name = name
}

pub fn Book.change_recipe(edit self, id: ProductId, take change: Change, today: time.Date) {
  claim succeeds
    == ((old @products).has(id)
      and change.changed_on <= today
      and every material, _ in change.recipe { @materials.has(material) })
  claim if fails { identical(self, old self) }
  claim differs_only_after(old self, self, change.changed_on)
  claim keeps_other_products(old self, self, id)

  // The goods that are made after it get the new recipe, until the next change.
  claim if succeeds {
    every made_on: time.Date {
      if (old @products)[id].is_governed_by(change.changed_on, made_on) {
        @products[id].recipe_for(made_on) == change.recipe
      } else {
        @products[id].recipe_for(made_on) == (old @products)[id].recipe_for(made_on)
      }
    }
  }

  if not @products.has(id) or not knows_all(@materials, change.recipe) { fail Refusal.gone }
  if change.changed_on > today { fail Refusal.after_today }
  @products[id].change_recipe(change)
}

pub fn Book.withdraw_change(edit self, id: ProductId, changed_on: time.Date) {
  claim succeeds == (old @products).has(id)
  claim differs_only_after(old self, self, changed_on)
  claim keeps_other_products(old self, self, id)

  // The goods that it governed go back to the recipe before it.
  claim if succeeds {
    every made_on: time.Date {
      if (old @products)[id].is_governed_by(changed_on, made_on) {
        @products[id].recipe_for(made_on) == (old @products)[id].recipe_for(changed_on)
      } else {
        @products[id].recipe_for(made_on) == (old @products)[id].recipe_for(made_on)
      }
    }
  }

  if not @products.has(id) { fail Refusal.gone }
  @products[id].withdraw_change(changed_on)
}

pub fn Book.remove_product(edit self, id: ProductId) {
  claim keeps_logged_recipes(old self, self)
  claim identical(self, Book { ..old self, products: @products })
  claim keeps_other_products(old self, self, id)
  claim if succeeds { not @products.has(id) }

  if @has_logged(id) { fail Refusal.product_in_use }
  @products.swap_remove(id)
}
