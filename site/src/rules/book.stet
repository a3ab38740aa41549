// The book holds all that the clerk has entered for one permit. Everything else that the page shows
// is worked out from it, so correcting an entry corrects all that follows. Only the filed returns
// stay as they were.
import json { Json }
import time
import unicode
import ./converting {
  arrivals_convert, converted_arrivals, converted_outflows, converted_products, outflows_convert,
  products_convert,
}
import ./drafting { draft }
import ./entries { Arrival, Outflow }
import ./ledger { replay }
import ./permit { Permit }
import ./ratio { Misfit, Ratio }
import ./recipes { Change, Material, Product, Recipe }
import ./refusal { Refusal }
import ./returns { Report, Return, is_reported, last_filed_day, restated }
import ./units { LotId, MaterialId, Name, OutflowId, ProductId }

pub type Book {
  pub readonly permit: Permit = Permit {},
  pub is_example: Bool = false,
  pub readonly materials: Map<MaterialId, Material>,
  pub readonly products: Map<ProductId, Product>,
  pub readonly arrivals: Map<LotId, Arrival>,
  pub readonly outflows: Map<OutflowId, Outflow>,
  // The conversions of each lot that a return had reported at the time, the oldest first. A filed
  // return can't change, so drafts take its amounts through these.
  pub readonly conversions: Map<LotId, List<Ratio>> = Map(),
  pub readonly returns: List<Return> = [],
  next_id: Int,
}
  // A new record never takes the id of one that's there.
  claim every id, _ in @materials { Int(id) < @next_id }
  claim every id, _ in @products { Int(id) < @next_id }
  claim every id, _ in @arrivals { Int(id) < @next_id }
  claim every id, _ in @outflows { Int(id) < @next_id }
  // Nothing refers to a material, a product or a lot that isn't in the book.
  claim every _, arrival in @arrivals { @materials.has(arrival.material) }
  // allow(slow-guard): The inner loops read each product's own recipes, once.
  claim every _, product in @products {
    knows_all(@materials, product.original)
      and every change in product.changes { knows_all(@materials, change.recipe) }
  }
  claim every _, outflow in @outflows {
    match outflow.contents {
      :goods(goods) => @products.has(goods.product)
      :loose(loose) => @materials.has(loose.material)
        and if loose.lot is some(lot) { @arrivals.has(lot) }
    }
  }
  // No goods were made after they left. The ledger's order is only the best one if that's so.
  claim every _, outflow in @outflows {
    if outflow.contents is :goods(goods) and goods.made_on is some(made_on) {
      made_on <= outflow.date
    }
  }
  // Each return's period starts where the one before it ended.
  claim every at, filed in @returns {
    filed.report.after == last_filed_day(@returns[..at])
      and if filed.report.after is some(after) { after < filed.report.last_day }
  }
  // Nothing else touches a filed return, so a method that's added later can't either.
  claim every method except [file_return, settle_return, withdraw_return] {
    identical(@returns, old @returns)
  }
  claim every method except [convert_material] { identical(@conversions, old @conversions) }
  // Drafts and the overview read what was filed in the book's own currency and units. So those stay
  // as they are, unless a conversion records how to get from one to the other.
  claim every method {
    (old @returns).is_empty() or @permit.currency == (old @permit).currency
  }
  claim every method except [convert_material] {
    every lot, was in old @arrivals {
      if is_reported(old @returns, lot) and @arrivals.get(lot) is some(now) {
        (before, after) = ((old @materials)[was.material].unit, @materials[now.material].unit)
        before == after or is_same_name(before, after)
      }
    }
  }

pub Book is Json

fn knows_all(materials: Map<MaterialId, Material>, recipe: Recipe) -> Bool {
  recipe.all((material, _) => materials.has(material))
}

fn is_same_name(a: Str, b: Str) -> Bool { unicode.name_key(a) == unicode.name_key(b) }

fn is_same_arrival(a: Arrival, b: Arrival) -> Bool {
  Arrival { ..a, reference: b.reference } == b and is_same_name(a.reference, b.reference)
}

fn is_same_outflow(a: Outflow, b: Outflow) -> Bool {
  Outflow { ..a, reference: b.reference } == b and is_same_name(a.reference, b.reference)
}

pub fn Book.new() -> Book {
  Book { materials: Map(), products: Map(), arrivals: Map(), outflows: Map(), next_id: 1 }
}

// These two take a book apart to be stored, and put it together again as it's read.
pub fn without_returns(book: Book) -> Book { Book { ..book, returns: [] } }

pub fn with_returns(take book: Book, take returns: List<Return>) -> Book? {
  for at, filed in returns {
    if filed.report.after != last_filed_day(returns[..at]) { return none }
    if filed.report.after is some(after) and after >= filed.report.last_day { return none }
  }

  Book { ..book, returns }
}

fn Book.new_id(edit self) -> Int {
  @next_id += 1
  @next_id - 1
}

pub fn Book.deadline(self, arrival: Arrival) -> time.Date {
  // A lot's special deadline overrides both the permit's months and its end.
  claim match arrival.own_deadline {
    some(own) => result == own
    none => result == @permit.deadline(arrival.date)
  }

  arrival.own_deadline else @permit.deadline(arrival.date)
}

spec fn is_too_late(arrival: Arrival, permit: Permit) -> Bool {
  permit.ends is some(end) and end < arrival.date
}

// A book that was saved with an arrival after the permit's end still opens, and may keep that end.
pub fn Book.save_permit(edit self, take permit: Permit) {
  claim identical(self, if fails { old self } else { Book { ..old self, permit } })
  claim fails
    == ((permit.currency != (old @permit).currency and @returns.size > 0)
      or (permit.ends != (old @permit).ends and any _, it in @arrivals { is_too_late(it, permit) }))

  if permit.currency != @permit.currency and not @returns.is_empty() {
    fail Refusal.currency_is_reported
  }

  if permit.ends != @permit.ends
      and permit.ends is some(end)
      and @arrivals.any((_, it) => it.date > end) {
    fail Refusal.ends_too_early
  }

  @permit = permit
}

// Each `save` method below adds a record if it's given no id, and otherwise replaces that one.
pub fn Book.save_material(
  edit self,
  id: MaterialId?,
  take material: Material,
) -> ignorable MaterialId {
  claim identical(self, Book { ..old self, materials: @materials, next_id: @next_id })
  claim if fails { identical(self, old self) }
  claim if succeeds {
    @materials.get(result) == material
      and every other, it in old @materials { some(other) == id or @materials.get(other) == it }
  }

  // A name that's free is refused only if the material has gone, or would relabel a reported lot.
  claim if (every other, it in old @materials {
    some(other) == id or not is_same_name(it.name, material.name)
  }) {
    succeeds
      == if id is some(known) {
        (old @materials).get(known) is some(was)
          and (is_same_name(was.unit, material.unit) or every lot, it in @arrivals {
            it.material != known or not is_reported(@returns, lot)
          })
      }
  }

  if id is some(known) {
    before = @materials.get(known) else fail Refusal.gone
    if not is_same_name(before.unit, material.unit) and @has_reported_lot(known) {
      fail Refusal.unit_is_reported
    }
  }

  if @materials.any(
    (other_id, other) => some(other_id) != id and is_same_name(other.name, material.name)
  ) {
    fail Refusal.name_taken
  }

  saved_id = id else MaterialId(@new_id())
  @materials[saved_id] = material
  saved_id
}

pub fn Book.remove_material(edit self, id: MaterialId) {
  claim identical(self, Book { ..old self, materials: @materials })
  claim every other: MaterialId {
    @materials.get(other)
      == if other == id and succeeds { none } else { (old @materials).get(other) }
  }

  if @products.any((_, product) => product.has_used(id))
      or @arrivals.any((_, arrival) => arrival.material == id)
      or @outflows.any((_, outflow) => outflow.contents is :loose(loose) and loose.material == id) {
    fail Refusal.material_in_use
  }

  @materials.swap_remove(id)
}

pub fn Book.conversions_of(self, lot: LotId) -> List<Ratio> { @conversions.get(lot) else [] }

pub fn Book.has_reported_lot(self, material: MaterialId) -> Bool {
  @arrivals.any((lot, it) => it.material == material and is_reported(@returns, lot))
}

fn Book.reported_lots(self, material: MaterialId) -> List<LotId> {
  claim result.all_distinct(it => it)
  claim every lot: LotId {
    result.has(lot)
      == (@arrivals.get(lot)?.material == some(material) and is_reported(@returns, lot))
  }

  @arrivals.keys().filter(lot => @arrivals[lot].material == material and is_reported(@returns, lot))
}

fn add_conversion(edit conversions: Map<LotId, List<Ratio>>, lots: [LotId], ratio: Ratio) {
  proved require lots.all_distinct(it => it)
  claim every lot: LotId {
    (conversions.get(lot) else [])
      == ((old conversions).get(lot) else []) + if lots.has(lot) { [ratio] } else { [] }
  }

  for at, lot in lots {
    invariant every other: LotId {
      (conversions.get(other) else [])
        == ((old conversions).get(other) else []) + if lots[..at].has(other) { [ratio] } else { [] }
    }

    conversions.get_or_insert(lot, []).push(ratio)
  }
}

// Even an amount that has since been corrected has to fit, since the correction may be withdrawn.
fn Book.check_reported(self, material: MaterialId, ratio: Ratio) {
  claim succeeds == every lot, it in @arrivals {
    every filed in @returns {
      if it.material == material and filed.report.rows.get(lot) is some(row) {
        restated(row, @conversions_of(lot)).fits(ratio)
      }
    }
  }

  for lot, arrival in @arrivals {
    if arrival.material != material { continue }
    for filed in @returns {
      row = filed.report.rows.get(lot) else continue
      _ = restated(row, @conversions_of(lot)).converted(ratio) catch misfit {
        fail Misfit { ..misfit, reported_in: filed.reference }
      }
    }
  }
}

// Whether every amount of a material in the log and the recipes can be converted.
pub spec fn Book.fits(self, id: MaterialId, ratio: Ratio) -> Bool {
  (every _, it in @arrivals { it.fits(id, ratio) })
    and (every _, it in @outflows { it.fits(id, ratio) })
    and every _, it in @products { it.fits(id, ratio) }
}

// Whether another book has the same terms, log and recipes, with one material in a new unit.
pub spec fn Book.converts_to(self, now: Book, id: MaterialId, ratio: Ratio) -> Bool {
  identical(now.permit, @permit)
    and arrivals_convert(@arrivals, now.arrivals, id, ratio)
    and outflows_convert(@outflows, now.outflows, id, ratio)
    and products_convert(@products, now.products, id, ratio)
}

proof fn needs_no_new_material(
  materials: Map<MaterialId, Material>,
  was: Product,
  now: Product,
  id: MaterialId,
  ratio: Ratio,
) {
  require was.converts_to(now, id, ratio)
  require knows_all(materials, was.original)
    and every change in was.changes { knows_all(materials, change.recipe) }
  claim knows_all(materials, now.original)
    and every change in now.changes { knows_all(materials, change.recipe) }
}

// The ratio is from `shown_unit`, which another tab may since have changed.
pub fn Book.convert_material(edit self, id: MaterialId, shown_unit: Str, unit: Name, ratio: Ratio) {
  claim if fails { identical(self, old self) }
  claim succeeds
    == ((old @materials).get(id) is some(was)
      and was.unit == shown_unit
      and not is_same_name(was.unit, unit)
      and (old self).fits(id, ratio)
      and every lot, it in old @arrivals {
        every filed in @returns {
          if it.material == id and filed.report.rows.get(lot) is some(row) {
            restated(row, (old self).conversions_of(lot)).fits(ratio)
          }
        }
      })

  claim if succeeds { (old self).converts_to(self, id, ratio) }
  claim if succeeds {
    @materials.get(id) == Material { ..(old @materials)[id], unit } and every other: MaterialId {
      other == id or @materials.get(other) == (old @materials).get(other)
    }
  }

  // What has been reported of just this material's lots follows it into the new unit.
  claim if succeeds {
    every lot: LotId {
      follows = @arrivals.get(lot)?.material == some(id) and is_reported(@returns, lot)
      @conversions_of(lot) == (old self).conversions_of(lot) + if follows { [ratio] } else { [] }
    }
  }

  material = @materials.get(id) else fail Refusal.gone
  if material.unit != shown_unit { fail Refusal.unit_altered }
  if is_same_name(material.unit, unit) { fail Refusal.same_unit }

  arrivals = converted_arrivals(@arrivals, id, ratio)
  outflows = converted_outflows(@outflows, id, ratio)
  products = converted_products(@products, id, ratio)
  @check_reported(id, ratio)

  reported = @reported_lots(id)
  add_conversion(edit @conversions, reported, ratio)
  @arrivals = arrivals
  @outflows = outflows
  @products = products
  @materials[id].unit = unit
  prove every key, product in @products {
    knows_all(@materials, product.original)
      and every change in product.changes { knows_all(@materials, change.recipe) }
  } by {
    needs_no_new_material(@materials, (old @products)[key], product, id, ratio)
  }
}

fn Book.has_logged(self, product: ProductId) -> Bool {
  @outflows.any((_, outflow) => outflow.contents is :goods(goods) and goods.product == product)
}

// Whether goods have been logged, or a change of recipe, that rewriting a product would falsify.
pub fn Book.has_history(self, id: ProductId) -> Bool {
  @has_logged(id) or (@products.get(id) is some(product) and not product.changes.is_empty())
}

fn Book.check_product_name(self, id: ProductId?, name: Str) {
  if @products.any((other_id, other) => some(other_id) != id and is_same_name(other.name, name)) {
    fail Refusal.name_taken
  }
}

// Whether all the goods in a book's log still have the recipes that they had.
spec fn keeps_logged_recipes(before: Book, after: Book) -> Bool {
  every _, outflow in before.outflows {
    if outflow.contents is :goods(goods) {
      after.products.get(goods.product) is some(product)
        and product.original == before.products[goods.product].original
        and product.changes == before.products[goods.product].changes
    }
  }
}

// Whether two books have the same terms and log, and the same recipes for goods made up to a day.
pub spec fn differs_only_after(before: Book, after: Book, day: time.Date) -> Bool {
  identical(after.permit, before.permit)
    and identical(after.arrivals, before.arrivals)
    and identical(after.outflows, before.outflows)
    and every id, product in before.products {
      after.products.has(id) and every made_on: time.Date {
        if made_on <= day {
          after.products[id].recipe_for(made_on) == product.recipe_for(made_on)
        }
      }
    }
}

spec fn keeps_other_products(before: Book, after: Book, id: ProductId) -> Bool {
  every other: ProductId {
    other == id or after.products.get(other) == before.products.get(other)
  }
}

// Once goods have been logged, a product can't be replaced, and only a dated change alters its
// recipe.
pub fn Book.save_product(
  edit self,
  id: ProductId?,
  name: Name,
  take recipe: Recipe,
) -> ignorable ProductId {
  claim if id is some(known) and (old self).has_logged(known) { fails }
  claim keeps_logged_recipes(old self, self)
  claim identical(self, Book { ..old self, products: @products, next_id: @next_id })
  claim if fails { identical(self, old self) }
  claim if succeeds {
    keeps_other_products(old self, self, result)
      and (if id is some(known) { result == known } else { not (old @products).has(result) })
      and @products[result].name == name
      and @products[result].original == recipe
  }

  if id is some(known) and not @products.has(known) { fail Refusal.gone }
  if id is some(known) and @has_history(known) { fail Refusal.product_in_use }
  if not knows_all(@materials, recipe) { fail Refusal.gone }
  @check_product_name(id, name)

  saved_id = id else ProductId(@new_id())
  @products[saved_id] = Product(name, recipe)
  saved_id
}

pub fn Book.rename_product(edit self, id: ProductId, name: Name) {
  claim keeps_logged_recipes(old self, self)
  claim identical(self, Book { ..old self, products: @products })
  claim keeps_other_products(old self, self, id)
  claim if succeeds { @products[id].name == name }

  if not @products.has(id) { fail Refusal.gone }
  @check_product_name(id, name)
  @products[id].name = name
}

pub fn Book.change_recipe(edit self, id: ProductId, take change: Change, today: time.Date) {
  claim succeeds
    == ((old @products).has(id)
      and change.changed_on <= today
      and every material, _ in change.recipe { @materials.has(material) })
  claim if fails { identical(self, old self) }
  claim differs_only_after(old self, self, change.changed_on)
  claim keeps_other_products(old self, self, id)

  // The goods that are made after it get the new recipe, until the next change.
  claim if succeeds {
    every made_on: time.Date {
      if (old @products)[id].is_governed_by(change.changed_on, made_on) {
        @products[id].recipe_for(made_on) == change.recipe
      } else {
        @products[id].recipe_for(made_on) == (old @products)[id].recipe_for(made_on)
      }
    }
  }

  if not @products.has(id) or not knows_all(@materials, change.recipe) { fail Refusal.gone }
  if change.changed_on > today { fail Refusal.after_today }
  @products[id].change_recipe(change)
}

pub fn Book.withdraw_change(edit self, id: ProductId, changed_on: time.Date) {
  claim succeeds == (old @products).has(id)
  claim differs_only_after(old self, self, changed_on)
  claim keeps_other_products(old self, self, id)

  // The goods that it governed go back to the recipe before it.
  claim if succeeds {
    every made_on: time.Date {
      if (old @products)[id].is_governed_by(changed_on, made_on) {
        @products[id].recipe_for(made_on) == (old @products)[id].recipe_for(changed_on)
      } else {
        @products[id].recipe_for(made_on) == (old @products)[id].recipe_for(made_on)
      }
    }
  }

  if not @products.has(id) { fail Refusal.gone }
  @products[id].withdraw_change(changed_on)
}

pub fn Book.remove_product(edit self, id: ProductId) {
  claim keeps_logged_recipes(old self, self)
  claim identical(self, Book { ..old self, products: @products })
  claim keeps_other_products(old self, self, id)
  claim if succeeds { not @products.has(id) }

  if @has_logged(id) { fail Refusal.product_in_use }
  @products.swap_remove(id)
}

fn Book.is_named(self, lot: LotId) -> Bool {
  @outflows.any((_, outflow) => outflow.contents is :loose(loose) and loose.lot == some(lot))
}

pub fn Book.save_arrival(
  edit self,
  id: LotId?,
  take arrival: Arrival,
  today: time.Date,
) -> ignorable LotId {
  claim if fails { identical(self, old self) }
  claim identical(self, Book { ..old self, arrivals: @arrivals, next_id: @next_id })

  // It's saved as it was typed, and no other lot changes. A new one counts as the last logged.
  claim if succeeds {
    @arrivals.get(result) == arrival
      and (every other: LotId {
        other == result or @arrivals.get(other) == (old @arrivals).get(other)
      })
      and if id is some(known) {
        result == known
      } else {
        every other, _ in old @arrivals { Int(other) < Int(result) }
      }
  }

  claim if succeeds { not is_too_late(arrival, @permit) }
  claim if succeeds and id is some(known) and @returns.any(it => it.report.rows.has(known)) {
    arrival.material == (old @arrivals)[known].material
  }

  claim if succeeds {
    arrival.date <= today and every other, it in @arrivals { other == result or it != arrival }
  }

  if not @materials.has(arrival.material) { fail Refusal.gone }
  if id is some(known) {
    before = @arrivals.get(known) else fail Refusal.gone
    if before.material != arrival.material and is_reported(@returns, known) {
      fail Refusal.lot_is_reported
    }

    if before.material != arrival.material and @is_named(known) { fail Refusal.lot_is_named }
  }

  if arrival.date > today { fail Refusal.after_today }
  if @permit.ends is some(end) and arrival.date > end { fail Refusal.after_permit }
  if @deadline(arrival) < arrival.date { fail Refusal.deadline_too_early }
  if @arrivals.any((other_id, other) => some(other_id) != id and is_same_arrival(other, arrival)) {
    fail Refusal.logged_already
  }

  saved_id = id else LotId(@new_id())
  @arrivals[saved_id] = arrival
  saved_id
}

pub fn Book.remove_arrival(edit self, id: LotId) {
  claim identical(self, Book { ..old self, arrivals: @arrivals })
  claim every lot: LotId {
    @arrivals.get(lot) == if lot == id and succeeds { none } else { (old @arrivals).get(lot) }
  }

  if @is_named(id) { fail Refusal.lot_is_named }
  @arrivals.swap_remove(id)
}

fn Book.check_contents(self, outflow: Outflow) {
  match outflow.contents {
    :goods(goods) => {
      if not @products.has(goods.product) { fail Refusal.gone }
      if goods.made_on is some(made_on) and made_on > outflow.date {
        fail Refusal.made_after_leaving
      }
    }
    :loose(loose) => {
      if not @materials.has(loose.material) { fail Refusal.gone }
      if loose.lot is some(lot) and @arrivals.get(lot)?.material != some(loose.material) {
        fail Refusal.wrong_lot
      }
    }
  }
}

// An outflow is taken even if the lots can't cover it, since goods may hold local material too.
pub fn Book.save_outflow(
  edit self,
  id: OutflowId?,
  take outflow: Outflow,
  today: time.Date,
) -> ignorable OutflowId {
  claim if fails { identical(self, old self) }
  claim identical(self, Book { ..old self, outflows: @outflows, next_id: @next_id })

  // It's saved as it was typed, and no other entry changes. A new one counts as the last logged.
  claim if succeeds {
    @outflows.get(result) == outflow
      and (every other: OutflowId {
        other == result or @outflows.get(other) == (old @outflows).get(other)
      })
      and if id is some(known) {
        result == known
      } else {
        every other, _ in old @outflows { Int(other) < Int(result) }
      }
  }

  claim if succeeds {
    outflow.date <= today and every other, it in @outflows { other == result or it != outflow }
  }

  if id is some(known) and not @outflows.has(known) { fail Refusal.gone }
  if outflow.date > today { fail Refusal.after_today }
  @check_contents(outflow)
  if @outflows.any((other_id, other) => some(other_id) != id and is_same_outflow(other, outflow)) {
    fail Refusal.logged_already
  }

  saved_id = id else OutflowId(@new_id())
  @outflows[saved_id] = outflow
  saved_id
}

pub fn Book.remove_outflow(edit self, id: OutflowId) {
  claim identical(self, Book { ..old self, outflows: @outflows })
  claim every other: OutflowId {
    @outflows.get(other) == if other == id { none } else { (old @outflows).get(other) }
  }

  @outflows.swap_remove(id)
}

// `shown` is the draft that the clerk has seen, which another tab may since have altered.
pub fn Book.file_return(edit self, reference: Name, take shown: Report, today: time.Date) {
  claim identical(self, Book { ..old self, returns: @returns })
  claim if fails { identical(self, old self) }
  claim if succeeds {
    identical(@returns, old @returns + [Return { reference, report: shown }])
      and shown == draft(old self, replay(old self).lots, shown.last_day, today)
      and every other in old @returns { not is_same_name(other.reference, reference) }
  }

  // It's refused for no other reason.
  claim if draft(old self, replay(old self).lots, shown.last_day, today) returns made
      and made == shown
      and (old @returns).all(other => not is_same_name(other.reference, reference)) {
    succeeds
  }

  if draft(self, replay(self).lots, shown.last_day, today) != shown { fail Refusal.draft_altered }
  if @returns.any(other => is_same_name(other.reference, reference)) {
    fail Refusal.reference_taken
  }

  @returns.push(Return { reference, report: shown })
}

// Another tab may have withdrawn the return that's shown, and filed another under its reference.
fn is_same_return(a: Return, b: Return) -> Bool {
  a.reference == b.reference and a.report == b.report
}

fn Book.find_return(self, shown: Return) -> Int {
  @returns.find_last_where(it => is_same_return(it, shown)) else fail Refusal.return_gone
}

pub fn Book.settle_return(edit self, shown: Return, is_settled: Bool) {
  claim identical(self, Book { ..old self, returns: @returns })
  claim succeeds == (old @returns).any(it => is_same_return(it, shown))
  claim if fails { identical(self, old self) }
  claim if succeeds {
    any at, it in old @returns {
      is_same_return(it, shown)
        and identical(@returns, (old @returns).with_item_at(at, Return { ..it, is_settled }))
    }
  }

  at = @find_return(shown)
  @returns[at].is_settled = is_settled
}

pub fn Book.withdraw_return(edit self, shown: Return) {
  claim identical(self, Book { ..old self, returns: @returns })
  claim if fails { identical(self, old self) }
  claim succeeds
    == ((old @returns).last() is some(latest)
      and is_same_return(latest, shown)
      and not latest.is_settled)
  claim if succeeds {
    identical(@returns, (old @returns)[..(old @returns).size - 1])
  }

  at = @find_return(shown)
  if at != @returns.size - 1 { fail Refusal.return_not_latest }
  if @returns[at].is_settled { fail Refusal.return_is_settled }
  @returns.truncate(at)
}
