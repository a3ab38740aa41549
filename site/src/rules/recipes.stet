// What each product is made of, and how that has changed.
import json { Json }
import time
import ./ratio { Ratio }
import ./units { Amount, Day, DutyRate, MaterialId, Name }

pub data Material { name: Name, unit: Name, duty_rate: DutyRate }

pub type PerPiece = Amount where 0 < it <= 100_000, "Enter more than 0, up to 100,000."

const max_per_piece: PerPiece = 100_000

// How much of each imported material is inside one finished piece.
pub type Recipe = Map<MaterialId, PerPiece>

// An amount is none in the recipe that doesn't have the material.
pub data Difference { key material: MaterialId, was: PerPiece?, now: PerPiece? }

pub fn differences(was: Recipe, now: Recipe) -> List<Difference> {
  // It has just the materials whose amounts differ, once each, with both of those.
  claim every material: MaterialId {
    result.any(it => it.material == material) == (was.get(material) != now.get(material))
  }

  claim result.all_distinct(it => it.material)
  claim every it in result {
    it.was == was.get(it.material) and it.now == now.get(it.material)
  }

  Set.of(was.keys() + now.keys())
    .keys()
    .filter(material => was.get(material) != now.get(material))
    .map(material => Difference { material, was: was.get(material), now: now.get(material) })
}

pub data Change { changed_on: Day, recipe: Recipe }

// The changes are in the order of their dates, and no two have the same one.
pub type Product {
  pub name: Name,
  pub readonly original: Recipe,
  pub readonly changes: List<Change>,
}
  // allow(slow-guard): A recipe only changes a few times a year.
  claim every later in 0..@changes.size {
    every earlier in 0..later { @changes[earlier].changed_on < @changes[later].changed_on }
  }

pub Product is Json

pub fn Product.new(take name: Name, take original: Recipe) -> Product {
  Product { name, original, changes: [] }
}

// Finds the change that's in force for goods made on this day, or none if that's the original.
pub fn Product.version_for(self, made_on: time.Date) -> Int? {
  claim match result {
    some(found) => 0 <= found < @changes.size
      and @changes[found].changed_on < made_on
      and every later in found + 1..@changes.size { @changes[later].changed_on >= made_on }
    none => every change in @changes { change.changed_on >= made_on }
  }

  @changes.find_last_where(change => change.changed_on < made_on)
}

pub fn Product.recipe_for(self, made_on: time.Date) -> read Recipe {
  // Goods get the last change from before the day of their making, or else the first recipe.
  claim every change in @changes {
    if @is_governed_by(change.changed_on, made_on) { result == change.recipe }
  }

  claim if @changes.all(change => made_on <= change.changed_on) { result == @original }

  if @version_for(made_on) is some(found) { @changes[found].recipe } else { @original }
}

// The recipe of the goods that are made on the day after this one.
pub fn Product.recipe_after(self, day: time.Date) -> read Recipe {
  // All the goods that a change on this day would govern have it now. So a change that keeps one of
  // its lines alters that material for no goods.
  claim every made_on: time.Date {
    if @is_governed_by(day, made_on) { result == @recipe_for(made_on) }
  }

  found = @changes.find_last_where(change => change.changed_on <= day)
  if found is some(at) { @changes[at].recipe } else { @original }
}

// The recipe of the goods that are made from tomorrow on. Today's may still have the one before.
pub fn Product.latest_recipe(self) -> read Recipe {
  if @changes.last() is some(change) { change.recipe } else { @original }
}

pub fn Product.has_used(self, material: MaterialId) -> Bool {
  @original.has(material) or @changes.any(change => change.recipe.has(material))
}

// Whether goods were made after a day, with no later change before their making.
pub spec fn Product.is_governed_by(self, changed_on: time.Date, made_on: time.Date) -> Bool {
  changed_on < made_on and not @changes.any(next => changed_on < next.changed_on < made_on)
}

// A second change on one day takes the place of the first.
pub fn Product.change_recipe(edit self, take change: Change) {
  // Goods that are made after it get the new one, until the next change. All others, such as those
  // made up to its day, keep the recipe that they had.
  claim every made_on: time.Date {
    if (old self).is_governed_by(change.changed_on, made_on) {
      @recipe_for(made_on) == change.recipe
    } else {
      @recipe_for(made_on) == (old self).recipe_for(made_on)
    }
  }

  match @changes.find_where(other => other.changed_on >= change.changed_on) {
    some(at) if @changes[at].changed_on == change.changed_on => @changes[at] = change
    some(at) => @changes.insert(at, change)
    none => @changes.push(change)
  }
}

pub fn Product.withdraw_change(edit self, changed_on: time.Date) {
  // The goods that it governed go back to the recipe before it, and no others are touched.
  claim every made_on: time.Date {
    if (old self).is_governed_by(changed_on, made_on) {
      @recipe_for(made_on) == (old self).recipe_for(changed_on)
    } else {
      @recipe_for(made_on) == (old self).recipe_for(made_on)
    }
  }

  at = @changes.find_where(change => change.changed_on == changed_on) else return
  _ = @changes.remove(at)
}

spec fn recipe_fits(recipe: Recipe, material: MaterialId, ratio: Ratio) -> Bool {
  if recipe.get(material) is some(per_piece) { ratio.fits(per_piece, 100_000) }
}

pub spec fn recipe_converts(was: Recipe, now: Recipe, material: MaterialId, ratio: Ratio) -> Bool {
  every used: MaterialId {
    now.has(used) == was.has(used)
      and if was.has(used) {
        ratio.only_if(used == material).relates(was[used].units, now[used].units)
      }
  }
}

fn convert_recipe(edit recipe: Recipe, material: MaterialId, ratio: Ratio, product: Str) {
  claim succeeds == recipe_fits(old recipe, material, ratio)
  claim if succeeds { recipe_converts(old recipe, recipe, material, ratio) }

  per_piece = recipe.get(material) else return
  recipe[material] = ratio.convert(per_piece, max_per_piece, product)
}

pub spec fn Product.fits(self, material: MaterialId, ratio: Ratio) -> Bool {
  recipe_fits(@original, material, ratio)
    and every change in @changes { recipe_fits(change.recipe, material, ratio) }
}

pub spec fn Product.converts_to(self, now: Product, material: MaterialId, ratio: Ratio) -> Bool {
  now.name == @name
    and recipe_converts(@original, now.original, material, ratio)
    and now.changes.size == @changes.size
    and every at, change in @changes {
      now.changes[at].changed_on == change.changed_on
        and recipe_converts(change.recipe, now.changes[at].recipe, material, ratio)
    }
}

// Puts a material in another unit in every recipe that the product has had.
pub fn Product.convert(edit self, material: MaterialId, ratio: Ratio) {
  claim succeeds == (old self).fits(material, ratio)
  claim if succeeds { (old self).converts_to(self, material, ratio) }

  convert_recipe(edit @original, material, ratio, @name)
  for edit change in @changes { convert_recipe(edit change.recipe, material, ratio, @name) }
}
