// The book holds all that the clerk has entered for one permit. Everything else that the page shows
// is worked out from it, so correcting an entry corrects all that follows. Only the filed returns
// stay as they were.
//
// Its methods are in book/, by subject. Each `save` method there adds a record if it's given no id,
// and otherwise replaces that one.
import json { Json }
import time
import unicode
import ./drafting { draft }
import ./entries { Arrival, Outflow }
import ./ledger { replay }
import ./permit { Permit }
import ./ratio { Misfit, Ratio }
import ./recipes { Change, Material, Product, Recipe }
import ./refusal { Refusal }
import ./returns { Report, Return, is_reported, last_filed_day, restated }
import ./units { LotId, MaterialId, Name, OutflowId, ProductId }

part book/terms, book/materials, book/products, book/log, book/conversion, book/filing, book/storing

pub type Book {
  pub readonly permit: Permit = Permit {},
  pub is_example: Bool = false,
  pub readonly materials: Map<MaterialId, Material>,
  pub readonly products: Map<ProductId, Product>,
  pub readonly arrivals: Map<LotId, Arrival>,
  pub readonly outflows: Map<OutflowId, Outflow>,
  // The conversions of each lot that a return had reported at the time, the oldest first. A filed
  // return can't change, so drafts take its amounts through these.
  pub readonly conversions: Map<LotId, List<Ratio>> = Map(),
  pub readonly returns: List<Return> = [],
  next_id: Int,
}
  // A new record never takes the id of one that's there.
  claim every id, _ in @materials { Int(id) < @next_id }
  claim every id, _ in @products { Int(id) < @next_id }
  claim every id, _ in @arrivals { Int(id) < @next_id }
  claim every id, _ in @outflows { Int(id) < @next_id }
  // Nothing refers to a material, a product or a lot that isn't in the book.
  claim every _, arrival in @arrivals { @materials.has(arrival.material) }
  // allow(slow-guard): The inner loops read each product's own recipes, once.
  claim every _, product in @products {
    knows_all(@materials, product.original)
      and every change in product.changes { knows_all(@materials, change.recipe) }
  }
  claim every _, outflow in @outflows {
    match outflow.contents {
      :goods(goods) => @products.has(goods.product)
      :loose(loose) => @materials.has(loose.material)
        and if loose.lot is some(lot) { @arrivals.has(lot) }
    }
  }
  // No goods were made after they left. The ledger's order is only the best one if that's so.
  claim every _, outflow in @outflows {
    if outflow.contents is :goods(goods) and goods.made_on is some(made_on) {
      made_on <= outflow.date
    }
  }
  // Each return's period starts where the one before it ended.
  claim every at, filed in @returns {
    filed.report.after == last_filed_day(@returns[..at])
      and if filed.report.after is some(after) { after < filed.report.last_day }
  }
  // Rule 6: nothing else touches a filed return, so a method that's added later can't either.
  claim every method except [file_return, settle_return, withdraw_return] {
    identical(@returns, old @returns)
  }
  claim every method except [convert_material] { identical(@conversions, old @conversions) }
  // Rule 13: drafts and the overview read what was filed in the book's own currency and units. So
  // those stay as they are, unless a conversion records how to get from one to the other.
  claim every method {
    (old @returns).is_empty() or @permit.currency == (old @permit).currency
  }
  claim every method except [convert_material] {
    every lot, was in old @arrivals {
      if is_reported(old @returns, lot) and @arrivals.get(lot) is some(now) {
        (before, after) = ((old @materials)[was.material].unit, @materials[now.material].unit)
        before == after or is_same_name(before, after)
      }
    }
  }

pub Book is Json

fn knows_all(materials: Map<MaterialId, Material>, recipe: Recipe) -> Bool {
  recipe.all((material, _) => materials.has(material))
}

fn is_same_name(a: Str, b: Str) -> Bool { unicode.name_key(a) == unicode.name_key(b) }

pub fn Book.new() -> Book {
  Book { materials: Map(), products: Map(), arrivals: Map(), outflows: Map(), next_id: 1 }
}

fn Book.new_id(edit self) -> Int {
  @next_id += 1
  @next_id - 1
}
