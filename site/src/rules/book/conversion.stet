// Converting a material to another unit. Rules 9 and 10 are proved from what this claims.
part of book

// Whether every amount of a material in the log and the recipes can be converted.
pub spec fn Book.fits(self, id: MaterialId, ratio: Ratio) -> Bool {
  (every _, it in @arrivals { it.fits(id, ratio) })
    and (every _, it in @outflows { it.fits(id, ratio) })
    and every _, it in @products { it.fits(id, ratio) }
}

// Whether another book has the same terms, log and recipes, with one material in a new unit.
pub spec fn Book.converts_to(self, now: Book, id: MaterialId, ratio: Ratio) -> Bool {
  identical(now.permit, @permit)
    and arrivals_convert(@arrivals, now.arrivals, id, ratio)
    and outflows_convert(@outflows, now.outflows, id, ratio)
    and products_convert(@products, now.products, id, ratio)
}

// The ratio is from `shown_unit`, which another tab may since have changed.
pub fn Book.convert_material(edit self, id: MaterialId, shown_unit: Str, unit: Name, ratio: Ratio) {
  claim if fails { identical(self, old self) }
  claim succeeds
    == ((old @materials).get(id) is some(was)
      and was.unit == shown_unit
      and not is_same_name(was.unit, unit)
      and (old self).fits(id, ratio)
      and every lot, it in old @arrivals {
        every filed in @returns {
          if it.material == id and filed.report.rows.get(lot) is some(row) {
            restated(row, (old self).conversions_of(lot)).fits(ratio)
          }
        }
      })

  claim if succeeds { (old self).converts_to(self, id, ratio) }
  claim if succeeds {
    @materials.get(id) == Material { ..(old @materials)[id], unit } and every other: MaterialId {
      other == id or @materials.get(other) == (old @materials).get(other)
    }
  }

  // What has been reported of just this material's lots follows it into the new unit.
  claim if succeeds {
    every lot: LotId {
      follows = @arrivals.get(lot)?.material == some(id) and is_reported(@returns, lot)
      @conversions_of(lot) == (old self).conversions_of(lot) + if follows { [ratio] } else { [] }
    }
  }

  material = @materials.get(id) else fail Refusal.gone
  if material.unit != shown_unit { fail Refusal.unit_altered }
  if is_same_name(material.unit, unit) { fail Refusal.same_unit }

  arrivals = converted_arrivals(@arrivals, id, ratio)
  outflows = converted_outflows(@outflows, id, ratio)
  products = converted_products(@products, id, ratio)
  @check_reported(id, ratio)

  reported = @reported_lots(id)
  add_conversion(edit @conversions, reported, ratio)
  @arrivals = arrivals
  @outflows = outflows
  @products = products
  @materials[id].unit = unit
  prove every key, product in @products {
    knows_all(@materials, product.original)
      and every change in product.changes { knows_all(@materials, change.recipe) }
  } by {
    needs_no_new_material(@materials, (old @products)[key], product, id, ratio)
  }
}

proof fn needs_no_new_material(
  materials: Map<MaterialId, Material>,
  was: Product,
  now: Product,
  id: MaterialId,
  ratio: Ratio,
) {
  require was.converts_to(now, id, ratio)
  require knows_all(materials, was.original)
    and every change in was.changes { knows_all(materials, change.recipe) }
  claim knows_all(materials, now.original)
    and every change in now.changes { knows_all(materials, change.recipe) }
}

pub fn Book.conversions_of(self, lot: LotId) -> List<Ratio> { @conversions.get(lot) else [] }

fn add_conversion(edit conversions: Map<LotId, List<Ratio>>, lots: [LotId], ratio: Ratio) {
  proved require lots.all_distinct(it => it)
  claim every lot: LotId {
    (conversions.get(lot) else [])
      == ((old conversions).get(lot) else []) + if lots.has(lot) { [ratio] } else { [] }
  }

  for at, lot in lots {
    invariant every other: LotId {
      (conversions.get(other) else [])
        == ((old conversions).get(other) else []) + if lots[..at].has(other) { [ratio] } else { [] }
    }

    conversions.get_or_insert(lot, []).push(ratio)
  }
}

// Even an amount that has since been corrected has to fit, since the correction may be withdrawn.
fn Book.check_reported(self, material: MaterialId, ratio: Ratio) {
  claim succeeds == every lot, it in @arrivals {
    every filed in @returns {
      if it.material == material and filed.report.rows.get(lot) is some(row) {
        restated(row, @conversions_of(lot)).fits(ratio)
      }
    }
  }

  for lot, arrival in @arrivals {
    if arrival.material != material { continue }
    for filed in @returns {
      row = filed.report.rows.get(lot) else continue
      _ = restated(row, @conversions_of(lot)).converted(ratio) catch misfit {
        fail Misfit { ..misfit, reported_in: filed.reference }
      }
    }
  }
}

// The rest gives the book's records with the material in its new unit. Each is a copy, so that a
// refusal partway leaves the book as it was.
spec fn arrivals_convert(
  was: Map<LotId, Arrival>,
  now: Map<LotId, Arrival>,
  material: MaterialId,
  ratio: Ratio,
) -> Bool {
  every id: LotId {
    now.has(id) == was.has(id) and if was.has(id) { was[id].converts_to(now[id], material, ratio) }
  }
}

fn converted_arrivals(
  was: Map<LotId, Arrival>,
  material: MaterialId,
  ratio: Ratio,
) -> Map<LotId, Arrival> {
  claim succeeds == every _, it in was { it.fits(material, ratio) }
  claim if succeeds { arrivals_convert(was, result, material, ratio) }

  var now = copy was
  for _, edit it in now { it.convert(material, ratio) }
  now
}

spec fn outflows_convert(
  was: Map<OutflowId, Outflow>,
  now: Map<OutflowId, Outflow>,
  material: MaterialId,
  ratio: Ratio,
) -> Bool {
  every id: OutflowId {
    now.has(id) == was.has(id) and if was.has(id) { was[id].converts_to(now[id], material, ratio) }
  }
}

fn converted_outflows(
  was: Map<OutflowId, Outflow>,
  material: MaterialId,
  ratio: Ratio,
) -> Map<OutflowId, Outflow> {
  claim succeeds == every _, it in was { it.fits(material, ratio) }
  claim if succeeds { outflows_convert(was, result, material, ratio) }

  var now = copy was
  for _, edit it in now { it.convert(material, ratio) }
  now
}

spec fn products_convert(
  was: Map<ProductId, Product>,
  now: Map<ProductId, Product>,
  material: MaterialId,
  ratio: Ratio,
) -> Bool {
  every id: ProductId {
    now.has(id) == was.has(id) and if was.has(id) { was[id].converts_to(now[id], material, ratio) }
  }
}

fn converted_products(
  was: Map<ProductId, Product>,
  material: MaterialId,
  ratio: Ratio,
) -> Map<ProductId, Product> {
  claim succeeds == every _, it in was { it.fits(material, ratio) }
  claim if succeeds { products_convert(was, result, material, ratio) }

  var now = copy was
  for _, edit it in now { it.convert(material, ratio) }
  now
}
