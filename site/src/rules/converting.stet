// The parts of a book, with one material in a new unit. Each is a copy, so that a refusal partway
// leaves the book as it was.
import ./entries { Arrival, Outflow }
import ./ratio { Ratio }
import ./recipes { Product }
import ./units { LotId, MaterialId, OutflowId, ProductId }

pub spec fn arrivals_convert(
  was: Map<LotId, Arrival>,
  now: Map<LotId, Arrival>,
  material: MaterialId,
  ratio: Ratio,
) -> Bool {
  every id: LotId {
    now.has(id) == was.has(id) and if was.has(id) { was[id].converts_to(now[id], material, ratio) }
  }
}

pub fn converted_arrivals(
  was: Map<LotId, Arrival>,
  material: MaterialId,
  ratio: Ratio,
) -> Map<LotId, Arrival> {
  claim succeeds == every _, it in was { it.fits(material, ratio) }
  claim if succeeds { arrivals_convert(was, result, material, ratio) }

  var now = copy was
  for _, edit it in now { it.convert(material, ratio) }
  now
}

pub spec fn outflows_convert(
  was: Map<OutflowId, Outflow>,
  now: Map<OutflowId, Outflow>,
  material: MaterialId,
  ratio: Ratio,
) -> Bool {
  every id: OutflowId {
    now.has(id) == was.has(id) and if was.has(id) { was[id].converts_to(now[id], material, ratio) }
  }
}

pub fn converted_outflows(
  was: Map<OutflowId, Outflow>,
  material: MaterialId,
  ratio: Ratio,
) -> Map<OutflowId, Outflow> {
  claim succeeds == every _, it in was { it.fits(material, ratio) }
  claim if succeeds { outflows_convert(was, result, material, ratio) }

  var now = copy was
  for _, edit it in now { it.convert(material, ratio) }
  now
}

pub spec fn products_convert(
  was: Map<ProductId, Product>,
  now: Map<ProductId, Product>,
  material: MaterialId,
  ratio: Ratio,
) -> Bool {
  every id: ProductId {
    now.has(id) == was.has(id) and if was.has(id) { was[id].converts_to(now[id], material, ratio) }
  }
}

pub fn converted_products(
  was: Map<ProductId, Product>,
  material: MaterialId,
  ratio: Ratio,
) -> Map<ProductId, Product> {
  claim succeeds == every _, it in was { it.fits(material, ratio) }
  claim if succeeds { products_convert(was, result, material, ratio) }

  var now = copy was
  for _, edit it in now { it.convert(material, ratio) }
  now
}
