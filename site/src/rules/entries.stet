// What the clerk logs: materials that arrive, and whatever takes them away again.
import ./ratio { Ratio }
import ./units {
  Count, CustomsValue, Day, DutyRate, LotId, MaterialId, Name, ProductId, Quantity, max_quantity,
}

// Each arrival is one lot. It keeps the duty rate that it came in under.
pub data Arrival {
  reference: Name,
  date: Day,
  material: MaterialId,
  quantity: Quantity,
  value: CustomsValue,
  duty_rate: DutyRate,
  // A deadline that customs has set for this lot alone, such as an extension.
  own_deadline: Day? = none,
}

pub type Fate = exported | scrapped | sold

// Goods with no `made_on` count as made on the day that they left.
pub data Goods { product: ProductId, count: Count, made_on: Day? = none }

// Material that leaves as it came. If it names a lot, it's taken from that one alone.
pub data Loose { material: MaterialId, quantity: Quantity, lot: LotId? = none }

pub type Contents = goods(Goods) | loose(Loose)

// An export, a scrapping or a local sale.
pub data Outflow { reference: Name, date: Day, fate: Fate, contents: Contents }

pub spec fn Arrival.fits(self, material: MaterialId, ratio: Ratio) -> Bool {
  @material != material or ratio.fits(@quantity, 1_000_000_000)
}

pub spec fn Arrival.converts_to(self, now: Arrival, material: MaterialId, ratio: Ratio) -> Bool {
  now == Arrival { ..self, quantity: now.quantity }
    and ratio.only_if(@material == material).relates(@quantity.units, now.quantity.units)
}

pub fn Arrival.convert(edit self, material: MaterialId, ratio: Ratio) {
  claim succeeds == (old self).fits(material, ratio)
  claim if succeeds { (old self).converts_to(self, material, ratio) }

  if @material == material {
    @quantity = ratio.convert(@quantity, max_quantity, @reference)
  }
}

pub spec fn Outflow.fits(self, material: MaterialId, ratio: Ratio) -> Bool {
  if @contents is :loose(loose) and loose.material == material {
    ratio.fits(loose.quantity, 1_000_000_000)
  }
}

pub spec fn Outflow.converts_to(self, now: Outflow, material: MaterialId, ratio: Ratio) -> Bool {
  :loose(was) = @contents else return now == self
  :loose(loose) = now.contents else return false
  now == Outflow { ..self, contents: :loose(Loose { ..was, quantity: loose.quantity }) }
    and ratio.only_if(was.material == material).relates(was.quantity.units, loose.quantity.units)
}

// Finished goods are counted in pieces, so only their recipes have anything to convert.
pub fn Outflow.convert(edit self, material: MaterialId, ratio: Ratio) {
  claim succeeds == (old self).fits(material, ratio)
  claim if succeeds { (old self).converts_to(self, material, ratio) }

  if edit @contents is :loose(loose) and loose.material == material {
    loose.quantity = ratio.convert(loose.quantity, max_quantity, @reference)
  }
}
