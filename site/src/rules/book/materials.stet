// Adding, editing and removing materials.
part of book

pub fn Book.save_material(
  edit self,
  id: MaterialId?,
  take material: Material,
) -> ignorable MaterialId {
  claim identical(self, Book { ..old self, materials: @materials, next_id: @next_id })
  claim if fails { identical(self, old self) }
  claim if succeeds {
    @materials.get(result) == material
      and every other, it in old @materials { some(other) == id or @materials.get(other) == it }
  }

  // A name that's free is refused only if the material has gone, or would relabel a reported lot.
  claim if (every other, it in old @materials {
    some(other) == id or not is_same_name(it.name, material.name)
  }) {
    succeeds
      == if id is some(known) {
        (old @materials).get(known) is some(was)
          and (is_same_name(was.unit, material.unit) or every lot, it in @arrivals {
            it.material != known or not is_reported(@returns, lot)
          })
      }
  }

  if id is some(known) {
    before = @materials.get(known) else fail Refusal.gone
    if not is_same_name(before.unit, material.unit) and not @reported_lots(known).is_empty() {
      fail Refusal.unit_is_reported
    }
  }

  if @materials.any(
    (other_id, other) => some(other_id) != id and is_same_name(other.name, material.name)
  ) {
    fail Refusal.name_taken
  }

  saved_id = id else MaterialId(@new_id())
  @materials[saved_id] = material
  saved_id
}

pub fn Book.remove_material(edit self, id: MaterialId) {
  claim identical(self, Book { ..old self, materials: @materials })
  claim every other: MaterialId {
    @materials.get(other)
      == if other == id and succeeds { none } else { (old @materials).get(other) }
  }

  if @products.any((_, product) => product.has_used(id))
      or @arrivals.any((_, arrival) => arrival.material == id)
      or @outflows.any((_, outflow) => outflow.contents is :loose(loose) and loose.material == id) {
    fail Refusal.material_in_use
  }

  @materials.swap_remove(id)
}

pub fn Book.reported_lots(self, material: MaterialId) -> List<LotId> {
  claim result.all_distinct(it => it)
  claim every lot: LotId {
    result.has(lot)
      == (@arrivals.get(lot)?.material == some(material) and is_reported(@returns, lot))
  }

  @arrivals.keys().filter(lot => @arrivals[lot].material == material and is_reported(@returns, lot))
}
