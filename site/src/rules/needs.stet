// What each entry needs of each material, and the order in which those needs take their turns.
import ./book { Book }
import ./entries { Outflow }
import ./lots { Need }
import ./proofs/turn_order { is_named_then_by_use }
import ./units { MaterialId, OutflowId }

// How much of a material an entry's own figures call for, in an Amount's smallest units. Goods go
// by their recipe on the day that they were made.
pub spec fn called_for(book: Book, id: OutflowId, material: MaterialId) -> Int {
  outflow = book.outflows.get(id) else return 0
  match outflow.contents {
    :goods(goods) => {
      recipe = book.products[goods.product].recipe_for(goods.made_on else outflow.date)
      if recipe.get(material) is some(per_piece) { per_piece.units * goods.count } else { 0 }
    }
    :loose(loose) => if loose.material == material { loose.quantity.units } else { 0 }
  }
}

// Whether a need says just what its entry in the log does.
pub spec fn is_as_logged(book: Book, need: Need) -> Bool {
  outflow = book.outflows.get(need.outflow) else return false
  need.fate == outflow.fate
    and need.date == outflow.date
    and need.amount.units == called_for(book, need.outflow, need.material)
    and match outflow.contents {
      :goods(goods) => need.used_on == (goods.made_on else outflow.date) and need.named_lot is none
      :loose(loose) => need.used_on == outflow.date and need.named_lot == loose.lot
    }
}

pub spec fn is_for(need: Need, id: OutflowId, material: MaterialId) -> Bool {
  need.outflow == id and need.material == material
}

pub spec fn needed_by(needs: [Need], id: OutflowId, material: MaterialId) -> Int {
  needs.sum(need => if is_for(need, id, material) { need.amount.units } else { 0 })
}

pub spec fn goes_before(a: Need, b: Need) -> Bool {
  if (a.named_lot is none) != (b.named_lot is none) { return b.named_lot is none }
  if a.used_on != b.used_on { return a.used_on < b.used_on }
  if a.date != b.date { return a.date < b.date }
  Int(a.outflow) < Int(b.outflow)
}

// One entry's needs are for different materials, so their order makes no difference.
spec fn is_in_turn(needs: [Need]) -> Bool {
  every later in 0..needs.size {
    every earlier in 0..later {
      goes_before(needs[earlier], needs[later])
        or (needs[earlier].outflow == needs[later].outflow
          and needs[earlier].material != needs[later].material)
    }
  }
}

// Each need is for all that its entry calls for, so the sum has every entry here just once for each
// of its materials.
pub spec fn are_needs_of(book: Book, needs: [Need]) -> Bool {
  opaque

  is_in_turn(needs) and (every need in needs { is_as_logged(book, need) }) and every id: OutflowId {
    every material: MaterialId {
      needed_by(needs, id, material) == called_for(book, id, material)
    }
  }
}

fn needs_of(book: Book, id: OutflowId) -> List<Need> {
  require book.outflows.has(id)
  claim every need in result { need.outflow == id and is_as_logged(book, need) }
  claim every material: MaterialId {
    needed_by(result, id, material) == called_for(book, id, material)
  }

  Outflow { date, fate, contents, .. } = book.outflows[id]
  match contents {
    :goods(goods) => {
      used_on = goods.made_on else date
      recipe = book.products[goods.product].recipe_for(used_on)
      recipe.map((material, per_piece) => {
        amount = per_piece * goods.count
        Need { outflow: id, fate, date, used_on, material, amount }
      })
    }
    :loose(loose) => {
      (material, amount, named_lot) = (loose.material, loose.quantity, loose.lot)
      [Need { outflow: id, fate, date, used_on: date, material, amount, named_lot }]
    }
  }
}

// An entry that names a lot has no other to turn to, so those go first. Material that was used
// later has more lots to choose from, so it waits its turn even if it left first. Ties go to the
// outflow that left first, and then to the one that was logged first.
pub fn needs_in_order(book: Book) -> List<Need> {
  claim are_needs_of(book, result) and is_named_then_by_use(result)

  var needs = List<Need>()
  for outflow, _ in book.outflows {
    invariant every id: OutflowId {
      every material: MaterialId {
        needed_by(needs, id, material)
          == if _rest.has(id) { 0 } else { called_for(book, id, material) }
      }
    }

    invariant every need in needs { not _rest.has(need.outflow) }
    invariant needs.all_distinct(need => (need.outflow, need.material))

    needs += needs_of(book, outflow)
  }

  needs.sort_by(
    need => (
      need.named_lot is none,
      need.used_on.day_number(),
      need.date.day_number(),
      Int(need.outflow),
    )
  )
  needs
}
