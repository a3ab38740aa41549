// Logging, editing and removing arrivals and outflows.
part of book

fn is_same_arrival(a: Arrival, b: Arrival) -> Bool {
  Arrival { ..a, reference: b.reference } == b and is_same_name(a.reference, b.reference)
}

fn Book.is_named(self, lot: LotId) -> Bool {
  @outflows.any((_, outflow) => outflow.contents is :loose(loose) and loose.lot == some(lot))
}

pub fn Book.save_arrival(
  edit self,
  id: LotId?,
  take arrival: Arrival,
  today: time.Date,
) -> ignorable LotId {
  claim if fails { identical(self, old self) }
  claim identical(self, Book { ..old self, arrivals: @arrivals, next_id: @next_id })

  // It's saved as it was typed, and no other lot changes. A new one counts as the last logged.
  claim if succeeds {
    @arrivals.get(result) == arrival
      and (every other: LotId {
        other == result or @arrivals.get(other) == (old @arrivals).get(other)
      })
      and if id is some(known) {
        result == known
      } else {
        every other, _ in old @arrivals { Int(other) < Int(result) }
      }
  }

  claim if succeeds { not is_too_late(arrival, @permit) }
  claim if succeeds and id is some(known) and @returns.any(it => it.report.rows.has(known)) {
    arrival.material == (old @arrivals)[known].material
  }

  claim if succeeds {
    arrival.date <= today and every other, it in @arrivals { other == result or it != arrival }
  }

  if not @materials.has(arrival.material) { fail Refusal.gone }
  if id is some(known) {
    before = @arrivals.get(known) else fail Refusal.gone
    if before.material != arrival.material and is_reported(@returns, known) {
      fail Refusal.lot_is_reported
    }

    if before.material != arrival.material and @is_named(known) { fail Refusal.lot_is_named }
  }

  if arrival.date > today { fail Refusal.after_today }
  if @permit.ends is some(end) and arrival.date > end { fail Refusal.after_permit }
  if @deadline(arrival) < arrival.date { fail Refusal.deadline_too_early }
  if @arrivals.any((other_id, other) => some(other_id) != id and is_same_arrival(other, arrival)) {
    fail Refusal.logged_already
  }

  saved_id = id else LotId(@new_id())
  @arrivals[saved_id] = arrival
  saved_id
}

pub fn Book.remove_arrival(edit self, id: LotId) {
  claim identical(self, Book { ..old self, arrivals: @arrivals })
  claim every lot: LotId {
    @arrivals.get(lot) == if lot == id and succeeds { none } else { (old @arrivals).get(lot) }
  }

  if @is_named(id) { fail Refusal.lot_is_named }
  @arrivals.swap_remove(id)
}

fn is_same_outflow(a: Outflow, b: Outflow) -> Bool {
  Outflow { ..a, reference: b.reference } == b and is_same_name(a.reference, b.reference)
}

fn Book.check_contents(self, outflow: Outflow) {
  match outflow.contents {
    :goods(goods) => {
      if not @products.has(goods.product) { fail Refusal.gone }
      if goods.made_on is some(made_on) and made_on > outflow.date {
        fail Refusal.made_after_leaving
      }
    }
    :loose(loose) => {
      if not @materials.has(loose.material) { fail Refusal.gone }
      if loose.lot is some(lot) and @arrivals.get(lot)?.material != some(loose.material) {
        fail Refusal.wrong_lot
      }
    }
  }
}

// An outflow is taken even if the lots can't cover it, since goods may hold local material too.
pub fn Book.save_outflow(
  edit self,
  id: OutflowId?,
  take outflow: Outflow,
  today: time.Date,
) -> ignorable OutflowId {
  claim if fails { identical(self, old self) }
  claim identical(self, Book { ..old self, outflows: @outflows, next_id: @next_id })

  // It's saved as it was typed, and no other entry changes. A new one counts as the last logged.
  claim if succeeds {
    @outflows.get(result) == outflow
      and (every other: OutflowId {
        other == result or @outflows.get(other) == (old @outflows).get(other)
      })
      and if id is some(known) {
        result == known
      } else {
        every other, _ in old @outflows { Int(other) < Int(result) }
      }
  }

  claim if succeeds {
    outflow.date <= today and every other, it in @outflows { other == result or it != outflow }
  }

  if id is some(known) and not @outflows.has(known) { fail Refusal.gone }
  if outflow.date > today { fail Refusal.after_today }
  @check_contents(outflow)
  if @outflows.any((other_id, other) => some(other_id) != id and is_same_outflow(other, outflow)) {
    fail Refusal.logged_already
  }

  saved_id = id else OutflowId(@new_id())
  @outflows[saved_id] = outflow
  saved_id
}

pub fn Book.remove_outflow(edit self, id: OutflowId) {
  claim identical(self, Book { ..old self, outflows: @outflows })
  claim every other: OutflowId {
    @outflows.get(other) == if other == id { none } else { (old @outflows).get(other) }
  }

  @outflows.swap_remove(id)
}
