// The permit's terms, and the deadlines that they give.
part of book

pub fn Book.deadline(self, arrival: Arrival) -> time.Date {
  // A lot's special deadline overrides both the permit's months and its end.
  claim match arrival.own_deadline {
    some(own) => result == own
    none => result == @permit.deadline(arrival.date)
  }

  arrival.own_deadline else @permit.deadline(arrival.date)
}

spec fn is_too_late(arrival: Arrival, permit: Permit) -> Bool {
  permit.ends is some(end) and end < arrival.date
}

// A book that was saved with an arrival after the permit's end still opens, and may keep that end.
pub fn Book.save_permit(edit self, take permit: Permit) {
  claim identical(self, if fails { old self } else { Book { ..old self, permit } })
  claim fails
    == ((permit.currency != (old @permit).currency and @returns.size > 0)
      or (permit.ends != (old @permit).ends and any _, it in @arrivals { is_too_late(it, permit) }))

  if permit.currency != @permit.currency and not @returns.is_empty() {
    fail Refusal.currency_is_reported
  }

  if permit.ends != @permit.ends
      and permit.ends is some(end)
      and @arrivals.any((_, it) => it.date > end) {
    fail Refusal.ends_too_early
  }

  @permit = permit
}
