// Filing, settling and withdrawing returns, which are all that rule 6 allows.
part of book

// `shown` is the draft that the clerk has seen, which another tab may since have altered.
pub fn Book.file_return(edit self, reference: Name, take shown: Report, today: time.Date) {
  claim identical(self, Book { ..old self, returns: @returns })
  claim if fails { identical(self, old self) }
  claim if succeeds {
    identical(@returns, old @returns + [Return { reference, report: shown }])
      and shown == draft(old self, replay(old self).lots, shown.last_day, today)
      and every other in old @returns { not is_same_name(other.reference, reference) }
  }

  // It's refused for no other reason.
  claim if draft(old self, replay(old self).lots, shown.last_day, today) returns made
      and made == shown
      and (old @returns).all(other => not is_same_name(other.reference, reference)) {
    succeeds
  }

  if draft(self, replay(self).lots, shown.last_day, today) != shown { fail Refusal.draft_altered }
  if @returns.any(other => is_same_name(other.reference, reference)) {
    fail Refusal.reference_taken
  }

  @returns.push(Return { reference, report: shown })
}

// Another tab may have withdrawn the return that's shown, and filed another under its reference.
fn is_same_return(a: Return, b: Return) -> Bool {
  a.reference == b.reference and a.report == b.report
}

fn Book.find_return(self, shown: Return) -> Int {
  @returns.find_last_where(it => is_same_return(it, shown)) else fail Refusal.return_gone
}

pub fn Book.settle_return(edit self, shown: Return, is_settled: Bool) {
  claim identical(self, Book { ..old self, returns: @returns })
  claim succeeds == (old @returns).any(it => is_same_return(it, shown))
  claim if fails { identical(self, old self) }
  claim if succeeds {
    any at, it in old @returns {
      is_same_return(it, shown)
        and identical(@returns, (old @returns).with_item_at(at, Return { ..it, is_settled }))
    }
  }

  at = @find_return(shown)
  @returns[at].is_settled = is_settled
}

pub fn Book.withdraw_return(edit self, shown: Return) {
  claim identical(self, Book { ..old self, returns: @returns })
  claim if fails { identical(self, old self) }
  claim succeeds
    == ((old @returns).last() is some(latest)
      and is_same_return(latest, shown)
      and not latest.is_settled)
  claim if succeeds {
    identical(@returns, (old @returns)[..(old @returns).size - 1])
  }

  at = @find_return(shown)
  if at != @returns.size - 1 { fail Refusal.return_not_latest }
  if @returns[at].is_settled { fail Refusal.return_is_settled }
  @returns.truncate(at)
}
