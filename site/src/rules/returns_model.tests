// A slow model of the returns, written from README.md on top of the ledger's model. It never reads
// a filed return. What has been reported is taken to be the plan as it stood at the last filing.
import json
import ./book { Book, with_returns }
import ./drafting { draft, waiting }
import ./fixtures { far_future, figures }
import ./journal { EntryId, Kind, kind_of }
import ./ledger { replay }
import ./model { deadline_of, places, play }
import ./permit { Allowance }
import ./plans { Arrived, Left, Months, Place, Plan, When, amount_of, day_of, lot_id, number_of }
import ./returns { DutyCorrection, Row }
import ./units { Money }

type Revision =
  | lot(Place, Arrived)
  | entry(Place, Left)
  | redate(Place, When)
  | drop_lot
  | drop_entry
  | terms(Months, Allowance)

type Revisions = List<Revision> where it.size <= 2
data Round { revisions: Revisions, last_day: When }
type Rounds = List<Round> where 2 <= it.size <= 5

fn revise(edit plan: Plan, revision: Revision) {
  match revision {
    :lot(at, lot) if at < plan.lots.size => plan.lots[at] = Arrived {
      ..lot,
      stuff: plan.lots[at].stuff,
    }
    :lot(_, lot) => plan.lots.push(lot)
    :entry(at, entry) if at < plan.log.size => plan.log[at] = entry
    :entry(_, entry) => plan.log.push(entry)
    :redate(at, on) => plan.log[at % plan.log.size].on = on
    :drop_lot => if plan.lots.size > 1 { _ = plan.lots.pop() }
    :drop_entry => if plan.log.size > 2 { _ = plan.log.pop() }
    :terms(months, allowance) => plan = Plan { ..plan, months, allowance }
  }
}

// An arrival or a draw, in halves that are below zero for a draw.
data Fact { entry: EntryId, kind: Kind, on: Int, halves: Int }

fn facts(plan: Plan, lot: Int, last_day: Int) -> List<Fact> {
  arrived = plan.lots.get(lot) else return []
  outcome = play(plan)
  var found: List<Fact> = [
    Fact {
      entry: :arrival(lot_id(lot)),
      kind: :arrival,
      on: number_of(arrived.on),
      halves: arrived.halves,
    },
  ]
  for at, it in plan.log {
    found.push(Fact {
      entry: :outflow(plan.outflow_id(at)),
      kind: kind_of(it.fate),
      on: number_of(it.on),
      halves: -outcome.taken(lot, at),
    })
  }

  found.filter(it => it.halves != 0 and it.on <= last_day).sorted_by(it => it.on)
}

fn halves_in(found: [Fact], is_wanted: fn(Fact) -> Bool) -> Int {
  found.filter(is_wanted).sum(it => it.halves)
}

// The sums are in hundredths of a half, so that the allowance is a whole number.
fn payable(plan: Plan, lot: Int, last_day: Int) -> Money {
  arrived = plan.lots.get(lot) else return 0
  (found, deadline) = (facts(plan, lot, last_day), deadline_of(plan, arrived))
  owed =
    -100 * halves_in(found, it => it.kind == :sold or (it.kind == :scrapped and it.on > deadline))
  in_time = -100 * halves_in(found, it => it.kind == :scrapped and it.on <= deadline)
  share = owed + max(in_time - arrived.halves * plan.allowance, 0)
  Money.units((Int(arrived.duty_cents) * share + 50 * arrived.halves) / (100 * arrived.halves))
}

// `filed` was the plan when the last return was filed, up to the day `after`.
data Filing { filed: Plan, after: Int, plan: Plan, last_day: Int }

// Returns whether the lot has a correction.
fn check_row(filing: Filing, lot: Int, row: Row?) -> Bool {
  Filing { filed, after, plan, last_day } = filing
  (told, present, all) =
    (facts(filed, lot, after), facts(plan, lot, after), facts(plan, lot, last_day))
  corrections = Set.of((told + present).map(it => it.entry))
    .keys()
    .map(
      id => (
        id,
        amount_of(halves_in(told, it => it.entry == id)),
        amount_of(halves_in(present, it => it.entry == id)),
      )
    )
    .filter(it => it.1 != it.2)
  duty = DutyCorrection { reported: payable(filed, lot, after), present: payable(plan, lot, after) }
  is_corrected = not corrections.is_empty() or duty.reported != duty.present

  period = all.filter(it => it.on > after)
  (opening, closing) = (told.sum(it => it.halves), all.sum(it => it.halves))
  moved = Kind.all.map(kind => halves_in(period, it => it.kind == kind).abs())
  expected = ([opening, present.sum(it => it.halves) - opening] + moved + [closing]).map(amount_of)
  charge = payable(plan, lot, last_day) - duty.reported
  expect (row is none) == (expected.all(it => it == 0) and charge == 0 and not is_corrected)
  shown = row else return false

  expect figures(shown) == expected and shown.duty == charge
  expect shown.is_overdue == (closing > 0 and deadline_of(plan, plan.lots[lot]) <= last_day)
  expect shown.lines.map(it => (it.entry, it.amount))
    == period.map(it => (it.entry, amount_of(it.halves)))
  expect shown.corrections.size == corrections.size
  expect shown.corrections.all(it => corrections.has((it.entry.id, it.reported, it.present)))
  expect shown.duty_correction == if duty.reported == duty.present { none } else { some(duty) }
  is_corrected
}

test "however the book is revised between them, returns have the model's rows and corrections" (
  first: Plan,
  rounds: Rounds,
) {
  set_time_limit(120s)
  var filing = Filing { filed: first, after: 0, plan: first, last_day: 0 }
  var book = first.book()
  for round in rounds.sorted_by(it => it.last_day) {
    for revision in round.revisions { revise(edit filing.plan, revision) }
    filing.last_day = number_of(round.last_day)
    if filing.last_day == filing.after { continue }

    book = with_returns(filing.plan.book(), book.returns) else panic("the periods should join")
    expect json.decode<Book>(json.encode(book)) == book
    (ledger, earlier) = (replay(book), copy book.returns)
    report = draft(book, ledger.lots, day_of(filing.last_day), far_future())
    corrected = places(8).filter(lot => check_row(filing, lot, report.rows.get(lot_id(lot))))
    expect waiting(book, ledger.lots).keys().sorted_by(id => Int(id)) == corrected.map(lot_id)

    book.file_return("R-{filing.last_day}", report, far_future())
    expect waiting(book, ledger.lots).is_empty()
    expect replay(book) == ledger and book.returns[..earlier.size] == earlier
    filing = Filing { ..filing, filed: filing.plan, after: filing.last_day }
  }
}
