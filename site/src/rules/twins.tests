// Keeps two books in step, of which only one is ever converted. The other's returns are those that
// returns_model.tests checks, so the first's should be the same in other units.
import ./book { Book }
import ./book_text { from_text, to_text }
import ./drafting { draft }
import ./entries { Arrival, Outflow }
import ./fixtures { convert, far_future, figures }
import ./ledger { replay }
import ./plans {
  Halves, Place, Plan, Stuff, When, amount_of, day_of, lot_id, material_of, number_of,
}
import ./ratio { Factor }
import ./returns { Report, rows_of }
import ./units { Amount, Day, LotId, MaterialId }

// How many of each there are in five of the plan's own unit. A half is exact in all of them, and so
// is any scrap allowance on it.
table Unit | in_five: Factor {
  same     | 5
  drum     | 1
  pound    | 11
  gram     | 5000
}

type Step =
  | convert(Stuff, Unit)
  | resize(Place, Halves)
  | drop_lot(Place)
  | drop_entry(Place)
  | withdraw

type Steps = List<Step> where 1 <= it.size <= 4
data Round { steps: Steps, last_day: When }
type Rounds = List<Round> where 2 <= it.size <= 5

data Twins { plain: Book, converted: Book }

// The materials start as "kg" and "pcs".
fn size_of(unit: Str) -> Factor { (Unit.from_name(unit) else :same).in_five }

fn sized(amount: Amount, unit: Str) -> Amount { Amount.units(amount.units * size_of(unit) / 5) }

fn Twins.unit(self, material: MaterialId) -> Text { @converted.materials[material].unit }

fn Twins.follow(edit self, plan: Plan, step: Step) {
  match step {
    :convert(stuff, unit) => {
      (material, was) = (material_of(stuff), @unit(material_of(stuff)))
      if was == unit.name { return }
      convert(edit @converted, size_of(was), unit.in_five, unit.name, material: material)
    }
    :resize(place, halves) => {
      lot = copy @plain.arrivals.get(lot_id(place)) else return
      @plain.save_arrival(
        lot_id(place),
        Arrival { ..lot, quantity: amount_of(halves) },
        far_future(),
      ) catch :after_permit {
        return
      }

      quantity = sized(amount_of(halves), @unit(lot.material))
      @converted.save_arrival(lot_id(place), Arrival { ..lot, quantity }, far_future())
    }
    :drop_lot(place) => {
      @plain.remove_arrival(lot_id(place)) catch :lot_is_named { return }
      @converted.remove_arrival(lot_id(place))
    }
    :drop_entry(place) => {
      @plain.remove_outflow(plan.outflow_id(place))
      @converted.remove_outflow(plan.outflow_id(place))
    }
    :withdraw => if not @plain.returns.is_empty() {
      @plain.withdraw_return(copy @plain.returns[@plain.returns.size - 1])
      @converted.withdraw_return(copy @converted.returns[@converted.returns.size - 1])
    }
  }
}

// A removed lot keeps the unit in which it was last filed.
fn unit_of(book: Book, lot: LotId) -> Text {
  if book.arrivals.get(lot) is some(it) { return book.materials[it.material].unit }
  rows_of(book.returns, lot).last()?.lot.unit else panic("only a reported lot outlives its removal")
}

fn expect_same(plain: Report, converted: Report, book: Book) {
  expect Set.of(converted.rows.keys()) == Set.of(plain.rows.keys())
  for lot, was in plain.rows {
    (row, unit) = (converted.rows[lot], unit_of(book, lot))
    expect row.lot.unit == unit and figures(row) == figures(was).map(it => sized(it, unit))
    expect row.corrections.map(it => (it.entry, it.reported, it.present))
      == was.corrections.map(it => (it.entry, sized(it.reported, unit), sized(it.present, unit)))
    expect (row.duty, row.duty_correction, row.is_overdue)
      == (was.duty, was.duty_correction, was.is_overdue)
  }
}

fn file_to(edit book: Book, last_day: Day) -> Report {
  report = draft(book, replay(book).lots, last_day, far_future())
  book.file_return("R-{last_day}", report, far_future())
  report
}

test "whenever materials are converted, returns say the same in their own units" (
  plan: Plan,
  rounds: Rounds,
) {
  set_time_limit(120s)
  var twins = Twins { plain: plan.book(), converted: plan.book() }
  for round in rounds.sorted_by(it => it.last_day) {
    filed = copy twins.converted.returns
    for step in round.steps { twins.follow(plan, step) }
    twins.converted = from_text(to_text(twins.converted)) else panic("it should open")
    expect twins.converted.returns == filed[..twins.plain.returns.size]

    last_day = day_of(number_of(round.last_day))
    if twins.plain.returns.last()?.report.last_day == some(last_day) { continue }
    before = copy twins.converted
    expect_same(
      file_to(edit twins.plain, last_day),
      file_to(edit twins.converted, last_day),
      before,
    )
  }
}
