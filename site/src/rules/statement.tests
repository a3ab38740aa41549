import ./ledger { replay }
import ./model { places, play }
import ./plans { Plan, amount_of, day_of, lot_id, number_of }

test "a statement has the model's draws by date and then as logged, with their balance" (
  plan: Plan,
) {
  (book, outcome) = (plan.book(), play(plan))
  lots = replay(book).lots
  for place, arrived in plan.lots {
    var halves: Int = arrived.halves
    var expected: List<Line> = [
      Line {
        entry: :arrival(lot_id(place)),
        date: day_of(number_of(arrived.on)),
        kind: :arrival,
        reference: "IM {place}",
        product: "",
        amount: amount_of(halves),
        balance: amount_of(halves),
      },
    ]

    for i in places(plan.log.size).sorted_by(it => plan.log[it].on) {
      (entry, taken) = (plan.log[i], outcome.taken(place, i))
      if taken == 0 { continue }
      halves -= taken
      expected.push(Line {
        entry: :outflow(plan.outflow_id(i)),
        date: day_of(number_of(entry.on)),
        kind: match entry.fate {
          :exported => :exported
          :scrapped => :scrapped
          :sold => :sold
        },
        reference: "OUT {i}",
        product: match entry.load {
          :goods(:cart, _, _) => "Cart"
          :goods(:rack, _, _) => "Rack"
          :loose(_, _, _) => ""
        },
        amount: -amount_of(taken),
        balance: amount_of(halves),
      })
    }

    lot = lots.first_where(it => it.id == lot_id(place)) else panic("a lot is missing")
    expect statement(book, lot) == expected
  }
}
