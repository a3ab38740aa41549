import ./fixtures { day }
import ./units { Quantity }

const steel = MaterialId(1)

fn lot(id: Int, quantity: Quantity, arrived: Str, deadline: Str) -> Lot {
  arrival = Arrival {
    reference: "IM",
    date: day(arrived),
    material: steel,
    quantity,
    value: 0,
    duty_rate: 0,
  }

  Lot(LotId(id), arrival, day(deadline))
}

fn two_lots() -> List<Lot> {
  [lot(1, 100, "2026-01-10", "2026-07-10"), lot(2, 50, "2026-03-01", "2026-09-01")]
}

fn need(fate: Fate, amount: Quantity, date: Str) -> Need {
  Need { outflow: OutflowId(9), fate, date: day(date), used_on: day(date), material: steel, amount }
}

// Gives what's left in each of the two lots, and then what went unmatched.
fn outcome(wanted: Need) -> (Amount, Amount, Amount) {
  var lots = two_lots()
  unmatched = draw_down(edit lots, wanted)
  (lots[0].remaining, lots[1].remaining, unmatched)
}

test "an export empties the first lot before it begins the second" {
  expect outcome(need(:exported, 120.5, "2026-04-01")) == (0, 29.5, 0)
  expect outcome(need(:exported, 170, "2026-04-01")) == (0, 0, 20)
}

test "a lot can be exported from the day that it arrives until the day of its deadline" {
  expect outcome(need(:exported, 120, "2026-02-28")) == (0, 50, 20)
  expect outcome(need(:exported, 120, "2026-03-01")) == (0, 30, 0)
  expect outcome(need(:exported, 10, "2026-07-10")) == (90, 50, 0)
  expect outcome(need(:exported, 10, "2026-07-11")) == (100, 40, 0)
}

test "goods can't hold material that arrived after they were made" {
  made_early = Need { ..need(:exported, 120, "2026-04-01"), used_on: day("2026-02-01") }
  expect outcome(made_early) == (0, 50, 20)
}

test "scrap and local sales can close an expired lot" {
  expect outcome(need(:scrapped, 10, "2026-08-01")) == (90, 50, 0)
  expect outcome(need(:sold, 110, "2026-12-01")) == (0, 40, 0)
}

test "a need that names a lot takes from no other, even if that one is short or expired" {
  expect outcome(Need { ..need(:sold, 60, "2026-04-01"), named_lot: LotId(2) }) == (100, 0, 10)
  expect outcome(Need { ..need(:exported, 5, "2026-08-01"), named_lot: LotId(1) }) == (100, 50, 5)
}

test "another material's lots are left alone" {
  expect outcome(Need { ..need(:sold, 5, "2026-04-01"), material: MaterialId(2) }) == (100, 50, 5)
}
