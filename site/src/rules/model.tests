// A slow model of the whole ledger, which follows each half unit by itself. It's written from
// README.md, and calls none of the rules.
//
// Beyond steel_model.tests, it has two materials, two products, several changes of recipe and all
// three kinds of deadline, and it checks each entry's draws and not only each lot's totals. The
// models of the returns, the previews and the forecast are built on it.
import ./fixtures { convert }
import ./ledger { Match, replay }
import ./ratio { Misfit }
import ./plans {
  Arrived, Left, Plan, Stuff, Ware, amount_of, day_of, first_mix, lot_id, material_of, number_of,
}
import ./units { Amount }

// Lots and entries are known by their places in the plan.
pub data Half { lot: Int, taken_by: Int? = none }
pub data Outcome { halves: List<Half>, unmatched: List<(Int, Stuff)> }

const days_in_month = [31, 28, 31, 30, 31]

pub fn deadline_of(plan: Plan, lot: Arrived) -> Int {
  if lot.own_deadline() is some(own) { return own }
  month = number_of(lot.on) / 100 + plan.months
  full_term = month * 100 + min(number_of(lot.on) % 100, days_in_month[month - 1])
  if plan.ends is some(end) { min(full_term, number_of(end)) } else { full_term }
}

fn used_on(entry: Left) -> Int { entry.made_on() else number_of(entry.on) }

// Of two changes on one day, the one that was entered later counts.
pub fn in_each(plan: Plan, ware: Ware, made_on: Int, stuff: Stuff) -> Int {
  in_force = plan.changes.filter(it => it.ware == ware and number_of(it.on) < made_on)
  mix = in_force.sorted_by(it => it.on).last()?.mix else first_mix(ware)
  if stuff == :steel { mix.steel } else { mix.wheels }
}

fn halves_in(plan: Plan, entry: Left, stuff: Stuff) -> Int {
  match entry.load {
    :goods(ware, count, _) => count * in_each(plan, ware, used_on(entry), stuff)
    :loose(own, halves, _) => if own == stuff { halves } else { 0 }
  }
}

fn may_take(plan: Plan, entry: Left, stuff: Stuff, half: Half) -> Bool {
  lot = plan.lots[half.lot]
  is_expired = entry.fate == :exported and number_of(entry.on) > deadline_of(plan, lot)
  half.taken_by is none
    and lot.stuff == stuff
    and (plan.named_by(entry) else half.lot) == half.lot
    and number_of(lot.on) <= used_on(entry)
    and not is_expired
}

pub fn places(count: Int) -> List<Int> { List.filled_by(count, i => i) }

pub fn lots_in_order(plan: Plan) -> List<Int> {
  places(plan.lots.size).sorted_by(i => (deadline_of(plan, plan.lots[i]), plan.lots[i].on))
}

fn entries_in_order(plan: Plan) -> List<Int> {
  named = places(plan.log.size).filter(i => plan.named_by(plan.log[i]) is not none)
  others = places(plan.log.size).filter(i => not named.has(i))
  named.sorted_by(i => plan.log[i].on)
    + others.sorted_by(i => (used_on(plan.log[i]), plan.log[i].on))
}

pub fn play(plan: Plan) -> Outcome {
  var halves = lots_in_order(plan).flat_map(lot => List.filled(plan.lots[lot].halves, Half { lot }))
  var unmatched = List<(Int, Stuff)>()
  for place in entries_in_order(plan) {
    entry = plan.log[place]
    for stuff in Stuff.all {
      for _ in 0..halves_in(plan, entry, stuff) {
        match halves.find_where(half => may_take(plan, entry, stuff, half)) {
          some(found) => halves[found].taken_by = place
          none => unmatched.push((place, stuff))
        }
      }
    }
  }

  Outcome { halves, unmatched }
}

pub fn Outcome.taken(self, lot: Int, entry: Int?) -> Int {
  @halves.count(half => half.lot == lot and half.taken_by == entry)
}

pub fn Outcome.short(self, entry: Int, stuff: Stuff) -> Int {
  @unmatched.count(it => it == (entry, stuff))
}

pub fn Outcome.matches(self, plan: Plan, entry: Int) -> List<Match> {
  lots_in_order(plan)
    .map(lot => Match { lot: lot_id(lot), amount: amount_of(@taken(lot, entry)) })
    .filter(it => it.amount > 0)
}

test "each lot has the model's place, deadline and stock" (plan: Plan) {
  (ledger, outcome) = (replay(plan.book()), play(plan))
  expect ledger.lots.size == plan.lots.size
  for at, place in lots_in_order(plan) {
    lot = ledger.lots[at]
    expect lot.id == lot_id(place)
    expect lot.deadline == day_of(deadline_of(plan, plan.lots[place]))
    expect lot.remaining == amount_of(outcome.taken(place, none))
  }
}

test "each entry has the model's draws and shortfalls" (plan: Plan) {
  (ledger, outcome) = (replay(plan.book()), play(plan))
  for place in 0..plan.log.size {
    id = plan.outflow_id(place)
    expect (ledger.matches().get(id) else []) == outcome.matches(plan, place)
    short = Stuff.all
      .map(stuff => (material_of(stuff), amount_of(outcome.short(place, stuff))))
      .filter(it => it.1 > 0)

    expect ledger.shortfalls_of(id).map(it => (it.need.material, it.amount)) == short
    expect ledger.short_outflows().has(id) == not short.is_empty()
  }
}

type Small = Int where 1 <= it <= 40

// Every amount that was typed for a material, in halves.
fn typed_for(plan: Plan, stuff: Stuff) -> List<Int> {
  mixes = Ware.all.map(first_mix) + Ware.all.flat_map(
    ware => places(10)
      .filter_map(on => plan.changes.last_where(it => it.ware == ware and it.on == on)?.mix)
  )
  plan.lots.filter(it => it.stuff == stuff).map(it => Int(it.halves))
    + plan.log.filter(it => it.load is :loose(_, _, _)).map(it => halves_in(plan, it, stuff))
    + mixes.map(it => Int(if stuff == :steel { it.steel } else { it.wheels }))
}

test "in another unit each entry has the model's draws and shortfalls, unless one would be rounded" (
  plan: Plan,
  converted: Stuff,
  from: Small,
  to: Small,
) {
  var book = plan.book()
  if typed_for(plan, converted).any(halves => halves * 5000 * to % from != 0) {
    expect convert(edit book, from, to, "new", material: material_of(converted)) fails Misfit {
      fault: :too_many_decimals,
      ..,
    }

    expect book == plan.book()
    return
  }

  convert(edit book, from, to, "new", material: material_of(converted))
  (ledger, outcome) = (replay(book), play(plan))
  sizes = Map.of(Stuff.all, it => (it, if it == converted { (Int(from), Int(to)) } else { (1, 1) }))
  for place in 0..plan.log.size {
    id = plan.outflow_id(place)
    drawn = lots_in_order(plan).map(lot => Match {
      lot: lot_id(lot),
      amount: sized(outcome.taken(lot, place), sizes[plan.lots[lot].stuff]),
    })

    expect (ledger.matches().get(id) else []) == drawn.filter(it => it.amount > 0)
    short =
      Stuff.all.map(stuff => (material_of(stuff), sized(outcome.short(place, stuff), sizes[stuff])))
    expect ledger.shortfalls_of(id).map(it => (it.need.material, it.amount))
      == short.filter(it => it.1 > 0)
  }

  convert(
    edit book,
    to,
    from,
    plan.book().materials[material_of(converted)].unit,
    material: material_of(converted),
  )
  expect book == plan.book()
}

fn sized(halves: Int, size: (Int, Int)) -> Amount { Amount.units(halves * 5000 * size.1 / size.0) }
