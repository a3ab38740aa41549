// A plan is a small book in plain numbers, for generated tests. It has two materials and two
// products, and few days, so that ties, deadlines and changes of recipe are often hit.
import ./book { Book }
import ./entries { Arrival, Contents, Fate, Goods, Loose, Outflow }
import ./fixtures {
  arrival, cart, carts, day, far_future, receive, saved_with, send, steel, wheels, workshop,
}
import ./permit { Allowance, Permit }
import ./recipes { Change, Recipe }
import ./units { Amount, Day, LotId, MaterialId, Money, OutflowId, ProductId }

// Days of 2026, as a hundred times the month plus the day.
const calendar = [115, 131, 201, 215, 216, 228, 301, 315, 316, 331]

pub type When = Int where 0 <= it < calendar.size
pub type Few = Int where 1 <= it <= 6
pub type Place = Int where 0 <= it <= 7
pub type Months = Int where 1 <= it <= 2

// Quantities are counted in halves.
pub type Halves = Int where 1 <= it <= 16
pub type InEach = Int where 0 <= it <= 3

pub type Stuff = steel | wheels
pub type Ware = cart | rack

pub data Mix { steel: InEach, wheels: InEach }
pub data Changed { ware: Ware, on: When, mix: Mix }
pub data Arrived { stuff: Stuff, on: When, halves: Halves, duty_cents: u16, extended_to: When? }

pub type Load =
  | goods(ware: Ware, count: Few, made: When?)
  | loose(stuff: Stuff, halves: Halves, lot: Place?)

pub data Left { on: When, fate: Fate, load: Load }

pub type Changes = List<Changed> where it.size <= 3
pub type Lots = List<Arrived> where 1 <= it.size <= 8
pub type Log = List<Left> where 2 <= it.size <= 12

pub data Plan {
  months: Months,
  ends: When?,
  allowance: Allowance,
  changes: Changes,
  lots: Lots,
  log: Log,
}

pub table first_mix(ware: Ware) -> Mix {
  :cart => Mix { steel: 3, wheels: 1 }
  :rack => Mix { steel: 2, wheels: 0 }
}

pub fn number_of(when: When) -> Int { calendar[when] }

// The book refuses these dates if they're out of order, so the plan moves them to the nearest day.
pub fn Arrived.own_deadline(self) -> Int? { @extended_to.map(to => number_of(max(to, @on))) }

pub fn Left.made_on(self) -> Int? {
  if @load is :goods(_, _, some(made)) { number_of(min(made, @on)) } else { none }
}

// An entry names one of the lots of its own material, if there are any. This is its place in
// `lots`.
pub fn Plan.named_by(self, entry: Left) -> Int? {
  :loose(stuff, _, some(choice)) = entry.load else return none
  own = List.filled_by(@lots.size, i => i).filter(i => @lots[i].stuff == stuff)
  if own.is_empty() { none } else { own[choice % own.size] }
}

pub fn day_of(number: Int) -> Day {
  day("2026-{(number / 100).zero_pad(2)}-{(number % 100).zero_pad(2)}")
}

pub fn amount_of(halves: Int) -> Amount { Amount.units(halves * 5000) }

pub table material_of(stuff: Stuff) -> MaterialId {
  :steel  => steel
  :wheels => wheels
}

// Records are numbered as they're added. 5 and 6 are the two that `book` removes.
pub table product_of(ware: Ware) -> ProductId {
  :cart => cart
  :rack => ProductId(4)
}

pub fn lot_id(place: Int) -> LotId { LotId(7 + place) }
pub fn Plan.outflow_id(self, place: Int) -> OutflowId { OutflowId(7 + @lots.size + place) }

pub fn recipe_of(mix: Mix) -> Recipe {
  var recipe = Recipe()
  if mix.steel > 0 { recipe[steel] = amount_of(mix.steel) }
  if mix.wheels > 0 { recipe[wheels] = amount_of(mix.wheels) }
  recipe
}

pub fn Plan.outflow(self, entry: Left, place: Int) -> Outflow {
  contents: Contents = match entry.load {
    :goods(ware, count, _) => :goods(Goods {
      product: product_of(ware),
      count,
      made_on: entry.made_on().map(number => day_of(number)),
    })
    :loose(stuff, halves, _) => :loose(Loose {
      material: material_of(stuff),
      quantity: amount_of(halves),
      lot: @named_by(entry).map(named => lot_id(named)),
    })
  }

  Outflow {
    reference: "OUT {place}",
    date: day_of(number_of(entry.on)),
    fate: entry.fate,
    contents,
  }
}

pub fn Plan.book(self) -> Book {
  var book = workshop()
  book.save_product(cart, "Cart", recipe_of(first_mix(:cart)))
  book.save_product(none, "Rack", recipe_of(first_mix(:rack)))
  removed =
    (receive(edit book, arrival("2026-01-01", steel, 1)), send(edit book, carts("2026-01-01", 1)))
  for i, it in @lots {
    receive(edit book, Arrival {
      reference: "IM {i}",
      date: day_of(number_of(it.on)),
      material: material_of(it.stuff),
      quantity: amount_of(it.halves),
      value: Money.units(Int(it.duty_cents) * 10),
      duty_rate: 10,
      own_deadline: it.own_deadline().map(number => day_of(number)),
    })
  }

  for i, it in @log { send(edit book, @outflow(it, i)) }
  for it in @changes {
    change = Change { changed_on: day_of(number_of(it.on)), recipe: recipe_of(it.mix) }
    book.change_recipe(product_of(it.ware), change, far_future())
  }

  // A removal moves the last record to the front, so the book's own order isn't the order logged.
  book.remove_arrival(removed.0)
  book.remove_outflow(removed.1)

  // The permit of a saved book may end before some of its arrivals.
  ends = @ends.map(when => day_of(number_of(when)))
  saved_with(book, Permit { months: @months, ends, scrap_allowance: @allowance })
}
