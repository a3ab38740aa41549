// The recent export pace, and how fast that uses up each material.
import time
import ./book { Book }
import ./units { Amount, MaterialId, ProductId }

// A new log is averaged over at least this long, so that one shipment isn't taken for a daily one.
const least_days = 30

// The pieces of each product that were exported in the last `days` days, which include today.
pub data Pace { days: Int, pieces: Map<ProductId, Int> } where days > 0

fn days_to_average(book: Book, today: time.Date) -> Int {
  dates = book.arrivals.map((_, it) => it.date) + book.outflows.map((_, it) => it.date)
  age = if dates.min() is some(first) { time.days_between(first, today) + 1 } else { 0 }
  min(book.permit.pace_days, max(age, least_days))
}

// Material that's sent back unused isn't counted, since that says nothing about future orders.
pub fn recent_pace(book: Book, today: time.Date) -> Pace {
  days = days_to_average(book, today)
  var pieces = Map<ProductId, Int>()
  for _, outflow in book.outflows {
    is_recent = 0 <= time.days_between(outflow.date, today) < days
    if is_recent and outflow.fate == :exported and outflow.contents is :goods(goods) {
      pieces.get_or_insert(goods.product, 0) += goods.count
    }
  }

  Pace { days, pieces }
}

// A percentage of the recent pace, for asking what would happen if orders rose or fell.
pub type Percent = Int where 0 <= it <= 300

// A steady use of one material. It's a fraction, so that nothing is rounded until it's used.
pub data Rate { units: i128, days: i128 } where units >= 0 and days > 0

// Future goods are made by the latest recipe, whatever the recent ones were made by.
pub fn Pace.rate(self, book: Book, material: MaterialId, percent: Percent) -> Rate {
  var units: i128 = 0
  for product, count in @pieces {
    per_piece = book.products[product].latest_recipe().get(material) else continue
    units += i128(per_piece.units) * count
  }

  Rate { units: units * percent, days: i128(@days) * 100 }
}

// How much is exported in the next `days` days. An answer that's too large to hold is cut down, but
// is still far more than any stock.
pub fn Rate.reach(self, days: Int) -> Amount {
  Amount.units(Int(min(@units * max(days, 0) / @days, i128(Int.max_value()))))
}

// The fewest days in which `amount` is exported, or none if it never is.
pub fn Rate.days_for(self, amount: Amount) -> Int? {
  if @units == 0 { return none }
  Int.of((i128(amount.units) * @days + @units - 1) / @units)
}
