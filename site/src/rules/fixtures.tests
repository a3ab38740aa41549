// Helpers that the tests of the rules share.
import json
import time
import ./book { Book }
import ./drafting { draft, waiting }
import ./entries { Arrival, Fate, Goods, Loose, Outflow }
import ./ledger { replay }
import ./permit { Permit }
import ./ratio { Factor, Ratio }
import ./recipes { Material, PerPiece, Recipe }
import ./returns { Report, Row }
import ./units {
  Amount, Count, CustomsValue, Day, LotId, MaterialId, Name, OutflowId, ProductId, Quantity,
}

pub const steel = MaterialId(1)
pub const wheels = MaterialId(2)
pub const cart = ProductId(3)

pub fn day(text: Str) -> Day {
  Day.of(time.Date.parse(text) else panic("not a date")) else panic("not a Day")
}

pub fn far_future() -> Day { day("2199-12-31") }

pub fn cart_recipe(kilos: PerPiece) -> Recipe { Map.of_pairs([(steel, kilos), (wheels, 4)]) }

// A six-month permit, under which a cart takes 2.5 kg of steel and four wheels.
pub fn workshop() -> Book {
  var book = Book()
  book.save_permit(Permit { months: 6 })
  book.save_material(none, Material { name: "Steel", unit: "kg", duty_rate: 10 })
  book.save_material(none, Material { name: "Wheels", unit: "pcs", duty_rate: 5 })
  book.save_product(none, "Cart", cart_recipe(2.5))
  book
}

// The book as it would be read from a file that has these terms, even if it would refuse them.
pub fn saved_with(book: Book, permit: Permit) -> Book {
  var empty = Book()
  empty.save_permit(permit)
  (terms, records, next_field) = (json.encode(empty), json.encode(book), `"is_example"`)
  text = "{terms.cut_text(next_field).0}{next_field}{records.cut_text(next_field).1 else ""}"
  saved = json.try_decode<Book>(text) else panic("it should open")
  expect saved.permit == permit
  saved
}

pub fn arrival(
  date: Str,
  material: MaterialId,
  quantity: Quantity,
  value: CustomsValue = 1000,
) -> Arrival {
  Arrival { reference: "IM {date}", date: day(date), material, quantity, value, duty_rate: 10 }
}

pub fn carts(date: Str, count: Count, made_on: Str? = none, fate: Fate = :exported) -> Outflow {
  goods = Goods { product: cart, count, made_on: made_on.map(text => day(text)) }
  Outflow { reference: "EX {date}", date: day(date), fate, contents: :goods(goods) }
}

pub fn loose_steel(date: Str, fate: Fate, quantity: Quantity, lot: LotId? = none) -> Outflow {
  loose = Loose { material: steel, quantity, lot }
  Outflow { reference: "OUT {date}", date: day(date), fate, contents: :loose(loose) }
}

pub fn receive(edit book: Book, take entry: Arrival) -> ignorable LotId {
  book.save_arrival(none, entry, far_future())
}

pub fn send(edit book: Book, take entry: Outflow) -> ignorable OutflowId {
  book.save_outflow(none, entry, far_future())
}

// A cart takes nothing but 2.5 kg of steel. The lots are IM-1, IM-2 and so on, and each is 1,000 kg
// that carry a duty of $1,000.
pub fn steel_yard(arrived: [Str] = ["2026-07-01", "2026-08-01"]) -> Book {
  var book = workshop()
  book.save_product(cart, "Cart", Map.of_pairs([(steel, 2.5)]))
  for i, date in arrived {
    entry = arrival(date, steel, 1000, value: 10_000)
    receive(edit book, Arrival { ..entry, reference: "IM-{i + 1}" })
  }

  book
}

pub const im_1 = LotId(4)
pub const im_2 = LotId(5)
pub const ex_1 = OutflowId(6)
pub const inv_1 = OutflowId(7)

// EX-1 exports 500 kg of IM-1 in 200 carts, and INV-1 sells 100 kg of it.
fn log_august(edit book: Book) {
  send(edit book, Outflow { ..carts("2026-08-20", 200, made_on: "2026-08-10"), reference: "EX-1" })
  send(edit book, Outflow {
    ..loose_steel("2026-08-31", :sold, 100, lot: im_1),
    reference: "INV-1",
  })
}

pub fn yard_in_august() -> Book {
  var book = steel_yard()
  book.save_permit(Permit { ..book.permit, holder: "Steel Yard", number: "TI-7" })
  log_august(edit book)
  book
}

pub fn steel_shortfalls(book: Book) -> List<Amount> {
  replay(book).shortfalls.filter(short => short.need.material == steel).map(short => short.amount)
}

pub fn draft_to(book: Book, last_day: Str) -> Report {
  draft(book, replay(book).lots, day(last_day), day("2027-03-01"))
}

pub fn figures(row: Row) -> List<Amount> {
  [
    row.opening,
    row.corrected(),
    row.moved(:arrival),
    row.moved(:exported),
    row.moved(:scrapped),
    row.moved(:sold),
    row.closing(),
  ]
}

// Each of a row's corrections, with the amount that was reported and the present one.
pub fn corrected_entries(row: Row) -> List<(Text, Amount, Amount)> {
  row.corrections.map(it => (it.entry.reference, it.reported, it.present))
}

pub fn is_up_to_date(book: Book) -> Bool { waiting(book, replay(book).lots).is_empty() }

pub fn file(edit book: Book, reference: Name, last_day: Str) -> ignorable Report {
  report = draft_to(book, last_day)
  book.file_return(reference, report, far_future())
  report
}

pub fn yard_with_r_1() -> Book {
  var book = yard_in_august()
  file(edit book, "R-1", "2026-08-31")
  book
}

// The yard in August, but a cart takes four wheels too, and IM-W has brought 1,000 of those.
pub fn yard_with_wheels() -> Book {
  var book = steel_yard()
  book.save_product(cart, "Cart", cart_recipe(2.5))
  log_august(edit book)
  receive(edit book, Arrival {
    ..arrival("2026-07-01", wheels, 1000, value: 2000),
    reference: "IM-W",
    duty_rate: 5,
  })

  book
}

pub const im_w = LotId(8)

pub fn yard_with_wheels_and_r_1() -> Book {
  var book = yard_with_wheels()
  file(edit book, "R-1", "2026-08-31")
  book
}

// `from` of the material's unit make `to` of the new one.
pub fn convert(
  edit book: Book,
  from: Factor,
  to: Factor,
  unit: Name,
  material: MaterialId = steel,
) {
  book.convert_material(material, copy book.materials[material].unit, unit, Ratio { from, to })
}

// The last day of a quarter, of which the eighth ends 2026.
pub fn quarter_end(quarter: Int) -> Day { days_into(quarter + 1, -1) }

fn days_into(quarter: Int, days: Int) -> Day {
  date = day("2024-10-01").plus_months(3 * quarter)?.plus_days(days) else panic("not a date")
  Day.of(date) else panic("not a Day")
}

// A radio takes one of each of 30 parts. Each quarter of 2025 and 2026, 1,800 of each arrive, with
// a duty of $180, and all leave in 180 exports. The first `filed` quarters have their returns.
pub fn radio_factory(filed: Int) -> Book {
  var book = Book()
  book.save_permit(Permit { months: 6 })
  materials = List.filled_by(30, i => {
    book.save_material(none, Material { name: "Part {i + 1}", unit: "pcs", duty_rate: 10 })
  })

  radio = book.save_product(none, "Radio", Map.of(materials, id => (id, 1)))
  for quarter in 1..=8 {
    for i, material in materials {
      lot = arrival("{days_into(quarter, 0)}", material, 1800, value: 1800)
      receive(edit book, Arrival { ..lot, reference: "IM-{quarter}-{i + 1}" })
    }

    for i in 0..180 {
      send(edit book, Outflow {
        reference: "EX-{quarter}-{i + 1}",
        date: days_into(quarter, i / 2),
        fate: :exported,
        contents: :goods(Goods { product: radio, count: 10 }),
      })
    }
  }

  for quarter in 1..=filed { file(edit book, "R-{quarter}", "{quarter_end(quarter)}") }
  book
}

pub fn resize_lot(edit book: Book, id: LotId, quantity: Quantity) {
  book.save_arrival(id, Arrival { ..book.arrivals[id], quantity }, far_future())
}

pub fn resize_inv_1(edit book: Book, quantity: Quantity) {
  sale = loose_steel("2026-08-31", :sold, quantity, lot: im_1)
  book.save_outflow(inv_1, Outflow { ..sale, reference: "INV-1" }, far_future())
}
