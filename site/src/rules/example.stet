// A bicycle maker's book, which a first visit opens with. Its dates are counted back from today, so
// it always has lots that are closed, on track, at risk and overdue.
import time
import ./book { Book }
import ./entries { Arrival, Contents, Fate, Goods, Loose, Outflow }
import ./permit { Permit }
import ./recipes { Change, Material, PerPiece, Recipe }
import ./units { CustomsValue, Day, MaterialId, ProductId, Quantity }

// Records are numbered in the order in which they're added.
const tubing = MaterialId(1)
const motors = MaterialId(2)
const cells = MaterialId(3)
const brakes = MaterialId(4)
const city_bike = ProductId(5)
const commuter = ProductId(6)
const cargo_bike = ProductId(7)

// Each has its age in days, its material, its quantity and its value.
const lots: List<(Int, MaterialId, Quantity, CustomsValue)> = [
  (310, tubing, 5000, 61_500),
  (305, cells, 36_000, 104_400),
  (300, motors, 1150, 158_700),
  (298, brakes, 1800, 55_800),
  (250, cells, 32_000, 94_400),
  (215, tubing, 7500, 94_500),
  (150, motors, 480, 67_680),
  (140, brakes, 1600, 50_400),
  (120, tubing, 3600, 46_440),
  (90, cells, 24_000, 68_400),
  (30, tubing, 2200, 28_820),
  (18, motors, 400, 56_800),
]

const losses: List<(Int, Fate, MaterialId, Quantity)> = [
  (201, :scrapped, tubing, 140),
  (166, :sold, brakes, 60),
  (84, :scrapped, cells, 450),
  (47, :scrapped, tubing, 185.5),
  (39, :sold, tubing, 120),
]

fn ago(today: time.Date, days: Int) -> Day {
  Day.of(today.plus_days(-days) else panic("today is a date")) else panic("today is a Day")
}

fn recipe(take lines: List<(MaterialId, PerPiece)>) -> Recipe { Map.of_pairs(lines) }

fn add_catalog(edit book: Book, today: time.Date) {
  book.save_material(none, Material { name: "Aluminum tubing", unit: "kg", duty_rate: 15.7 })
  book.save_material(none, Material { name: "Hub motors", unit: "pcs", duty_rate: 12 })
  book.save_material(none, Material { name: "Battery cells", unit: "pcs", duty_rate: 18.4 })
  book.save_material(none, Material { name: "Disc brakes", unit: "pcs", duty_rate: 10 })
  book.save_product(none, "City bike", recipe([(tubing, 3.2), (brakes, 1)]))
  book.save_product(none, "Commuter e-bike", recipe([
    (tubing, 3.8),
    (motors, 1),
    (cells, 40),
    (brakes, 1),
  ]))
  book.save_product(none, "Cargo e-bike", recipe([
    (tubing, 7.5),
    (motors, 1),
    (cells, 78),
    (brakes, 2),
  ]))
  lighter = Change { changed_on: ago(today, 70), recipe: recipe([(tubing, 2.9), (brakes, 1)]) }
  book.change_recipe(city_bike, lighter, today)
}

fn add_arrivals(edit book: Book, today: time.Date) {
  for (age, material, quantity, value) in lots {
    duty_rate = book.materials[material].duty_rate
    reference = "IM-{4400 - age}"
    arrival = Arrival { reference, date: ago(today, age), material, quantity, value, duty_rate }
    book.save_arrival(none, arrival, today)
  }
}

// A shipment leaves every ten days, and the products take turns.
fn add_exports(edit book: Book, today: time.Date) {
  for turn in 0..30 {
    (product, usual) = [(city_bike, 120), (commuter, 90), (cargo_bike, 30)][turn % 3]
    age = 292 - turn * 10
    count = usual + usual * (turn * 7 % 5 - 2) / 10
    contents = Contents.goods(Goods { product, count, made_on: ago(today, age + 4) })
    outflow = Outflow {
      reference: "EX-{7100 + turn * 13}",
      date: ago(today, age),
      fate: :exported,
      contents,
    }

    book.save_outflow(none, outflow, today)
  }
}

fn add_losses(edit book: Book, today: time.Date) {
  for (age, fate, material, quantity) in losses {
    reference = "{if fate == :sold { "INV" } else { "SC" }}-{900 - age}"
    contents = Contents.loose(Loose { material, quantity })
    book.save_outflow(none, Outflow { reference, date: ago(today, age), fate, contents }, today)
  }
}

pub fn example_book(today: time.Date) -> Book {
  var book = Book()
  book.is_example = true
  {
    book.save_permit(Permit {
      holder: "Harbor Cycle Works",
      number: "TI-20418",
      months: 9,
      scrap_allowance: 2,
    })

    add_catalog(edit book, today)
    add_arrivals(edit book, today)
    add_exports(edit book, today)
    add_losses(edit book, today)
  } catch refusal {
    panic("the example was refused: {refusal.message}")
  }

  book
}
