import ./entries { Arrival, Outflow }
import ./fixtures { arrival, cart, carts, file, receive, send, workshop }
import ./permit { Permit }
import ./recipes { Material }

type Parts = Int where 1 <= it <= 40
type Exports = Int where 1 <= it <= 60
type NameSize = Int where 1 <= it <= 80

// Only draws grow as exports times materials. So each return may name a lot or an entry once, but
// has room for no more than a few numbers in each draw or correction.
test "a return takes 30 bytes a draw, however long the names are" (
  parts: Parts,
  exports: Exports,
  name_size: NameSize,
) {
  name = "x".repeat(name_size)
  var book = workshop()
  materials = List.filled_by(parts, i => {
    book.save_material(none, Material { name: "{name}{i}", unit: "pcs", duty_rate: 10 })
  })

  book.save_product(cart, "Cart {name}", Map.of(materials, id => (id, 1)))
  for material in materials {
    receive(edit book, Arrival { ..arrival("2026-01-01", material, 9999), reference: "IM{name}" })
  }

  for i in 0..exports {
    send(edit book, Outflow { ..carts("2026-03-01", 100), reference: "{name}{i}" })
  }

  room =
    300 + (parts * 360 + exports * 130) + (parts + exports) * 3 * name_size + parts * exports * 30
  for (reference, last_day) in [("R-1", "2026-03-31"), ("R-2", "2026-06-30")] {
    before = to_text(book).size
    file(edit book, reference, last_day)
    expect to_text(book).size - before <= room

    // Every lot now expires before the exports, so the second return corrects each draw.
    book.save_permit(Permit { months: 1 })
  }

  expect book.returns[1].report.rows.all((_, row) => row.corrections.size == exports)
}
