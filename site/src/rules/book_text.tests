import ./entries { Arrival, Outflow }
import ./fixtures {
  arrival, cart, carts, convert, file, receive, resize_inv_1, send, workshop, yard_with_r_1,
}
import ./permit { Permit }
import ./recipes { Material }

type Parts = Int where 1 <= it <= 40
type Exports = Int where 1 <= it <= 60
type NameSize = Int where 1 <= it <= 80

// Only draws grow as exports times materials. So each return may name a lot or an entry once, but
// has room for no more than a few numbers in each draw or correction.
test "a return takes 30 bytes a draw, however long the names are" (
  parts: Parts,
  exports: Exports,
  name_size: NameSize,
) {
  name = "x".repeat(name_size)
  var book = workshop()
  materials = List.filled_by(parts, i => {
    book.save_material(none, Material { name: "{name}{i}", unit: "pcs", duty_rate: 10 })
  })

  book.save_product(cart, "Cart {name}", Map.of(materials, id => (id, 1)))
  for material in materials {
    receive(edit book, Arrival { ..arrival("2026-01-01", material, 9999), reference: "IM{name}" })
  }

  for i in 0..exports {
    send(edit book, Outflow { ..carts("2026-03-01", 100), reference: "{name}{i}" })
  }

  room =
    300 + (parts * 360 + exports * 130) + (parts + exports) * 3 * name_size + parts * exports * 30
  for (reference, last_day) in [("R-1", "2026-03-31"), ("R-2", "2026-06-30")] {
    before = to_text(book).size
    file(edit book, reference, last_day)
    expect to_text(book).size - before <= room
    expect json.encode(from_text(to_text(book))) == json.encode(book)

    // Every lot now expires before the exports, so the second return corrects each draw.
    book.save_permit(Permit { months: 1 })
  }

  expect book.returns[1].report.rows.all((_, row) => row.corrections.size == exports)
}

test "a book reads back with its corrections and conversions, whether it was packed or not" {
  var book = yard_with_r_1()
  resize_inv_1(edit book, 40)
  convert(edit book, 1000, 1, "t")
  file(edit book, "R-2", "2026-09-30")
  expect from_text(to_text(book)) == book and from_text(json.encode(book)) == book

  // An older page must refuse it, and not open it without its returns.
  expect json.try_decode<Book>(to_text(book)) is none
}

test "a packed book is damaged if a line has no label, or its periods don't join" {
  var book = yard_with_r_1()
  file(edit book, "R-2", "2026-09-30")
  (sound, damaged) = each(
    ("[1,-500.0000,", "[4,-500.0000,"),
    ("[1,-500.0000,", "[-1,-500.0000,"),
    (`"after":"2026-08-31"`, `"after":"2026-08-30"`),
    ("2026-09-30", "2026-08-31"),
  )
  expect to_text(book).contains(sound) and from_text(to_text(book).replace(sound, damaged)) is none
}
