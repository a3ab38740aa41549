import ./entries { Loose }
import ./fixtures {
  arrival, carts, far_future, loose_steel, receive, send, steel, wheels, workshop,
}

test "an entry that gains one material and loses another is left short" {
  var book = workshop()
  receive(edit book, arrival("2026-01-10", steel, 100))
  receive(edit book, arrival("2026-01-10", wheels, 160))
  sale = loose_steel("2026-02-01", :sold, 90)
  sold = send(edit book, sale)
  exported = send(edit book, carts("2026-03-01", 40))
  one_wheel = Outflow { ..sale, contents: :loose(Loose { material: wheels, quantity: 1 }) }
  expect preview(book, replay(book), sold, one_wheel, far_future())?.redrawn
    == [Redrawn { id: exported, is_left_short: true }]
}

test "an entry that has nothing left to lose isn't named" {
  var book = workshop()
  receive(edit book, arrival("2026-01-10", steel, 100))
  partly = send(edit book, loose_steel("2026-03-01", :sold, 150))
  send(edit book, loose_steel("2026-03-02", :sold, 10))
  scrap = loose_steel("2026-02-01", :scrapped, 1)
  expect preview(book, replay(book), none, scrap, far_future())?.redrawn
    == [Redrawn { id: partly, is_left_short: true }]
}
