// Whether the overview's figures are whole and on the screen, in Chromium.
import test_tabs { BrowserTab, css }
import ../helpers { open_book, totals }
import ../rules/book { Book }
import ../rules/entries { Arrival }
import ../rules/fixtures { convert, far_future, im_1, im_2, im_w, resize_lot, yard_with_wheels }
import ../rules/permit { Permit }

with test_tabs

fn expect_on_screen(tab: BrowserTab, selector: Str, width: Int) {
  for box in tab.bounding_boxes(css(selector)) {
    expect 0.0 <= box.x and box.x + box.width <= F64(width)
  }
}

fn expect_totals_whole(tab: BrowserTab, width: Int) {
  tab.resize(width, 800)
  expect not tab.overflows_horizontally(css("html"))
  expect not tab.overflows_horizontally(css(".totals, .totals *"))
  expect_on_screen(tab, ".totals dd", width)
}

fn expect_scale_whole(tab: BrowserTab, width: Int) {
  tab.resize(width, 800)
  expect_on_screen(tab, ".grid-line span, .month", width)
}

fn in_rupiah() -> Book {
  var book = yard_with_wheels()
  book.save_permit(Permit { ..book.permit, currency: "IDR" })
  for lot in [im_1, im_2, im_w] {
    was = copy book.arrivals[lot]
    book.save_arrival(lot, Arrival { ..was, value: was.value * 16_000_000 }, far_future())
  }

  book
}

test "totals in rupiah are whole" {
  set_time_limit(120s)
  tab = open_book(in_rupiah())
  expect totals(tab) == [
    "IDR 0.00",
    "IDR 22,720,000,000.00",
    "IDR 1,600,000,000.00",
    "IDR 0.00",
    "IDR 9,280,000,000.00",
  ]
  for width in [390, 700, 1024] { expect_totals_whole(tab, width) }
}

test "a scale in grams is whole" {
  set_time_limit(120s)
  var book = in_rupiah()
  resize_lot(edit book, im_2, 1_000_000)
  convert(edit book, 1, 1000, "g")
  tab = open_book(book)
  for width in [390, 700, 1024] { expect_scale_whole(tab, width) }
}
