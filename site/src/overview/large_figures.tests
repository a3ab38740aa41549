// Whether the overview's figures are whole and on the screen, in Chromium.
import test_tabs { BrowserTab, css, open_blank_tab }
import ../helpers { cart_works, open_book, totals }
import ../rules/book { Book }
import ../rules/entries { Arrival }
import ../rules/fixtures {
  arrival, convert, far_future, file, im_1, im_2, im_w, receive, resize_lot, steel, workshop,
  yard_with_wheels,
}
import ../rules/permit { Permit }
import ../rules/units { Amount, Money }

with test_tabs

fn expect_on_screen(tab: BrowserTab, selector: Str, width: Int) {
  for box in tab.bounding_boxes(css(selector)) {
    expect 0.0 <= box.x and box.x + box.width <= F64(width)
  }
}

fn expect_totals_whole(tab: BrowserTab, width: Int) {
  tab.resize(width, 800)
  expect not tab.overflows_horizontally(css("html"))
  expect not tab.overflows_horizontally(css(".totals, .totals *"))
  expect_on_screen(tab, ".totals dd", width)
}

fn expect_scale_whole(tab: BrowserTab, width: Int) {
  tab.resize(width, 800)
  expect_on_screen(tab, ".grid-line span, .month", width)
}

fn in_rupiah() -> Book {
  var book = yard_with_wheels()
  book.save_permit(Permit { ..book.permit, currency: "IDR" })
  for lot in [im_1, im_2, im_w] {
    was = copy book.arrivals[lot]
    book.save_arrival(lot, Arrival { ..was, value: was.value * 16_000_000 }, far_future())
  }

  book
}

test "totals in rupiah are whole" {
  set_time_limit(120s)
  tab = open_book(in_rupiah())
  expect totals(tab) == [
    "IDR 0.00",
    "IDR 22,720,000,000.00",
    "IDR 1,600,000,000.00",
    "IDR 0.00",
    "IDR 9,280,000,000.00",
  ]
  for width in [390, 700, 1024] { expect_totals_whole(tab, width) }
}

test "a scale in grams is whole" {
  set_time_limit(120s)
  var book = in_rupiah()
  resize_lot(edit book, im_2, 1_000_000)
  convert(edit book, 1, 1000, "g")
  tab = open_book(book)
  for width in [390, 700, 1024] { expect_scale_whole(tab, width) }
}

fn open_in(language: Str, book: Book) -> BrowserTab {
  open_book(book).close()
  tab = open_blank_tab()
  tab.set_language(language)
  tab.visit("/")
  tab
}

// Each of the five totals has this many digits before the point, and so has what's been paid.
fn with_totals_of(digits: Int) -> Book {
  var book = cart_works()
  book.save_permit(Permit { ..book.permit, currency: "MWK" })
  for lot, was in copy book.arrivals {
    cents = if was.reference == "IM-A" { 10.pow(14) } else { was.value.units * 30_000_000 }
    value = Money.units(cents / 10.pow(12 - digits))
    book.save_arrival(lot, Arrival { ..was, value, duty_rate: 100 }, far_future())
  }

  file(edit book, "R-1", "2027-02-28")
  book.settle_return(copy book.returns[0], true)
  book
}

test "totals of any length are whole at any width" {
  set_time_limit(300s)
  (language, digits) =
    each(("en", 4), ("en", 6), ("en", 8), ("en", 10), ("en", 12), ("de", 12), ("en-IN", 12))
  tab = open_in(language, with_totals_of(digits))
  expect totals(tab).all(total => total.bytes.count(it => it.is_digit()) == digits + 2)
  for width in [390, 430, 520, 640, 641, 700, 820, 960, 961, 1024, 1150, 1280, 1920] {
    expect_totals_whole(tab, width)
  }
}

// The peak is 1.2 times a power of ten, in as many lots as that takes.
fn with_stock_of(power: Int) -> Book {
  var book = workshop()
  lots = if power == 11 { 120 } else { 12 }
  quantity = Amount.units(12 * 10.pow(power + 3) / lots)
  for i in 0..lots {
    receive(edit book, Arrival { ..arrival("2027-01-01", steel, quantity), reference: "IM-{i}" })
  }

  book
}

test "a scale of any size is whole at any width" {
  set_time_limit(300s)
  (language, power) = if each(true, false) {
    ("en", each(-3..=11))
  } else {
    (each("de", "es", "ru", "sw"), each(5, 11))
  }

  tab = open_in(language, with_stock_of(power))
  for width in [390, 700, 1024] {
    expect_scale_whole(tab, width)
    expect not tab.overflows_horizontally(css("html"))
  }
}
