// A small book for the page tests, whose figures have been worked out by hand. A test's clock
// starts on March 1, 2027.
import json
import test_tabs { BrowserTab, TestFile, css, open_tab, role }
import ./rules/book { Book }
import ./rules/entries { Arrival, Outflow }
import ./rules/fixtures { arrival, carts, loose_steel, receive, send, steel, wheels, workshop }
import ./rules/permit { Permit }

// The pace is two carts a day, which is 5 kg of steel. 5% of a lot may be scrapped free of duty.
//
//   Lot   Id  Duty a unit  Deadline     So far                       Left
//   IM-A  4   $1           28 days ago  10 kg sold                   90 kg
//   IM-B  5   $2           in 10 days   450 kg exported              150 kg
//   IM-C  6   $3           in 40 days   20 kg scrapped, 15 are free  280 kg
//   IM-D  7   $4           in 130 days                               200 kg
//   IM-W  8   $0.50        in 92 days   720 wheels exported          none
pub fn cart_works() -> Book {
  var book = workshop()
  book.save_permit(Permit { ..book.permit, holder: "Cart Works", scrap_allowance: 5 })
  receive(edit book, Arrival {
    ..arrival("2026-08-01", steel, 100, value: 1000),
    reference: "IM-A",
  })

  receive(edit book, Arrival {
    ..arrival("2026-09-11", steel, 600, value: 12_000),
    reference: "IM-B",
  })

  c = receive(edit book, Arrival {
    ..arrival("2026-10-10", steel, 300, value: 9000),
    reference: "IM-C",
  })

  receive(edit book, Arrival {
    ..arrival("2027-01-09", steel, 200, value: 8000),
    reference: "IM-D",
  })

  receive(edit book, Arrival {
    ..arrival("2026-12-01", wheels, 720, value: 3600),
    reference: "IM-W",
  })

  send(edit book, Outflow { ..carts("2027-02-14", 180, made_on: "2027-02-10"), reference: "EX-1" })
  send(edit book, Outflow { ..loose_steel("2027-02-15", :scrapped, 20, lot: c), reference: "SC-1" })
  send(edit book, Outflow { ..loose_steel("2027-02-16", :sold, 10), reference: "INV-1" })
  book
}

pub fn open_book(book: Book, address: Str = "/") -> BrowserTab {
  tab = open_tab("/")
  tab.store(:unsent, "book", json.encode(book))
  tab.visit(address)
  tab
}

pub fn open_file(tab: BrowserTab, contents: [u8]) {
  tab.add_file("backup.json", "application/json", contents)
  tab.type(css("input[type=file]"), "backup.json")
}

// Presses a button, and gives the file that it downloads.
pub fn download(tab: BrowserTab, button: Str) -> TestFile {
  earlier = tab.downloads().size
  tab.click(button)
  tab.downloads()[earlier]
}

// The notice of unsaved changes has a button with the same label.
pub fn backup_of(tab: BrowserTab) -> TestFile {
  tab.click("Permit")
  download(tab, css("section button", text: "Download a backup"))
}

pub fn says_unsaved(tab: BrowserTab) -> Bool {
  tab.texts(css("main [role=alert]")).any(it => it.contains("unsaved changes"))
}

// The duty that's at risk, overdue, payable, on track and cleared, as the overview shows it.
pub fn totals(tab: BrowserTab) -> List<Text> { tab.texts(css(".totals dt + dd")) }

pub fn column(tab: BrowserTab, number: Int) -> List<Text> {
  tab.texts(css("main tbody tr > :nth-child({number})"))
}

pub fn previewed(tab: BrowserTab) -> List<Text> {
  (terms, values) = (tab.texts(css(".preview dt")), tab.texts(css(".preview dd")))
  List.filled_by(terms.size, i => "{terms[i]}: {values[i]}")
}

// Each `begin` step fills a form in, and leaves it open.
pub fn begin_arrival(tab: BrowserTab, reference: Str, material: Str, quantity: Str, value: Str) {
  tab.click("Arrival")
  tab.type("Declaration number", reference)
  tab.type("Material", material)
  tab.type("Quantity", quantity)
  tab.type("Customs value", value)
}

// A field that isn't given is left as the form has it.
pub fn begin_export(
  tab: BrowserTab,
  reference: Str,
  pieces: Int?,
  made_on: Str? = none,
  date: Str? = none,
) {
  tab.click("Export")
  tab.type("Reference", reference)
  if date is some(day) { tab.type("Date", day) }
  tab.type("Product", "Cart")
  if pieces is some(count) { tab.type("Pieces", "{count}") }
  if made_on is some(day) { tab.type("Made on", day) }
}

// `kind` is the button that opens the form, such as "Local sale".
pub fn begin_loose_steel(tab: BrowserTab, kind: Str, reference: Str, quantity: Str) {
  tab.click(kind)
  tab.type("Reference", reference)
  tab.type("Contents", "Unused material")
  tab.type("Material", "Steel")
  tab.type("Quantity", quantity)
}

pub fn begin_recipe_change(tab: BrowserTab, date: Str, steel_in_each: Str) {
  tab.click("Recipes")
  tab.click("Change the recipe for Cart")
  tab.type("Changed on", date)
  tab.type("Amount 1", steel_in_each)
}

pub fn begin_conversion(tab: BrowserTab, from: Str, to: Str, unit: Str, material: Str = "Steel") {
  tab.click("Recipes")
  tab.click("Convert {material}")
  tab.type("New unit", unit)
  tab.type("This many", from)
  tab.type("Make this many", to)
}

pub fn convert(tab: BrowserTab, from: Str, to: Str, unit: Str, material: Str = "Steel") {
  begin_conversion(tab, from, to, unit, material: material)
  tab.click("Convert")
  expect not tab.is_visible(role(:dialog))
}

// What the log shows beside each outflow, the last to leave first.
pub fn draws(tab: BrowserTab) -> List<Text> {
  tab.visit("/log")
  tab.texts(css(".chip")).filter(chip => not chip.starts_with("Due out"))
}

// The duty that's overdue, payable and cleared.
pub fn duty(tab: BrowserTab) -> (Text, Text, Text) {
  tab.visit("/")
  shown = totals(tab)
  (shown[1], shown[2], shown[4])
}

// The rows of a table in a draft or a return, with a bar between cells.
pub fn sheet(tab: BrowserTab, section: Str) -> List<Text> {
  width = tab.count(css(".{section} thead th"))
  if width == 0 { return [] }
  tab.texts(css(".{section} tbody td")).chunks(width).map(cells => cells.join(" | "))
}

pub fn open_draft(tab: BrowserTab, last_day: Str) {
  tab.click("Returns")
  tab.type("Last day", last_day)
}

pub fn file_as(tab: BrowserTab, reference: Str) {
  tab.type("Return reference", reference)
  tab.click("File the return")
}

pub fn file_r_1(tab: BrowserTab) {
  open_draft(tab, "2026-08-31")
  file_as(tab, "R-1")
}

pub fn open_return(tab: BrowserTab, reference: Str) {
  tab.click("Returns")
  tab.click(reference)
}

// Opens an entry's form in the log, and types in one of its fields.
pub fn retype(tab: BrowserTab, entry: Str, field: Str, text: Str) {
  tab.click("Log")
  tab.click("Edit {entry}")
  tab.type(field, text)
}

// What the overview says of the lots with corrections waiting.
pub fn waiting(tab: BrowserTab) -> Text? {
  tab.click("Overview")
  tab.texts(css(".waiting")).first().map(notice => Text(notice.cut_text(" corrections").0))
}
