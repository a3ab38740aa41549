// The text that a book is kept as in the browser, which has room for about 5 MB. An export has a
// line for each of its materials, so a return is packed to name each entry only once.
import json { Json }
import ./book { Book, with_returns, without_returns }
import ./journal { Entry }
import ./returns { Correction, Report, Return, Row }
import ./statement { Line }
import ./units { Amount, LotId }

data Label { entry: Entry, product: Text }

// A line or a correction, as the position of its label and its two amounts.
type Figures = (Size, Amount, Amount)

// Each `rest` has all but what's packed beside it.
data PackedRow { rest: Row, corrections: List<Figures>, lines: List<Figures> }
data PackedReturn { rest: Return, labels: List<Label>, rows: Map<LotId, PackedRow> }
data PackedBook { rest: Book, returns: List<PackedReturn> }

PackedBook is Json { is_saved = true }

fn line_label(line: Line) -> Label {
  entry = Entry { id: line.entry, kind: line.kind, date: line.date, reference: line.reference }
  Label { entry, product: line.product }
}

fn correction_label(it: Correction) -> Label { Label { entry: it.entry, product: "" } }

fn labels_in(rows: Map<LotId, Row>) -> Set<Label> {
  var labels = Set<Label>()
  for _, row in rows {
    for it in row.corrections { labels.add(correction_label(it)) }
    for it in row.lines { labels.add(line_label(it)) }
  }

  labels
}

fn place(labels: Set<Label>, label: Label) -> Size {
  labels.position(label) else panic("every label has been collected")
}

fn pack_row(row: Row, labels: Set<Label>) -> PackedRow {
  claim unpack_row(result, labels.keys()) == row

  PackedRow {
    rest: Row { ..row, corrections: [], lines: [] },
    corrections: row.corrections.map(
      it => (place(labels, correction_label(it)), it.reported, it.present)
    ),
    lines: row.lines.map(it => (place(labels, line_label(it)), it.amount, it.balance)),
  }
}

fn unpack_line(label: Label, amount: Amount, balance: Amount) -> Line {
  Entry { id, kind, date, reference } = label.entry
  Line { entry: id, date, kind, reference, product: label.product, amount, balance }
}

fn unpack_row(packed: PackedRow, labels: [Label]) -> Row? {
  if packed.corrections.any(it => it.0 >= labels.size)
      or packed.lines.any(it => it.0 >= labels.size) {
    return none
  }

  Row {
    ..packed.rest,
    corrections: packed.corrections.map(((at, reported, present)) => Correction {
      entry: labels[at].entry,
      reported,
      present,
    }),
    lines: packed.lines.map(((at, amount, balance)) => unpack_line(labels[at], amount, balance)),
  }
}

fn pack(filed: Return) -> PackedReturn {
  claim identical(unpack(result), some(filed))

  proof maps_go_by_entries()
  labels = labels_in(filed.report.rows)
  PackedReturn {
    rest: Return { ..filed, report: Report { ..filed.report, rows: Map() } },
    labels: labels.keys(),
    rows: pack_rows(filed.report.rows, labels),
  }
}

fn unpack(packed: PackedReturn) -> Return? {
  rows = try unpack_rows(packed.rows, packed.labels)
  Return { ..packed.rest, report: Report { ..packed.rest.report, rows } }
}

fn pack_rows(rows: Map<LotId, Row>, labels: Set<Label>) -> Map<LotId, PackedRow> {
  claim result.keys() == rows.keys()
  claim every lot, it in result { unpack_row(it, labels.keys()) == rows[lot] }

  var packed = Map<LotId, PackedRow>()
  for lot, row in rows { packed[lot] = pack_row(row, labels) }
  packed
}

fn unpack_rows(packed: Map<LotId, PackedRow>, labels: [Label]) -> Map<LotId, Row>? {
  claim (result is none) == any _, it in packed { unpack_row(it, labels) is none }
  claim if result is some(rows) {
    rows.keys() == packed.keys()
      and every lot, it in packed { rows.get(lot) == unpack_row(it, labels) }
  }

  var rows = Map<LotId, Row>()
  for lot, it in packed { rows[lot] = try unpack_row(it, labels) }
  rows
}

fn pack_book(book: Book) -> PackedBook {
  claim identical(unpack_book(result), some(book))

  PackedBook { rest: without_returns(book), returns: book.returns.map(pack) }
}

fn unpack_book(packed: PackedBook) -> Book? {
  returns = packed.returns.filter_map(unpack)
  if returns.size == packed.returns.size { with_returns(packed.rest, returns) } else { none }
}

// A book with no returns has nothing to pack.
pub fn to_text(book: Book) -> Text {
  claim if book.returns.is_empty() {
    json.try_decode<Book>(result) == book
  } else {
    json.try_decode<PackedBook>(result) == pack_book(book)
  }

  if book.returns.is_empty() { json.encode(book) } else { json.encode(pack_book(book)) }
}

// This also reads a plain book, as a backup is, and as every book was before returns were packed.
pub fn from_text(text: Str) -> Book? {
  unpack_book(json.try_decode<PackedBook>(text) else return json.try_decode<Book>(text))
}
