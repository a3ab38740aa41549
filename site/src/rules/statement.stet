// A lot's draws with a running balance, as customs would ask to see them.
import csv
import time
import ./book { Book }
import ./journal { EntryId, Kind, kind_of }
import ./lots { Draw, Lot }
import ./units { Amount }

pub data Line {
  entry: EntryId,
  date: time.Date,
  kind: Kind,
  reference: Text,
  product: Text,
  amount: Amount,
  balance: Amount,
}

// The draws run by their entries' dates and then as they were logged, which needn't be the order in
// which they drew on the lot.
fn by_date(lot: Lot) -> List<Draw> {
  claim is_permutation(result, lot.draws)
  claim every later in 0..result.size {
    every earlier in 0..later {
      (a, b) = (result[earlier].need, result[later].need)
      a.date < b.date or (a.date == b.date and Int(a.outflow) <= Int(b.outflow))
    }
  }

  lot.draws.sorted_by(it => (it.need.date.day_number(), Int(it.need.outflow)))
}

spec fn is_line_for(book: Book, line: Line, draw: Draw) -> Bool {
  outflow = book.outflows.get(draw.need.outflow) else return false
  line.entry == :outflow(draw.need.outflow)
    and line.amount == -draw.amount
    and line.date == outflow.date
    and line.reference == outflow.reference
    and line.kind.fate == some(outflow.fate)
}

// The first line is the arrival, and each draw then has a negative one.
pub fn statement(book: Book, lot: Lot) -> List<Line> {
  claim result.size == lot.draws.size + 1
  claim result[0].entry == :arrival(lot.id)
    and result[0].kind == :arrival
    and result[0].date == lot.arrival.date
    and result[0].reference == lot.arrival.reference
    and result[0].amount == lot.arrival.quantity
  claim every at, draw in by_date(lot) { is_line_for(book, result[at + 1], draw) }

  // The balance runs from line to line. It's never overdrawn, and ends at what remains.
  claim result[0].balance == lot.arrival.quantity
  claim every at in 1..result.size {
    result[at].balance == result[at - 1].balance + result[at].amount
  }

  claim every line in result { line.balance >= 0 }
  claim result[result.size - 1].balance == lot.remaining

  var balance: Amount = lot.arrival.quantity
  (date, reference) = (lot.arrival.date, lot.arrival.reference)
  var lines: List<Line> = [
    Line {
      entry: :arrival(lot.id),
      date,
      kind: :arrival,
      reference,
      product: "",
      amount: balance,
      balance,
    },
  ]
  draws = by_date(lot)
  for done, draw in draws {
    invariant balance == lot.remaining + draws[done..].sum(it => it.amount)
    invariant lines.size == done + 1 and lines[done].balance == balance

    outflow = book.outflows[draw.need.outflow]
    balance -= draw.amount
    lines.push(Line {
      entry: :outflow(draw.need.outflow),
      date: outflow.date,
      kind: kind_of(outflow.fate),
      reference: outflow.reference,
      product: if outflow.contents is :goods(goods) {
        book.products[goods.product].name
      } else {
        ""
      },
      amount: -draw.amount,
      balance,
    })
  }

  lines
}

// The statements of all these lots, one after another, for a spreadsheet.
pub fn statements_csv(book: Book, lots: [Lot]) -> Text {
  var out =
    csv.Writer.for_people(',', [:words, :words, :words, :general, :general, :words, :words, :words])
  out.write_row([
    "Lot", "Material", "Unit", "Deadline", "Date", "Kind", "Reference", "Product", "Amount",
    "Balance",
  ])
  for lot in lots {
    material = book.materials[lot.arrival.material]
    for it in statement(book, lot) {
      out.write_row([
        lot.arrival.reference,
        material.name,
        material.unit,
        "{lot.deadline}",
        "{it.date}",
        "{it.kind.label}",
        it.reference,
        it.product,
        "{it.amount}",
        "{it.balance}",
      ])
    }
  }

  // Excel needs this mark to read the file as UTF-8.
  "\u{feff}{out.take_text()}"
}

// A statement's lines up to a day add up to the balance on the last of them. So a return never
// closes a lot below zero.
pub proof fn lines_add_up_to_the_balance(book: Book, lot: Lot, day: time.Date) {
  require every draw in lot.draws { book.outflows.get(draw.need.outflow)?.date == draw.need.date }
  claim statement(book, lot).filter(it => it.date <= day).sum(it => it.amount.units)
    == (statement(book, lot).last_where(it => it.date <= day)?.balance else 0).units

  (lines, draws) = (statement(book, lot), by_date(lot))

  // The lines are in the order of their dates, since the draws are and none is before the arrival.
  prove every at in 1..lines.size {
    lines[at].date == draws[at - 1].need.date and lines[0].date <= lines[at].date
  } by {
    prove lot.draws.has(draws[at - 1]) and is_line_for(book, lines[at], draws[at - 1])
  }

  balance_by(lines, day)
}

proof fn balance_by(lines: [Line], day: time.Date) {
  require every later in 0..lines.size {
    every earlier in 0..later { lines[earlier].date <= lines[later].date }
  }

  require every at, it in lines {
    it.balance.units == it.amount.units + if at == 0 { 0 } else { lines[at - 1].balance.units }
  }

  claim lines.filter(it => it.date <= day).sum(it => it.amount.units)
    == (lines.last_where(it => it.date <= day)?.balance else 0).units

  if lines.size > 0 { balance_by(lines[..lines.size - 1], day) }
}
