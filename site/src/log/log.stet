// The running log, with the lots that each entry drew on.
import fields
import locale
import time
import extra/data_table { DataTable, FilterOption }
import ../desk
import ../desk/changes
import ../forms/entry_dialog { AddButtons, edit_entry }
import ../forms/form_parts { RowButtons }
import ../shell { Shell }
import ../words
import ../rules/journal { Entry, EntryId, Kind, newest_first }
import ../rules/ledger { Match, Shortfall }

// The fields that the table sorts, filters and searches by.
data Row { position: Int, date: time.Date, kind: Kind, reference: Text, contents: Text, lots: Text }
Row is fields.Fields

live entries = newest_first(desk.book)
live matches = desk.ledger.matches()

fn matches_of(id: EntryId) -> List<Match> {
  if id is :outflow(outflow) { @matches.get(outflow) else [] } else { [] }
}

fn contents_of(id: EntryId) -> Text {
  match id {
    :arrival(lot) => words.stock(desk.book.arrivals[lot].quantity, desk.book.arrivals[lot].material)
    :outflow(outflow) => words.contents(desk.book.outflows[outflow].contents)
  }
}

fn row_of(position: Int, entry: Entry) -> Row {
  lots = matches_of(entry.id).map(it => desk.book.arrivals[it.lot].reference).join(" ")
  Row {
    position,
    date: entry.date,
    kind: entry.kind,
    reference: entry.reference,
    contents: contents_of(entry.id),
    lots,
  }
}

view Log(edit unmatched: Bool = false) at "/log" in Shell {
  live short = desk.ledger.short_outflows()
  live rows = List.filled_by(@entries.size, i => row_of(i, @entries[i])).filter(row => {
    not @unmatched or (@entries[row.position].id is :outflow(id) and @short.has(id))
  })

  live kinds = Kind.all.map(kind => FilterOption { value: kind.name, label: kind.label })
  live columns = [
    data_table.column("reference", "Reference"),
    data_table.column("date", "Date"),
    data_table.column("kind", "Kind", options: @kinds),
    data_table.column("contents", "Contents", cell_class: "wrap"),
    data_table.column("lots", "Lots", sortable: false, cell_class: "wrap"),
    data_table.actions_column("Actions", width: 96),
  ]
  live table = data_table.table(@rows, row => "{@entries[row.position].id.number()}", @columns)

  <title>"Log · Drawdown"</title>
  <header>
    <hgroup>
      <h1>"Log"</h1>
      <p>
        "Entries that name a lot take their material first, by date. The others share what's left in the order that their material was used, which for goods is the day of making. So an entry can redraw one that left before it."
      </p>
    </hgroup>
    <AddButtons/>
  </header>
  <DataTable
    table={@table}
    label="Log"
    empty={
      if @unmatched { "Every entry is fully matched." } else { "Nothing has been logged yet." }
    }
  >
    view filters() {
      <label>
        <input type="checkbox" checked={edit @unmatched}/>"Only unmatched ({@short.size})"
      </label>
    }
    view cell(row, field) {
      entry = @entries.get(row.position) else return
      match field {
        "date" => "{locale.date(entry.date)}"
        "kind" => <span class="kind part-{entry.kind.name}">
          <span class="swatch"></span>{entry.kind.label}
        </span>
        "contents" => <EntryContents entry={entry}/>
        "lots" => <EntryLots id={entry.id}/>
        "actions" => <RowButtons
          name={entry.reference}
          on.edit={edit_entry(entry.kind, entry.id)}
          on.remove={remove(entry.id, entry.reference)}
        />
        else => "{@table.cell_text(row, field)}"
      }
    }
  </DataTable>
}

view EntryContents(entry: Entry) {
  <span class="two-lines contents">
    "{contents_of(entry.id)} "
    match entry.id {
      :arrival(lot) => {
        arrival = desk.book.arrivals[lot]
        <small>"{words.money(arrival.value)} at {words.rate(arrival.duty_rate)}"</small>
      }
      :outflow(id) => if desk.book.outflows[id].contents is :goods(goods)
          and goods.made_on is some(date) {
        <small>"made {locale.date(date)}"</small>
      }
    }
  </span>
}

view EntryLots(id: EntryId) {
  <span class="chips">
    match id {
      :arrival(lot) => <a class="chip" href="/lots/{Int(lot)}">
        "Due out {locale.date(desk.book.deadline(desk.book.arrivals[lot]))}"
      </a>
      :outflow(outflow) => {
        for it in matches_of(id) key it.lot {
          arrival = desk.book.arrivals[it.lot]
          <a
            class="chip"
            href="/lots/{Int(it.lot)}"
            data-tip={desk.book.materials[arrival.material].name}
          >
            <b>{arrival.reference}</b>" {words.quantity(it.amount, arrival.material)}"
          </a>
        }
        for short in desk.ledger.shortfalls_of(outflow) key short.need.material {
          <span class="chip unmatched">
            "No lot for {words.stock(short.amount, short.need.material)}"
          </span>
        }
      }
    }
  </span>
}

fn remove(id: EntryId, reference: Str) {
  changes.submit_or_explain("Removed {reference}.", book => match id {
    :arrival(lot) => book.remove_arrival(lot)
    :outflow(outflow) => book.remove_outflow(outflow)
  })
}
