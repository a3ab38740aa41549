# Temporary Import Drawdown

A customs clerk's running log for a temporary import permit. It matches each export to the lots of
duty-free material inside it, projects what's left at the recent export pace, and shows which lots
will overstay, the duty at risk, and how many more finished goods would clear each one.

It's a web page with no server, written in Stet, whose pages are experimental. It has only been
tried in Chromium. It follows no one country's customs code, so check the choices below against
your permit.

    stet run --watch    # serves it at http://127.0.0.1:8080, and needs Node 22.15 or later
    stet release        # writes the site to site/dist

A host has to serve the site at its top, and answer addresses such as /log with index.html.

## Using it

It opens on an example. Press **Start your own book** when you've had a look.

- **Permit** has the terms, and the backups. The book is kept in this browser alone, and holds one
  permit. If the saved book can't be read, the page offers it for download and changes nothing until
  you agree to replace it here.
- **Recipes** has the materials, and how much of each goes into one piece of each product. A
  material's **Convert** button puts it in another unit. Editing its unit only renames that, and is
  refused once a lot of it has been reported.
- **Arrival, Export, Scrap** and **Local sale** (or the keys A, E, S and L) log an entry. The form
  shows which lots it will draw on as you type. It also names the other entries whose draws would
  change, and marks as "left short" those that would have more of any material unmatched. It names
  five at most, the marked ones first and otherwise by date, and counts the rest.
- **Overview** has the duty, a chart of each material's stock, a slider that tries another pace, and
  the lots. A lot's own screen says what would clear it, and prints as its statement.
- **Log** lists every entry with its lots. Any entry can be edited or removed, and the last 50
  changes can be undone until the page is reloaded or another tab saves. That includes replacing the
  book.
- **Returns** drafts the return for customs up to the last day that you pick, and files it. A filed
  return has its own screen, where it's printed, downloaded, marked settled or withdrawn. If the book
  drifts from what was reported, the overview says so and the next return carries the corrections.

If a change can't be saved, it stays on show, and every screen says that the book has unsaved changes.
That notice can't be dismissed, and isn't printed. It offers a backup that has those changes, and a
reload or closing the tab asks first. It goes once the book on show is the saved one. Each change tries
again to save the whole book, so make room and carry on. If another tab has saved meanwhile, this one
won't save over its work. To keep this one's instead, download the backup, reload, and open it.

A link, Back or a reload asks before it drops what's been typed in a form. Cancel and Escape don't. A
draft's last day is kept in the address instead.

### How much a book can hold

Chromium keeps 5.2 MB of text for a site. An entry takes about 0.1 kB. A return takes about as much
again for each entry in it, 0.2 kB for each lot, and 25 bytes for each draw or correction.

This was measured on a factory with 30 materials to a recipe, and 30 lots and 180 exports a quarter.
With eight quarterly returns its book is 1.5 MB. It's kept with 28 returns, which is seven years and
151,200 draws, and the 29th can't be saved. By then, opening it or logging an entry takes about a
second, and filing under two. A backup isn't packed as the saved book is, so that one's is 23 MB.

When a book reaches the limit, download the backup that the notice offers, and keep it as the record.
It has everything, and opens for reading and printing, though it's too large to be saved again. Then
start an empty book, enter the terms and recipes, and log what remains of each open lot, with its own
arrival date and its share of the customs value. The page doesn't carry these over, and the new book's
first return lists them as arrivals.

## The rules

1. An export never draws on material that arrived after it, or had already expired.
2. Every imported unit is exactly one of remaining, exported, scrapped or sold locally.
3. A changed recipe applies only to goods made after the change. The limit is that a product's recipe
   can be edited while it has no goods in the log and no change recorded. That corrects a mistake, and
   also applies to goods already made, since the page can't know what's in the warehouse. The form
   says so, and that a real change belongs under "Change the recipe".
4. No other way of sharing out the eligible lots would leave less of a material unmatched.
5. An entry that names a lot never loses any of it to an entry that names none.
6. A filed return never changes, apart from being settled or withdrawn.
7. The filed returns and the draft together report each unit and each cent once. Each lot closes at
   its statement's balance on the last day, and its duties add up to what's payable by then.
8. Returns never move a draw.
9. Converting a material moves no draw. Each entry takes as much material as before from the same
   lots, and has as much unmatched.
10. Converting straight back gives the amounts that the book had.
11. The page never shows an unsaved change without saying that it's unsaved.
12. A number entered for one unit is never saved in another without the clerk being told first.
13. Editing a unit or the currency never changes what a filed amount stands for.

The brief leaves these open, and this is what the page does.

- **Deadlines.** A lot may be exported up to and including the day of its deadline. That's the
  permit's months after it arrived, or the permit's end if that's sooner. A special deadline on a lot
  overrides both. A lot can't arrive after the permit's end, and the end can't be moved to before an
  arrival.
- **Named lots.** Entries that name a lot take their material first, whatever their fate, by date and
  then as logged. That's so even if an export is then left short, since the clerk has said where that
  material went. Such an entry never draws on another lot, and holds nothing of one that it isn't
  eligible for.
- **Order.** The other entries share what's left, in the order of the day that it was used. For
  finished goods, whatever their fate, that's the day of making. For unused material it's the entry's
  date. Ties go to the earlier date, and then to the entry that was logged first. Each draws on the
  earliest deadline first. Of lots with one deadline, the first to arrive goes first, and then the
  first to be logged. So an entry can move the draws of one that left before it. A book saves its
  entries and not their draws, so every saved book follows this order.
- **Statements** run by the entry's date and then the order logged, and so does their balance. The
  log, the chart and the pace go by the entry's date too.
- **The day of making.** Goods can't draw on a lot that arrived after they were made. Goods that were
  made on the very day of a recipe's change keep the old recipe. With no day of making, they count as
  made on the day that they left. They can't be made after it, and a saved book or a backup that says
  so is treated as damaged.
- **Changing a recipe.** Each change is a whole recipe, and alters no later change. The form's lines
  start from the recipe that goods made the day after its date have now. They follow the date until
  you edit, add or remove a line, and from then on stay as they stand. A blank date leaves them alone.
  The form lists each material in which they differ from that recipe, with both amounts. If none does,
  it says so and can still be saved. A line that's unfinished or repeated isn't compared until it's
  mended, and there's no list while the date is blank. It counts the logged entries whose recipe would
  differ, which is none while the list has no material.
- **Shortfalls.** An entry that the eligible lots can't cover is still logged, since goods may hold
  local material too. The rest is flagged as unmatched, and neither clears nor owes any duty. So a
  local sale that names a lot it isn't eligible for owes nothing, and no return mentions it.
- **Expired lots** still count as remaining, and are shown as overdue. Only scrap, a local sale or an
  extension resolves one.
- **Duty** is the customs value times the rate, shared out by quantity. It's payable on local sales,
  and on scrap that's over the allowance or after the deadline. Penalties and interest aren't
  recorded, and a payment only as a settled return.
- **The pace** is each product's exports over the last 90 days, or the period that you set. A younger
  log is averaged over its own age, but at least 30 days. The forecast assumes that future goods are
  newly made, by the latest recipes. Logging an export raises the pace too.
- **Goods to clear a lot** are on top of the pace, and include what the unexpired lots ahead of it
  need, since those would take the exports first. They go by the recipe for goods made on the lot's
  last day. The pieces that would clear it today go by today's, which differs on the day of a change.
  The count is the least that's enough today, so fewer may do once the lots ahead have expired.
- **The chart** goes by the stock at each day's end. If a material has none in its period, it says so.
- **Large figures** on the overview are never shortened. From 390 px wide, its totals and the chart's
  scale are whole and on the screen, up to twelve digits before the point.
- **Quantities** in a form, a recipe's included, have no needless zeros. The exception is when two tabs
  change the same quantity, where the other tab's is offered with all four decimals.
- Nothing can be dated after today, and an entry that's the same as another in every field is refused.
  References that differ only in case, or in the spaces round them, count as the same.
- **A backup** with dates after today, or with repeated entries, opens all the same, since refusing it
  would lock out a clerk whose clock or time zone is behind. They aren't pointed out and count as they
  stand, so a lot can be
  forecast to clear before it arrives.
- **A damaged book's** message doesn't name the entry at fault. It only offers the saved text.

### Returns

- **The period** ends on a day that's before today and after the previous return's, and starts the day
  after that one's. The first has no start. Entries count by their own dates, with the whole book's
  draws.
- **A lot's row** opens at its last filed closing, converted if its material has been, or zero. Its
  duty is what's payable on its entries up to the last day, less what filed returns charged, and is a
  credit below zero. A closing above zero is marked overdue if the deadline is on or before the last
  day, which charges nothing. Rows run by arrival date and then as logged, and one with only zeros and
  no correction is left out.
- **Corrections** compare the book, up to the last filed day, with all that returns have reported.
  There's one for each arrival, each entry's draw on a lot, and each lot's duty, whose amount differs.
  Names, references and a date that stays within the filed periods need none. A lot or an entry is
  named as it is now, or as it was last filed if it has been removed.
- **An entry's form** warns if saving would add a correction, alter its amount or take one away, and
  still saves. Removing an entry, or changing the terms or a recipe, shows only in the overview's count.
- **A reported lot** is one that has a row in any filed return. Its material can't be changed.
  While the book holds one, that material's unit can't be edited, apart from its case and the spaces
  round it. Convert renames it, with 1 making 1. The material's name and rate can still be edited.
- **The currency** can't be changed while any return is filed. The other terms can.
- **A book that was relabeled** before these two were refused opens as it is. Each return keeps its own
  currency and units, and later drafts and the overview take its figures as they stand.
- **Filing** needs a reference that no other return has. An empty return can be filed. If another tab
  alters the draft, the next press only says so, and the one after files what's then shown.
- **What's paid** is the settled returns' duty. The rest of what's payable is still to pay, or a
  credit.
- **Only the latest return can be withdrawn,** and only while it's unsettled. That frees its reference.
- **A return's download** is one CSV file of four tables: its heading, lots, corrections, and arrivals
  and draws. It doesn't say whether the return is settled. On screen and in print, "Arrivals and draws"
  doesn't name the material, so two lots of one declaration can look alike. The CSV does name it.
- **In print,** a return can be wider than A4 once its figures near a billion, and only its first sheet
  names it. A lot's "Statement" heading can be left on the sheet before its table.

### Converting a material

- **A conversion** takes a new unit and two whole numbers from 1 to 1,000,000, as in "1,000 kg make
  1 t". It converts the material's amount in every arrival, every entry of unused material and every
  recipe, past ones included. It's one change, for Undo.
- **The new unit** can't be blank or the present one. As with names, case and the spaces round it
  don't count, so Mg can't be converted straight to mg.
- **Nothing is rounded.** If an amount would need more than four decimals, or be over the limit of its
  own form, nothing changes, and the form names one such entry or product.
- **The forecast and the scrap allowance** work to four decimals of the new unit. Where that rounds
  them differently the duty follows, and on a reported lot a change in what's payable is a correction.
  The form doesn't warn of that.
- **Filed returns** keep their figures and their units, by rule 6. For rule 7, later drafts take what
  was reported in the new unit. So a lot that closed at 400 kg opens at 0.4 t, with no correction.
- **What was reported has to convert too,** to four decimals and at most a billion, or the refusal
  names the entry and its return. That's so even if a later return has corrected the amount, since
  that one may be withdrawn. The ways out are to withdraw the returns or to remove the lot.
- **A removed lot** isn't converted. Drafts give it in the unit in which it was last filed.
- **If another tab changes the unit** while the Convert form is open, the next press only says so.
- **If a unit changes while another form holds an amount of that material,** typed or filled in, the
  next press saves nothing and names the material. The press after that saves what's then shown. That
  goes for a renamed unit too, for one that has changed back, and for an amount that was taken off the
  form and brought back. Forms that hold no amount of the material aren't stopped for it, apart from
  that material's own, which points out any change to what it edits.
- **Open forms** show the new unit at once, and convert nothing. An untouched amount in a form that
  edits a record follows the book, as do the untouched lines of a change of recipe.

## What's proved, and what's tested

The rules are in site/src/rules, which has no state or views. `stet prove` proves the following for
every book, provided that the calculation finishes. A sum that overflowed would stop it.

Two things are only tested, wherever they come up below. One is the page itself: no proof says that a
screen passes the rules the right book, or shows their answers. The other is the comparison that tells
whether two names, references or units are the same.

**Rules 1 to 5**

- Rule 1, in terms of the dates in the log. No draw is from a lot of another material, or one that
  arrived after the goods were made.
- Rule 2, for every lot, with no part below zero. Every arrival is exactly one lot.
- Rule 3. A change of recipe applies to goods made from the next day until the next change, and
  withdrawing it gives those goods the recipe before it. Neither touches the recipe for any other day
  or product. Material that was used on or before the change's day keeps its draws, and so does every
  entry that names a lot. Saving, renaming or removing a product leaves the recipes of logged goods
  alone.
- Rule 4, for the whole log.
- Rule 5. An entry that's eligible for the lot it names is only short if all of that lot went to
  entries that name it. It draws on no other lot.

**Returns, and rules 6 to 8 and 13**

- Rule 6. Filing adds one return at the end, settling changes only that mark, and withdrawing removes
  only the latest, if it's unsettled. No other change to a book touches its returns. Undo and
  opening a backup replace the whole book, and are only tested, as is that a return's screen and
  download read nothing but the return.
- Rule 7's sums, for every lot that's in the book or has been in a return. For its arrival and each
  draw, its filed rows and its row in the draft add up to what its statement has by the last day. The
  row closes at the statement's balance on that day, and adds up across its columns. Amounts that were
  filed in an earlier unit are converted exactly.
- Rule 7's duty. A lot's duties add up to what's payable on its entries by the last day, to the nearest
  cent. Once that covers all of its entries, it's what the overview calls payable.
- The rest of rule 7 is only tested. That's fetching a lot's filed rows, its statement and the permit's
  scrap allowance for those sums, recording which unit a row is in, and judging that a row is blank and
  can be left out.
- Rule 8. Filing, settling and withdrawing change nothing else in the book, and the draws don't depend
  on its returns.
- A draft can be made for any last day that's before today and after the previous return's, and for no
  other. Each row has the statement's lines in the period. Rows are ordered and marked overdue as given
  above.
- A row opens at the sum of all that has been reported of its lot. That this is its last filed closing
  is only tested.
- A row's corrections are just the arrival, the draws and the duty whose amounts differ from what was
  reported, once each, with both amounts.
- A return is filed if it's the book's own draft and its reference is new, and never otherwise.
- Saving an arrival never changes a reported lot's material.
- Rule 13. No change to a book alters its currency while a return is filed, and none but a conversion
  alters the unit of a reported lot that it holds, case and spaces aside. An edit to a material that's
  in the book, and whose name is free, is refused only for that. Undo and opening a backup replace
  the whole book, its returns included, and are only tested.

**Conversions, and rules 9 and 10**

- A conversion puts each of the material's amounts in the log and the recipes exactly in the given
  ratio, and gives it the new unit. Nothing else in those, the terms or the other materials changes.
  The ratio is recorded for that material's reported lots, and no others. A refused conversion changes
  nothing.
- A conversion is refused if an amount in the log, a recipe or a filed return would need rounding or be
  over its limit. It's also refused if the material has gone, has changed its unit since the form showed
  it, or already has the new one. Nothing else refuses it. That the refusal names the right entry,
  product or return is only tested.
- Rule 9. Each lot has the same draws by the same entries, and each draw, what remains and what's
  unmatched are exactly in the ratio. For other materials they're as they were. This doesn't cover the
  duty, which can change when the scrap allowance is rounded in the new unit.
- Rule 10. Converting back gives the same arrivals, entries and recipes, and their amounts always
  convert back. That a filed return's amounts do too is only tested.

**The ledger**

- Every entry is replayed, once for each of its materials. Goods need what the recipe for their day
  of making calls for. For each entry and material, what's drawn and what's unmatched add up to that.
- Entries take their turns, and lots are drawn on, in the order given above, ties included. Each
  entry gets all that it still needs from each eligible lot, as far as the entries before it left any.
- The lists of an entry's draws and shortfalls, which the log and the forms show, are the ledger's.
- A lot's deadline is its special one if it has that. Otherwise it's the end of the permit's months,
  or the permit's end if that's sooner.
- A statement has the arrival and then each draw once, by date and then as logged. Its balance runs
  from line to line, is never below zero, and ends at what remains.
- A form's preview finds every other entry whose draws would change, and no more, in the order given
  above. It marks just those that would have more of a material unmatched. That it compares the right
  two ledgers, from before and after the entry, is only tested.

**The duty and the forecast**

- A lot's duty is its value times its rate, to the nearest cent. Its cleared, payable, on-track,
  at-risk and overdue parts add up to that exactly, and none is negative.
- What's payable is the share of the sales, the late scrap and the scrap over the allowance, to the
  nearest cent. Given how much will overstay, each other part is within a cent and a half of its
  material's share, and is zero if there's no such material.
- The forecast has each lot once, and the totals are the sums over its lots. A lot is closed if it's
  empty. Otherwise it's overdue, with all that remains, once its deadline has passed, and until then
  it's at risk just if some of it will overstay.
- The extra material that a lot is said to need would clear it, and no less would if it left today.
  Each product that will use the material is listed, with the fewest whole pieces that hold that much.
  This takes on trust how much the pace exports by each deadline, and that each lot is handed its own
  figure. Those are only tested, and so are the pieces that would clear a lot today.

**The book**

- No entry or recipe refers to a material, a product or a lot that isn't in the book, and no goods were
  made after they left.
- Saving or removing an entry leaves the others as they were typed, though their draws may move. A
  refused one changes nothing. An entry that's saved isn't after today, or exactly the same as another.
  That a valid entry is accepted is only tested.
- No arrival is saved that's after the permit's end. New terms are refused just if they move the end
  to before an arrival, or change the currency while a return is filed.
- Saving or removing a material or a product leaves the terms, the log and the other records alone.
- The recipe that a change is said to replace is the one that all the goods it would apply to have now.
  The differences between two recipes are just the materials whose amounts differ, once each, with both
  amounts. That the form's lines follow that recipe, and are the ones compared, is only tested.
- Packing a book's returns to be stored loses nothing, and what's packed reads back from its text. That
  the page tells a packed book from a plain one, such as an older book or a backup, is only tested.

These are checked at run time.

- A saved book or a backup is checked as it's read. Its entries and recipes have to refer to things
  that are there, no goods can be made after they left, and its fields have to be within their limits.
  Its recipes' changes have to be in order, and its returns' periods have to join. It isn't checked for
  dates after today, repeated entries or the forms' other refusals, on which no proof above relies. A
  filed return's figures are taken as they stand, and so are the recorded conversions.
- A draft checks on every call that what was filed converts exactly to its lot's present unit. Only a
  book that was edited by hand should fail that. Such a book opens, but its overview can't be shown.
- Packing a return checks on every call that it has collected the name of each line's entry.
- The projection checks on every call that its lots are in order, and the duty that no more overstays
  than remains.

These are only tested, by `stet test`.

- The pace, how much of each lot will overstay, its clearing date, and the lowest safe pace. On
  generated books they're compared with a model that exports one day at a time, or for the safe pace,
  with trying every percentage. Forecasts and their remedies are also played out through the ledger.
- That a form's preview names five entries at most and counts the rest, for up to eight.
- The product that a statement's line names, and the statements' CSV.
- The names in a draft, its total duty, a return's CSV, and what's paid. Which lots have corrections
  waiting, and whether a form warns of them. That the draft which the page files is the one it showed.
- That a conversion makes no correction to an amount, and leaves the duty and the forecast as they
  were, apart from rounding.
- Rule 11. After shuffled runs of changes, Undo, full storage and another tab's saves, the page says
  that the book is unsaved just if a new tab opens on a different one.
- Rule 12, for each form that holds an amount, typed or filled in, and each way for its unit to change.
- The room that a return takes, on generated factories, and that the factory above is kept in Chromium
  with eight returns.
- All that's on the page: its figures, chart, forms, undo, backups and two tabs at once. The expected
  figures were worked out by hand.

A claim can be wrong too, so the draws, shortfalls, statements, previews and payable duty are also
compared with a model that follows each half unit (site/src/rules/model.tests). Its generated books
have two materials, two products, named lots, changed recipes and all three kinds of deadline. Rule 4
is also compared with the least that any sharing leaves unmatched, and rule 5 with the same book
without the entries that name no lot. Returns are compared with a model too, on generated books that
are revised between filings (site/src/rules/returns_model.tests). A converted book's draws are compared
with the first model, and its returns with those of a twin that's never converted, while both are
revised and returns are withdrawn (site/src/rules/twins.tests).

The overview's totals and scale are tested in Chromium at widths from 390 px, with up to twelve digits.

A lot's printed screen, and a return's with figures in the millions, are tested to fit the width of the
paper, but not how they break into sheets. Speed was measured by hand, with 500 lots and 4,000 exports
of three materials each. With 24 returns filed, the overview, a month's draft, a form's preview, a save
and a conversion each took under a quarter of a second. One draft of that whole book took two and a half
seconds. With 300 materials, 60 to a recipe, 3,000 lots and 2,000 exports, a key in the export form took
about two seconds, and filing about four.

## Stet's parts

The page uses the starter's look, icons, extra/data_table, extra/undo, uploads, and the widgets for
dialogs, toasts, tabs, tooltips and shortcuts. A lot's statement and a return's tables are plain ones
and not data_tables, because they have to print whole and their balances have only one order. Materials,
products and lots are picked with a `<select>` and not a combobox, since a permit has few. A recipe's
differences and a return's corrections aren't in a diff_view, which compares text and not amounts.
There's no part for charts, so the chart is drawn here in SVG.
