# Temporary Import Drawdown

A temporary import permit lets a manufacturer bring materials in without paying duty, provided that
they leave again inside finished goods by a deadline. This page is a customs clerk's running log for
one such permit. It matches each export to the material inside it, and shows which material will
overstay at the recent export pace, how much duty is at risk, and how many more goods would clear it.

- The **book** is all that the clerk has entered. An **entry** in its log is an arrival, an export,
  scrap or a local sale.
- A **lot** is one arrival of one material, with its own quantity, duty and deadline.
- A **recipe** says how much of each material goes into one piece of a product.
- A **draw** is the amount that one entry takes from one lot. The page works the draws out.
- A **return** is the report to customs for a period. It gives each lot's arrival, draws and balance,
  and the duty to pay. It's a draft until it's filed.

The page has no server, and keeps the book in the browser. It's written in Stet, whose pages are
experimental, and has only been tried in Chromium. It follows no one country's customs code, so check
[its choices](#choices-and-limits) against your permit.

## Try it

Run `stet run --watch`, which needs Node 22.15 or later, and open http://127.0.0.1:8080. The page opens
on an example. These steps work on any day, and show numbers as a browser in US English does.

1. Press **Start your own book**, and leave the permit's terms alone.
2. Under **Recipes**, press **Add a material**. Save Steel, with the unit kg and a duty rate of 10.
3. Press **Add a product**. Save a Cart that takes 2.5 kg of Steel.
4. Under **Log**, press **Arrival**. Log IM-1, which is 1000 kg of Steel with a customs value of 10000.
   Leave it dated today, and give it a special deadline 90 days from today.
5. Press **Export**. Log EX-1, which is 60 pieces of Cart, and leave its dates alone.
6. Open the **Overview**, which splits the lot's $1,000.00 of duty in three.

| Duty     | Amount  | Why                                                                           |
|----------|---------|-------------------------------------------------------------------------------|
| Cleared  | $150.00 | The 60 carts drew 150 kg from IM-1.                                           |
| On track | $450.00 | The pace is 60 carts in 30 days, which takes 450 kg more before the deadline. |
| At risk  | $400.00 | The other 400 kg will overstay.                                               |

The table of lots says that IM-1 "Needs 160 more × Cart", and the pace's panel says that it clears at
189% of the pace. Click IM-1 to see that 340 carts would clear it today.

## The screens

- **Overview** has the duty, a chart of each material's stock, a slider that tries another pace, and
  the lots. A lot's own screen says what would clear it, and prints as its statement.
- **Log** lists every entry with its lots, and any entry can be edited or removed. The keys A, E, S and
  L open the forms for an arrival, an export, scrap and a local sale.
- **Returns** drafts a return up to the last day that you pick, and files it. A filed return has its
  own screen, where it's printed, downloaded, marked settled or withdrawn. If the book drifts from what
  was reported, the overview says so and the next return carries the corrections.
- **Recipes** has the materials and the products. **Convert** puts a material in another unit.
- **Permit** has the terms and the backups. The book is kept in this browser alone, so keep a backup.

## The rules, and what's proved

1. An export never draws on material that arrived after it, or had already expired.
2. Every imported unit is exactly one of remaining, exported, scrapped or sold locally.
3. A changed recipe applies only to goods made after the change.
4. No other way of sharing out the eligible lots would leave less of a material unmatched.
5. An entry that names a lot never loses any of it to an entry that names none.
6. A filed return never changes, apart from being settled or withdrawn.
7. The filed returns and the draft together report each unit and each cent once. Each lot closes at
   its statement's balance on the last day, and its duties add up to what's payable by then.
8. Returns never move a draw.
9. Converting a material moves no draw. Each entry takes as much material as before from the same
   lots, and has as much unmatched.
10. Converting straight back gives the amounts that the book had.
11. The page never shows an unsaved change without saying that it's unsaved.
12. A number entered for one unit is never saved in another without the clerk being told first.
13. Editing a unit or the currency never changes what a filed amount stands for.

A proof covers every book, provided that the calculation finishes, which a sum that overflowed would
stop. A test covers just the books that it tries. No proof says that a screen passes the rules the
right book or shows their answers, or that two names, references or units are rightly taken to be the
same. Those are only tested, for every rule.

| Rule | Is it proved?                                                 | Where to look in site/src |
|------|---------------------------------------------------------------|---------------------------|
| 1    | It's proved.                                                  | [rules/proofs/rule_01_exports_in_time.stet](site/src/rules/proofs/rule_01_exports_in_time.stet) |
| 2    | It's proved, with no part below zero.                         | `Lot` in [rules/lots.stet](site/src/rules/lots.stet) |
| 3    | It's proved. [Editing a recipe](#recipes) is the exception.   | [rules/proofs/rule_03_earlier_goods.stet](site/src/rules/proofs/rule_03_earlier_goods.stet) |
| 4    | It's proved.                                                  | [rules/proofs/rule_04_least_unmatched.stet](site/src/rules/proofs/rule_04_least_unmatched.stet) |
| 5    | It's proved.                                                  | `replay` in [rules/ledger.stet](site/src/rules/ledger.stet) |
| 6    | It's proved. Undo and opening a backup are only tested.       | `Book` in [rules/book.stet](site/src/rules/book.stet), and [rules/book/filing.stet](site/src/rules/book/filing.stet) |
| 7    | Its sums are proved. Fetching what they add is only tested.   | `draft` in [rules/drafting.stet](site/src/rules/drafting.stet) |
| 8    | It's proved.                                                  | [rules/proofs/rule_08_returns_move_no_draw.stet](site/src/rules/proofs/rule_08_returns_move_no_draw.stet) |
| 9    | It's proved. The duty can still change, by rounding.          | [rules/proofs/rule_09_conversion_moves_no_draw.stet](site/src/rules/proofs/rule_09_conversion_moves_no_draw.stet) |
| 10   | It's proved. A filed return's amounts are only tested.        | [rules/proofs/rule_10_converting_back.stet](site/src/rules/proofs/rule_10_converting_back.stet) |
| 11   | It's only tested.                                             | [unsaved.tests](site/src/unsaved.tests) |
| 12   | It's only tested.                                             | [forms/unit_changes.tests](site/src/forms/unit_changes.tests) |
| 13   | It's proved. Undo and opening a backup are only tested.       | `Book` in [rules/book.stet](site/src/rules/book.stet) |

[Where the proofs end](#where-the-proofs-end) has the detail, and covers the duty and the forecast.

## Choices and limits

The brief leaves these open, and this is what the page does.

### Lots and draws

- **Deadlines.** A lot may be exported up to and including the day of its deadline. That's the permit's
  months after it arrived, or the permit's end if that's sooner. A special deadline overrides both. No
  lot can arrive after the permit's end, and the end can't be moved to before an arrival.
- **Named lots.** Entries that name a lot take their material first, whatever their fate, by date and
  then as logged. That's so even if an export is then left short, since the clerk has said where that
  material went. Such an entry never draws on another lot, and holds nothing of one that it isn't
  eligible for.
- **Order.** The other entries share what's left, by the day that it was used. That's the day of making
  for goods, whatever their fate, and the entry's date for unused material. Ties go to the earlier date,
  and then to the first logged. So an entry can move the draws of one that left before it. Each draws on
  the earliest deadline first, then on the first lot to arrive, and then on the first logged.
- **The day of making.** Goods can't draw on a lot that arrived after they were made, and can't be made
  after they left. With no day of making, they count as made on the day that they left.
- **Shortfalls.** An entry that the eligible lots can't cover is still logged, since goods may hold
  local material too. The rest is flagged as unmatched, and neither clears nor owes any duty. So a local
  sale that names a lot it isn't eligible for owes nothing, and no return mentions it.
- **Expired lots** still count as remaining, and are shown as overdue. Only scrap, a local sale or an
  extension resolves one.
- **Statements** and their balances run by the entry's date, and then as logged. The log, the chart and
  the pace go by the entry's date too.

### Recipes

- **Editing a recipe** is allowed while the product has no goods in the log and no change recorded. That
  corrects a mistake, and also applies to goods already made, since the page can't know what's in the
  warehouse. The form says so, and that a real change belongs under "Change the recipe".
- **A change** is a whole recipe, and alters no later change. Goods made on its very day keep the old one.
- **A change's lines** start from the recipe that goods made the day after its date have now. They
  follow the date, unless it's blank, until you edit, add or remove a line.
- **A change's differences** from that recipe are listed with both amounts, unless the date is blank. An
  unfinished or repeated line isn't compared. The form counts the logged entries whose recipe would
  differ. If no material differs, it says so, counts none, and can still be saved.

### Duty and the forecast

- **Duty** is the customs value times the rate, shared out by quantity. It's payable on local sales,
  and on scrap that's over the allowance or after the deadline. Penalties and interest aren't recorded.
- **What's paid** is the settled returns' duty, and no other payment is recorded. The rest of what's
  payable is still to pay, or a credit.
- **The pace** is each product's exports over the last 90 days, or the period that you set, so logging
  an export raises it. A younger log is averaged over its own age, but at least 30 days. The forecast
  assumes that future goods are newly made, by the latest recipes.
- **Goods to clear a lot** are on top of the pace, and include what the unexpired lots ahead of it
  need, since those would take the exports first. They go by the recipe for goods made on the lot's
  last day. The pieces that would clear it today go by today's, which differs on the day of a change.
  The count is the least that's enough today, so fewer may do once the lots ahead have expired.
- **The chart** goes by the stock at each day's end, and says so if a material has none in its period.
- **Large figures** on the overview are never shortened. From 390 px wide, its totals and the chart's
  scale are whole and on the screen, up to twelve digits before the point.

### Forms

- **The preview** shows which lots an entry will draw on as you type. It names the other entries whose
  draws would change, and marks as "left short" those that would have more of any material unmatched.
  It names five at most, the marked ones first and otherwise by date, and counts the rest.
- **Refusals.** Nothing can be dated after today, and an entry that's the same as another in every field
  is refused. Names, references and units that differ only in case, or in the spaces round them, count
  as the same.
- **Quantities** are shown with no needless zeros, except that another tab's clashing one is offered
  with all four decimals. One that could be read in two ways, such as "400,000", is refused.
- **Leaving.** A link, Back or a reload asks before it drops what's been typed. Cancel and Escape don't.
  A draft's last day is kept in the address instead.
- **If a unit changes while a form is open,** the form shows the new unit at once, and converts nothing.
  Only a saved record's untouched amounts and a recipe change's untouched lines follow the book. If the
  form holds an amount of that material, typed or filled in, the next press saves nothing and says why,
  and the one after saves what's then shown. That also goes for the Convert form, for a unit that was
  renamed or has changed back, and for an amount that was taken off the form and brought back. No other
  form is stopped, apart from the material's own, which points out any change to what it edits.

### Returns

- **The period** starts the day after the previous return's, and ends before today. The first has no
  start. Entries count by their own dates, with the whole book's draws.
- **A lot's row** opens at its last filed closing, or zero. Its duty is what's payable on its entries up
  to the last day, less what filed returns charged, and is a credit below zero. A closing above zero is
  marked overdue if the deadline is on or before the last day, which charges nothing. Rows run by
  arrival date and then as logged, and one with only zeros and no correction is left out.
- **Corrections** compare the book, up to the last filed day, with all that returns have reported.
  There's one for each arrival, each entry's draw on a lot, and each lot's duty, whose amount differs.
  Names, references and a date that stays within the filed periods need none. A lot or an entry is
  named as it is now, or as it was last filed if it has been removed.
- **Warnings.** An entry's form warns if saving would add, alter or take away a correction, and still
  saves. Removing an entry, or changing the terms or a recipe, gives no warning. Its corrections show
  only in the overview's count and under Returns.
- **Filing** needs a reference that no other return has. An empty return can be filed. If another tab
  alters the draft, the next press only says so, and the one after files what's then shown.
- **Only the latest return can be withdrawn,** and only while it's unsettled. That frees its reference.
- **What filing fixes.** The currency can't be changed while any return is filed, though the other terms
  can. A lot that has a row in a filed return is *reported*, and its material can't be changed.
- **A return's download** is one CSV file of four tables: its heading, lots, corrections, and arrivals
  and draws. It doesn't say whether the return is settled.
- **"Arrivals and draws"** names the material only in the CSV. So on screen and in print, two lots of
  one declaration can look alike.
- **In print,** a return can be wider than A4 once its figures near a billion, and only its first sheet
  names it. A lot's "Statement" heading can be left on the sheet before its table.

### Units

- **Editing a unit** only renames it. While the book holds a reported lot of the material, only the
  unit's case and the spaces round it can be edited, so mg can still become Mg. Convert then renames
  it, with 1 making 1. The material's name and rate can still be edited.
- **A conversion** takes a new unit and two whole numbers from 1 to 1,000,000, as in "1,000 kg make
  1 t". The unit can't be blank or the present one, so Mg can't go straight to mg. It converts every
  arrival, entry of unused material and recipe, past ones included, and is one change for Undo.
- **Nothing is rounded.** If an amount would need more than four decimals, or be over the limit of its
  own form, nothing changes, and the form names one such entry or product.
- **Filed returns** keep their figures and units, and later drafts take them in the new unit. So a lot
  that closed at 400 kg opens at 0.4 t, with no correction. A removed lot isn't converted, and drafts
  give it in the unit in which it was last filed.
- **What was reported has to convert too,** to four decimals and at most a billion, or the refusal names
  the entry and its return. That's so even once a later return has corrected the amount, since that one
  may be withdrawn. The ways out are to withdraw the returns or to remove the lot.
- **The forecast and the scrap allowance** work to four decimals of the new unit. Where that rounds
  them differently the duty follows, and the form doesn't warn of it. On a reported lot, a change in
  what's payable is a correction.

### Saving and backups

- **Undo** takes back the last 50 changes, replacing the book included, until the page is reloaded or
  another tab saves.
- **A change that can't be saved** stays on show, and every screen says so until the book on show is the
  saved one. The notice can't be dismissed, isn't printed, and offers a backup that has the change. A
  reload or closing the tab asks first. Each change tries again to save the whole book, so make room and
  carry on. If another tab has saved meanwhile, this one won't save over its work. To keep this one's
  instead, download the backup, reload, and open it.
- **A saved book or a backup is checked as it's read.** It's damaged if it refers to something that
  isn't there, has goods made after they left or a field outside its limits, or has recipe changes
  out of order or returns whose periods don't join. Filed figures and recorded conversions aren't checked.
- **If the saved book is damaged,** the page offers its text for download, and doesn't name the entry at
  fault. It changes nothing until you agree to replace the book under Permit.
- **What only a form would refuse** still opens, such as repeated entries or dates after today, since a
  clerk's clock or time zone may be behind. Those aren't pointed out and count as they stand, so a lot
  can be forecast to clear before it arrives. No proof relies on those refusals.
- **Older books** open. Draws aren't saved, so every book follows the order above. If a currency or a
  unit was edited after filing, each return keeps its own, and later drafts and the overview take its
  figures as they stand.

### Size and speed

Chromium keeps 5.2 MB of text for a site. An entry takes about 0.1 kB. A return takes about as much
again for each entry in it, 0.2 kB for each lot, and 25 bytes for each draw or correction.

These were measured by hand.

- A factory with 30 materials to a recipe, and 30 lots and 180 exports a quarter, takes 1.5 MB with eight
  quarterly returns. It's kept with 28, which is seven years and 151,200 draws, and the 29th can't be
  saved. By then, opening it or logging an entry takes about a second, and filing under two. A backup
  isn't packed as the saved book is, so that one's is 23 MB.
- With 500 lots, 4,000 exports of three materials each and 24 returns, the overview, a month's draft, a
  preview, a save and a conversion each take under a quarter of a second. One draft of that whole book
  takes two and a half seconds.
- With 300 materials, 60 to a recipe, 3,000 lots and 2,000 exports, a key in the export form takes about
  two seconds, and filing about four.

When a book reaches the limit, keep the notice's backup as the record. It opens for reading and printing,
though it's too large to be saved again. Then start an empty book, enter the terms and recipes, and log
what remains of each open lot, with its own arrival date and its share of the customs value. The page
doesn't carry these over, and the new book's first return lists them as arrivals.

## Where the proofs end

Each item says what's proved, and then what's only tested.

- **Draws.** Every arrival is one lot, with its right deadline. Entries take their turns in the order
  given above, and each gets all that it still needs from each eligible lot. What's drawn and what's
  unmatched add up to what an entry calls for, and the lists of both are the ledger's.
- **Recipes.** A change, or its withdrawal, touches no other day or product, and no entry that names a
  lot. Saving, renaming or removing a product leaves the recipes of logged goods alone. The recipe that
  a change replaces, and its differences, are right. That the form's lines follow that recipe, and are
  the ones compared, is only tested.
- **Statements** have the arrival and each draw once, in order. The balance is never below zero, and ends
  at what remains. The product that a line names, and the CSV, are only tested.
- **A preview** finds, orders and marks just the right entries. That it compares the right two ledgers,
  and names five at most, is only tested.
- **Filing** is accepted just for the book's own draft and a new reference. Filing, settling and
  withdrawing change just their one return. That the draft which is filed is the one shown, and that a
  return's screen and download read nothing but the return, are only tested.
- **Rule 7's sums** hold for each lot's arrival, draws, closing and duty, even across conversions or once
  the lot is removed. When the returns cover all of a lot's entries, their duty is what the overview calls
  payable. Fetching a lot's filed rows, its statement and the scrap allowance, recording a row's unit,
  and judging that a row is blank are only tested.
- **A draft** has the period, lines, order, overdue marks and corrections given above. A row adds up
  across its columns, and opens at the sum of all that was reported. That this is its last filed closing
  is only tested. So are the names, the total duty, the CSV, what's paid, which lots have corrections
  waiting, and whether a form warns of them.
- **A conversion** is exact, is recorded for just that material's reported lots, and changes no other
  record. It's refused, and changes nothing, just if an amount doesn't fit, or the material has gone, has
  changed its unit since the form showed it, or already has the new one. That a refusal names the right
  record is only tested. So is that a conversion corrects no amount, and leaves the duty and the forecast
  alone, apart from rounding.
- **A lot's duty** and its payable part are right to the nearest cent. Its five parts add up exactly, and
  none is negative. Given how much will overstay, each other part is within a cent and a half of its
  material's share, and is zero if there's no such material. How much will overstay is only tested.
- **The forecast** has each lot once, and its totals are their sums. A lot is closed if it's empty,
  overdue once its deadline has passed, and until then at risk just if some will overstay. The extra
  material that it's said to need would clear it, and no less would today. Each product that will use it
  is listed, with the fewest pieces that hold that much. The pace, that each lot is handed its own figure,
  its clearing date, the pieces that would clear it today and the lowest safe pace are only tested.
- **The book** never refers to something that it doesn't have, or has goods made after they left. Saving
  or removing a record leaves the others as they were typed, and a refused entry changes nothing. A saved
  entry isn't after today, an exact repeat, an arrival after the permit's end, or a change to a reported
  lot's material. New terms are refused just for the end or the currency, and an existing material with
  a free name just for its unit. That a valid entry is accepted is only tested.
- **Packing** a book's returns to be stored loses nothing, and reads back from its text. That the page
  tells a packed book from a plain one, and the room that a return takes, are only tested.

A few things aren't proved, but are checked on every call. A draft checks that what was filed converts
exactly to its lot's present unit. Only a book that was edited by hand should fail that, and it then
opens, but its overview can't be shown. Packing checks that it has the name of each line's entry, the
projection that its lots are in order, and the duty that no more overstays than remains.

## Working on it

    stet prove --thorough             # proves the claims
    stet test --thorough --scripts    # runs the tests, some of them in Chromium
    stet release                      # writes the site to site/dist

A host has to serve the site at its top, and answer addresses such as /log with index.html.

The code is in site/src, where each screen has a folder.

- **rules/** has the calculations and their claims, with no state or views. The book's methods are in
  rules/book/, by subject. Nothing in rules/proofs/ ever runs, and its files are named for their rules.
- **desk.stet** has the open book and its figures. **desk/** has today's date, saving and Undo, and a
  screen changes the book through desk/changes.stet.
- **forms/** has the entries' forms and what all forms share. Before adding one that holds an amount,
  read the top of forms/unit_watch.stet, and add it to the table in forms/unit_changes.tests.

The page's tests share their steps in helpers.tests, and all tests share the books in
rules/fixtures.tests. The page's expected figures were worked out by hand, and walkthrough.tests follows
the example above. Rule 11 is tested on shuffled runs of changes, Undo, full storage and another tab's
saves, and rule 12 on each form with each way for a unit to change. Chromium tests the overview's widths,
the factory above with eight returns, and that a lot and a return in the millions fit the paper's width.
How those break into sheets isn't tested.

A claim can be wrong too, so generated books are compared with slow models in rules/. Keep these, and
the spec functions, apart from the code that they check.

| File                | What it checks                                                                        |
|---------------------|---------------------------------------------------------------------------------------|
| model.tests         | It follows each half unit, for the draws, statements, previews and payable duty.      |
| steel_model.tests   | It adds longer logs of one material, and the least that any sharing leaves unmatched. |
| ledger.tests        | It checks rule 5 against the same book without the entries that name no lot.          |
| outlooks.tests      | It exports one day at a time for the forecast, and tries every pace for the safe one. |
| forecast.tests      | It plays forecasts and their remedies out through the ledger.                         |
| returns_model.tests | It works out the returns of books that are revised between filings.                   |
| twins.tests         | It compares a converted book's returns with those of a twin that's never converted.   |

### Stet's parts

The page uses the starter's look, icons, extra/data_table, extra/undo, uploads, and the widgets for
dialogs, toasts, tabs, tooltips and shortcuts. A lot's statement and a return's tables are plain ones
and not data_tables, because they have to print whole and their balances have only one order. Materials,
products and lots are picked with a `<select>` and not a combobox, since a permit has few. A recipe's
differences and a return's corrections aren't in a diff_view, which compares text and not amounts.
There's no part for charts, so the chart is drawn here in SVG.
