# Reviews

## January 9, 2027, after "Convert a material to another unit"

One small bug was found, in how the chart is shown. No draw, duty or return came out wrong. Below,
today is March 1, 2027, and "the ticket's book" is the one that TICKET.md's cases start from.

### What was tried, all in Chromium

- Sixty generated books, against a model written apart from the project's. Each had a return filed, a
  material converted, a reload and a second draft. The lots' remainders and outlooks, the payable duty
  and both drafts' rows all agreed.
- A book of 1,000 lots and 8,000 entries, with seven returns and a conversion. It all took 13 seconds.
- Converting twice and back, removing a converted lot, withdrawing a return between conversions, and
  replacing the book and getting it back by Undo and from a backup. A backup that was cut short.
- A second tab that converts while an arrival, a sale, a material, a product or a change of recipe is
  open. Full storage, midnight with a form open, and shortcuts inside dialogs.
- Half-typed and impossible dates, German numbers, a unit of Unicode spaces, odd references in the CSV,
  bad addresses, sorting and searching, a phone's width and printing.

### Bug

1. **On a phone, the chart's scale loses its leading digits, and reads as other numbers.**
   - Input: the ticket's case 7. Make IM-2 1,000,000 kg, convert steel so that 1 kg makes 1,000 g, and
     open the overview in a window 390 px wide.
   - Right: the top two lines read 1,000,000,000 and 1,200,000,000, as they do at 1,024 px. The ticket
     accepts this conversion, and says that the chart follows.
   - Seen: they read 000,000,000 and 200,000,000, since the labels run off the left of the screen. The
     four below them lose part of their first digit. Labels up to 60,000,000 fit.

### Gaps that README.md names, for the owner to decide

Each was tried, and does what README.md says. Those that could cost most come first.

1. **Another tab's conversion changes what an open form's number means.** In the ticket's book, type a
   new arrival of 500 kg, and convert steel to tonnes in another tab. One press then logs 500 t. Only
   the unit beside the field has changed. That also goes for numbers that the page filled in. "Sell the
   rest locally" sold 400 g of a 400,000 g remainder. A change of recipe in which only the wheels were
   edited saved 2.5 t of steel a cart, though its list of differences did show that. Forms that edit a
   saved record do stop and ask.
2. **Converting can change the duty, and the form doesn't warn.** Take a 13 kg lot worth $1,300,000 at
   10%, a 3% allowance and 0.4 kg of scrap. Converting to tonnes takes what's payable from $100.00 to
   $1,000.00, since the allowance of 0.39 kg becomes 0.0003 t. On a reported lot that's a correction.
3. **A new currency or a renamed unit relabels what was filed, with no correction.** Settle a return
   of $100.00 and change the currency to JPY, and the overview says "¥100.00 paid". Rename kg to t, and
   a lot that was filed as closing at 400 kg opens the next return at 400 t.
4. **Goods made before a recipe changed can still get the new one.** That happens if "Made on" is left
   blank, or if the recipe is edited before any of the product's goods are logged. Either way, cutting
   the cart's steel to 2 kg had 200 older carts draw 400 kg and not 500 kg. Both forms say so.
5. **A slip that was filed blocks a conversion, even once it's corrected.** File INV-1 as 100.05 kg,
   mend it to 100 kg, and file the correction. Kilograms still can't be converted to tonnes, short of
   withdrawing both returns or removing the lot.
6. **With storage full, filing shows both "Filed R-1." and that the change couldn't be saved.** R-1 is
   listed as filed until the page is reloaded, and is then gone.
7. **A printed return can be wider than A4 once its figures near a billion,** as grams easily do. One
   with 1,000,000,000 g both opening and arriving, and a correction, was 691 px wide where 668 fit.
8. **A damaged record of a conversion isn't caught as the book is read.** With a ratio's 1000 edited to
   7 in the saved text, the book opens as sound and the overview then panics.
9. **Units that differ only in case count as one,** so Mg can't be converted straight to mg.

README.md doesn't name this one. If a declaration brings two materials in one unit, a return's
"Arrivals and draws" shows both lots under the same name, with no material. Its CSV has the material.

## January 9, 2027, a second look, where the first didn't

Two bugs were found, and the first loses data. No draw, duty or return came out wrong. Below, today is
January 9, 2027, and "the ticket's book" is as above.

### What was tried, all on the released site in Chromium

- Real keys and clicks: double clicks on Remove and Withdraw, a held Enter, dates typed a digit at a
  time, Ctrl+Z in a field, and 53 changes followed by Undo and Redo.
- A tab that was frozen, or in the Back cache, while another saved. Another tab replacing the book under
  six screens and eight dialogs. Killing the browser a second after a save.
- Going on working once storage is full, and opening a backup over a book that has work in it.
- Numbers as they're typed in fourteen locales, six time zones, long names, a currency with large
  figures, and how a return and a statement break into sheets.
- Wide books, of up to 300 materials, 60 to a recipe, 3,000 lots and 2,000 exports. There, a key in the
  export form took about two seconds, and filing about four.

### Bugs

1. **Once the notice of a failed save is dismissed, later changes are lost with no warning.**
   - Input: open the ticket's book, and fill the site's storage, as with a long `localStorage.pad`. Log
     a local sale of 10 kg of steel, INV-2, and dismiss "Your changes couldn't be saved on this device."
     Then log INV-3, INV-4 and INV-5 likewise, and reload.
   - Right: each is refused or said to be unsaved. README.md says that "the page says so if a change
     can't be saved".
   - Seen: the last three, logged over three minutes, brought no notice. All four were in the log, and
     $140.00 was payable. The reload didn't ask, and then all four were gone and $100.00 was payable.
     Filing is as silent, and says only "Filed R-1." The notice only came back after a save had worked.
   - A real book gets there with no filler. Take two years of 100 materials, 30 to a recipe, 1,200 lots
     and 1,500 exports, which is 0.4 MB. Five quarterly returns took it to 4.6 MB, and the sixth couldn't
     be saved. With that notice dismissed, two sales that would have fitted without the return were
     lost in the same way.
2. **Large figures push the overview's totals off the screen.** This one is small, since they can be
   scrolled to.
   - Input: in the ticket's book, set the currency to IDR and multiply each customs value by 16,000,
     which keeps about the same worth. Open the overview in a window 1,024 px wide.
   - Right: the five totals fit the window, as they do in dollars.
   - Seen: the page is 170 px too wide, and 16 px at 390 px. With IDR 1,177,414,472.00 at risk, "On
     track" is cut to "IDR 62,58" and "Cleared" is out of sight.

### More gaps that README.md names, for the owner to decide

Each was tried, and does what README.md says. Those that could cost most come first.

1. **A book that outgrows the browser can't be kept, even from its backup.** The backup of bug 1's large
   book did have the sixth return and both sales. Opening it says both "Replaced the book." and that it
   couldn't be saved, and the saved book still has five returns.
2. **A local sale that names a lot it isn't eligible for owes nothing.** In the ticket's book, sell 100 kg
   on July 20 from IM-2, which arrived on August 1. IM-1 had the stock, but the draft to August 31 still
   charges $100.00, not $200.00, and doesn't mention the sale. The form does say "No eligible lot".
3. **A replaced book can't be brought back once another tab saves,** though the page has just said "Undo
   brings the last one back". The question beforehand does advise a backup.
4. **New terms or a removal can alter what was filed, and only the overview and Returns show it.** With a
   return filed to August 31, cutting the months to 1 says just "Saved the terms." It gives three lots
   corrections. Removing INV-1 gives one lot corrections, and says just "Removed INV-1."
5. **A backup's future dates aren't pointed out.** A lot that arrives on June 1, 2027 is shown as on
   track, and "Clears by Feb 5, 2027".
6. **A printed return's later sheets don't name it.** Of nine sheets, only the first has its reference
   and permit in the page itself. A lot's "Statement" heading can also be left on the sheet before its table.
