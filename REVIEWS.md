# Reviews

## 2027-01-09, at fd1225c: no bug found

### What was tried
All of it was run on the built program.
- 4,000 random films of up to nine scenes, with omissions, reshoots, credit notes, closed orders and
  rentals with days. Every cell of the table of scenes matched a new model of the rules in NOTES.md,
  and no format crashed. Omitting a scene gave the same plan, days behind and wrap as deleting it.
  No reshoot moved those, or lowered the film's cost or overspend.
- Each file cut short, empty, doubled, in UTF-16, with a byte-order mark and with other line ends.
  Odd amounts, lengths and dates, and titles with markup, formulas and control codes.
- `--out` aimed at an input through links, at a folder and at a missing folder. Wrong options.
- Size. 250 scenes, 300 rentals for `all` and 30,000 invoices over 400 days take 6 s. Far beyond a
  feature film it's slow: 1,000 scenes and 100,000 invoices over 700 days take 43 s, and twice that
  many with 1,000 such rentals take 218 s.

### For the owner to decide
Each of these follows the written rules, but could mislead a reader. The likeliest to hurt is first.

1. **Late bills read as a saving, and any small invoice turns the warning off.** A $20,000 rental
   without days serves two equal scenes. One is filmed, on budget, and the rental has billed only
   $50. The chart says "$9,950 under budget", with no warning. The same goes for a finished $10,000
   scene with one $50 receipt. Should it also warn when cost is far below what's earned?
2. **Postponing can turn "over budget" into "under budget".** Scene 1 ($1,000) is finished for $500.
   Scene 2 ($10,000, four pages) has a $9,000 invoice with no order. With one page filmed on the
   invoice's day, the film is "$6,000 over budget". With none, it's "$500 under budget", and the
   lowest forecast is $1,000 under. Likewise an overrun stays hidden within an order, or on a rental
   without days: $9,000 billed for half of a $10,000 rental reads "On budget", and the chart puts it
   down to work "filmed or committed early". Is rule 5 in NOTES.md meant to allow these?
3. **One late date moves the whole report.** In the example, date invoice 2027 on 2026-11-23, not
   2026-10-23. The film goes from 5.5 to 26.5 days behind, and its top forecast rises by $407,400.
   Only the "As of" date shows why. Should it warn when that's well after the last day filmed?
4. **Omitting a scene can add days behind.** Four equal scenes are due on 5, 6 and 7 October and
   30 November 2026, and the first two are filmed. As of 30 October that's 1 day behind. Omit the
   November scene and it's 18, because the break now falls after the schedule's end. The ticket asks
   for its rows to count as deleted, but also that an omitted scene never counts as delay.
5. **Omitting can also flatter.** Omit 7, 11 and 16 from the example, and it's "0.8 shooting days
   ahead" on "day 12 of 22", though the crew has filmed on 15 days. And if a $10,000 rental without
   days serves two equal scenes, one is omitted and the other is filmed for $5,000 of it, that's
   "$5,000 under budget". The line about omissions gives only the scene's own budget.
6. **A slip in the records can count twice, without a word.** In the example, invoice 2026 with
   `for` 14 in place of its order adds $48,000 of overspending. Invoice 2027 entered again with no
   vendor adds $21,500. Repeating the row `2026-10-22,14,1 4/8,` in filmed.csv finishes that scene.
7. **An advance that's deducted on the invoice hides a high rate.** A $4,000 crew for four days gets
   a $2,000 advance, and then bills two days at $1,200 each. Entered as the $400 that's left to pay,
   it reads "On budget", not $400 over. Only NOTES.md says to enter it in full with a credit note.
8. **A refund on an open order saves nothing.** A $1,000 order is billed in full and then credited
   $200. The wrapped film's final cost stays $1,000, with $200 on order, until the order is closed.
9. **The first eighth of a page sets the forecast's rate.** On a $501,000 film, 1/8 of a ten-page
   $1,000 scene, with $900 invoiced that day, gives a final cost of up to $36,322,500.
10. **Scenes with no budget are never late within the schedule.** With 1 of 11 pages filmed on the
    last day, a film reads "On schedule" if the other scenes have a budget of 0 and no rentals.
11. **An omitted scene's cells still have to be readable.** `cut` for its date in schedule.csv is
    refused, though the ticket counts that row as deleted. So is 0 for its pages in scenes.csv.

## 2027-01-09, at 532fdbb: one bug, in the likely wrap and the days to make up

### Bug: the likely wrap doesn't give the remaining scenes their scheduled time
NOTES.md says "The likely wrap gives the remaining work its scheduled time. The days to make up are
never more than the days of work that remain." Both fail when scenes of unequal budgets are filmed
out of order, which is the case that SPEC.md is about.

**Input.** Ten scenes, 1 to 10, of four pages each. One is scheduled on each weekday from 2026-10-05
to 2026-10-16, in order. One has a budget of 90000, and the others 10000. There are no rentals or
orders. Each scene that's filmed is filmed whole, and invoiced at its budget that day.

| Case | The right answer | The chart says |
|-|-|-|
| Scene 10 is the costly one. It's filmed on 5 October, and nothing else is. | Nine scenes remain, and the schedule gives them nine days. The wrap is 16 October. | "Likely wrap 6 Oct", the next day, with "4 of 40 pages filmed". |
| Scene 1 is the costly one, and is postponed. Scenes 2 to 10 are filmed on the first nine days, to 15 October. | One scene remains, and the schedule gives it one day. The wrap is 16 October. At most one day is to be made up, so the top forecast is at most $198,000. | "Likely wrap 28 Oct", and "$324,000 with 8.0 days to make up". Film the scene on the 16th, and it's "On schedule", at $180,000. |
| example/, as it is. | What remains has 11.3 scheduled days, so the wrap is 10 November. | "Likely wrap 16 Nov". |

The days behind are as README.md defines them, and aren't part of this. The program's answers do fit
another reading, in which the "remaining work" is just a sum of money, given the time that the end
of the plan takes to spend it. The test "swapping a costly scene for a cheap one…" expects such a
wrap. But no document gives that rule, and a wrap tomorrow with 36 of 40 pages left would mislead.

### What was tried
All of it was run on the built program. The last review compared the table of scenes with a model,
so this one looked at the chart, the calendar and the other tables.
- 5,000 random films of up to 14 scenes, across a new year, on default and chosen dates. The days
  behind and the range of final costs matched a new model, and so did the wrap, on the reading by
  money. The chart's two lists added up, its lines stayed in the picture, and each rental's row
  balanced. An earlier row of the table of days equaled that date's own report. Shuffling the
  schedule, filming, orders and invoices didn't change a byte of the chart.
- Charts seen in a browser: before the shoot, far ahead, months late, and with Arabic text.
- Line numbers after blank rows and cells of two lines, unseen characters in headings, odd lengths,
  16-digit amounts, and dates in the years 0, 26 and 9999.
- A named pipe as input, a full disk, twelve runs with one `--out`, a refused run over an old
  chart, and the program's own tables fed back to it.

### For the owner to decide
These are beside the eleven above. The likeliest to hurt is first.

1. **Crew days that are already spent read as "committed ahead".** A $100,000 crew is budgeted for
   ten days and ten equal scenes. Eight days are used and billed at the rate, and only two scenes
   are filmed. That's "On budget", with $60,000 committed ahead, though it can buy no more pages.
   Only the top forecast allows for the days that the crew will need.
2. **An added scene does set the forecast's rate, if there's a rental for `all`.** NOTES.md gives it
   as one that has no part in the rate, but it earns its share of that rental. Add 1/8 page with a
   budget of 0 and a $50,000 invoice to the example. Filming it takes the rate from 16.3% to 28.6%
   over, and adds $66,741 to the middle forecast.
3. **A saving of $1 removes the warning about postponed work.** A $1,000 scene is filmed for $999,
   and a $90,000 one is overdue. Real cost is $90,001 below the plan, and the line that says this
   isn't a saving is left out. The days behind still show.
4. **Two slips in a file change the money, with nothing on standard error.** In the example, type
   a ditto mark (`"`) for the vendor of invoices 2003 and 2004. That's valid CSV for one row, so
   $9,460.02 is lost. Blank the heading `closed` in orders.csv, and $1,900 more is overspent. Should
   a line break in a vendor, or a filled column with no heading, be named?
5. **A far-off closing date that means "still open" releases the order at the wrap.** A finished
   $1,000 film has an unbilled $1,500 order that closes on 9999-12-31. The report is as of that
   day, and reads "$1,000 under budget", with the warning about missing costs.
6. **One odd cent can cost a day.** Three equal scenes share a $100 rental, and the second is filmed
   in place of the first. That's $0.01 and 0.1 days behind, and the likely wrap is a day late.
7. **One Saturday in the schedule makes every Saturday after its end a shooting day.** Move scene 2
   of the example to 10 October. As of 30 November it's 35.5 days behind, not 31.5.
8. **An input file can't be a link to another folder,** as a shared scenes.csv might be. It's
   refused as "access is denied", after advice on editing package.stet. README.md doesn't say so.
9. **Long titles in capitals run under their bars** in the lists, as with
   `INT. HARBOUR WAREHOUSE MEN'S ROOM - DAY`. Only the last few letters are hidden.
