# Reviews

## 2027-01-09, at fd1225c: no bug found

### What was tried
All of it was run on the built program.
- 4,000 random films of up to nine scenes, with omissions, reshoots, credit notes, closed orders and
  rentals with days. Every cell of the table of scenes matched a new model of the rules in NOTES.md,
  and no format crashed. Omitting a scene gave the same plan, days behind and wrap as deleting it.
  No reshoot moved those, or lowered the film's cost or overspend.
- Each file cut short, empty, doubled, in UTF-16, with a byte-order mark and with other line ends.
  Odd amounts, lengths and dates, and titles with markup, formulas and control codes.
- `--out` aimed at an input through links, at a folder and at a missing folder. Wrong options.
- Size. 250 scenes, 300 rentals for `all` and 30,000 invoices over 400 days take 6 s. Far beyond a
  feature film it's slow: 1,000 scenes and 100,000 invoices over 700 days take 43 s, and twice that
  many with 1,000 such rentals take 218 s.

### For the owner to decide
Each of these follows the written rules, but could mislead a reader. The likeliest to hurt is first.

1. **Late bills read as a saving, and any small invoice turns the warning off.** A $20,000 rental
   without days serves two equal scenes. One is filmed, on budget, and the rental has billed only
   $50. The chart says "$9,950 under budget", with no warning. The same goes for a finished $10,000
   scene with one $50 receipt. Should it also warn when cost is far below what's earned?
2. **Postponing can turn "over budget" into "under budget".** Scene 1 ($1,000) is finished for $500.
   Scene 2 ($10,000, four pages) has a $9,000 invoice with no order. With one page filmed on the
   invoice's day, the film is "$6,000 over budget". With none, it's "$500 under budget", and the
   lowest forecast is $1,000 under. Likewise an overrun stays hidden within an order, or on a rental
   without days: $9,000 billed for half of a $10,000 rental reads "On budget", and the chart puts it
   down to work "filmed or committed early". Is rule 5 in NOTES.md meant to allow these?
3. **One late date moves the whole report.** In the example, date invoice 2027 on 2026-11-23, not
   2026-10-23. The film goes from 5.5 to 26.5 days behind, and its top forecast rises by $407,400.
   Only the "As of" date shows why. Should it warn when that's well after the last day filmed?
4. **Omitting a scene can add days behind.** Four equal scenes are due on 5, 6 and 7 October and
   30 November 2026, and the first two are filmed. As of 30 October that's 1 day behind. Omit the
   November scene and it's 18, because the break now falls after the schedule's end. The ticket asks
   for its rows to count as deleted, but also that an omitted scene never counts as delay.
5. **Omitting can also flatter.** Omit 7, 11 and 16 from the example, and it's "0.8 shooting days
   ahead" on "day 12 of 22", though the crew has filmed on 15 days. And if a $10,000 rental without
   days serves two equal scenes, one is omitted and the other is filmed for $5,000 of it, that's
   "$5,000 under budget". The line about omissions gives only the scene's own budget.
6. **A slip in the records can count twice, without a word.** In the example, invoice 2026 with
   `for` 14 in place of its order adds $48,000 of overspending. Invoice 2027 entered again with no
   vendor adds $21,500. Repeating the row `2026-10-22,14,1 4/8,` in filmed.csv finishes that scene.
7. **An advance that's deducted on the invoice hides a high rate.** A $4,000 crew for four days gets
   a $2,000 advance, and then bills two days at $1,200 each. Entered as the $400 that's left to pay,
   it reads "On budget", not $400 over. Only NOTES.md says to enter it in full with a credit note.
8. **A refund on an open order saves nothing.** A $1,000 order is billed in full and then credited
   $200. The wrapped film's final cost stays $1,000, with $200 on order, until the order is closed.
9. **The first eighth of a page sets the forecast's rate.** On a $501,000 film, 1/8 of a ten-page
   $1,000 scene, with $900 invoiced that day, gives a final cost of up to $36,322,500.
10. **Scenes with no budget are never late within the schedule.** With 1 of 11 pages filmed on the
    last day, a film reads "On schedule" if the other scenes have a budget of 0 and no rentals.
11. **An omitted scene's cells still have to be readable.** `cut` for its date in schedule.csv is
    refused, though the ticket counts that row as deleted. So is 0 for its pages in scenes.csv.
