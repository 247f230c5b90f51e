# Notes

## Rules that must always hold
1. Nothing counts twice. An invoice replaces the part of the purchase order that it settles, and the
   accrual for the days that it bills. So one that's within its open order changes neither what's
   overspent nor any forecast, unless it gives days. Once a rental's scenes are finished and every
   day used is billed, nothing is accrued.
2. A scene never earns more than its budget.
3. A reshoot adds only cost: it earns nothing, and never lowers the whole film's real cost or
   overspend. One scene's share of a rental with days, or an upper forecast, may fall.
4. Shared costs are divided to the cent, among only the scenes that they serve.
5. Postponing a scene never looks like a saving, and overspending never looks like a delay. But
   postponing can hide an overrun that's within a scene's budget. And on a rental with days, a day
   used is a cost, so using fewer may save money.
6. No final cost is forecast below what's already invoiced or on order.
7. A record that can't be understood is refused by file and line, and never skipped.
8. Cost beyond a scene's whole budget always shows. If its only cost is a deposit within that
   budget, filming its pages never shows it as overspending, but a deposit hides nothing once the
   scene is finished.
9. While pages are left to film, no closing date changes the report's default date or its days
   behind.
10. While a rental with days has pages left to film, unbilled days never read as a saving, and
    whatever invoices with days charge above the worth of the days billed shows, net of credit
    notes.
11. An omitted scene never counts as delay, and its own budget never reads as a saving. Omitting a
    scene never turns a date into a shooting day, whichever others are omitted.
12. On a given date, no budget or cost changes the likely wrap or the days to make up.

## Other rules

### Scenes
- Pages that are logged beyond a scene's length earn nothing.
- Once a scene has begun, an order counts as committed ahead even if it's for a reshoot. Invoices
  with no order from the first page's day on, and whatever is billed beyond an order, are set
  against what the scene has earned. So a credit note from that day on offsets those, and doesn't
  lower the deposit.
- An invoice within its order is treated as the order was. So overspending within an order or a
  deposit shows only once the scene passes its budget or is finished.
- An added scene can go on the schedule's last day with a budget of 0. It then takes a share of each
  rental for `all`, which moves the plan and the days behind.

### Omitted scenes
- A date is a shooting day only if it would be one whichever of the omitted scenes kept their rows
  in schedule.csv, be that all, some or none. So if the whole last week is omitted, only its last
  day is a shooting day.
- The pages in those rows needn't add up. But a date or a length there that can't be understood is
  refused, as is one in the scene's row of scenes.csv.
- A rental with no scene left has a budget of 0 in the table of rentals. Its cost goes by pages to
  the omitted scenes that it lists.
- A row for an omitted scene in filmed.csv is refused even if it's dated after the report.

### Rentals
- A rental's budget is divided by the pages of the scenes served, and what's committed ahead by
  what each has still to earn of it. Of the remaining cost, real cost's excess over the budget goes
  by pages, and the rest by what each scene has earned of it. If nothing is earned, or the remaining
  cost is negative, it all goes by pages. So a high rate may put unbegun scenes over budget while a
  rental with days has earned nothing.
- Of two equal shares, the earlier scene gets the odd cent.
- On a rental without days, cost beyond what's earned is committed ahead, as far as the budget goes.
  So if it's billed above its rate, that shows only once it passes its budget.
- On a rental with days, as of any date:
  - Days used are the dates on which any scene that it serves was filmed, reshoots and pages beyond
    a scene's length included. Days billed are its invoices' net days, or 0 if that's negative.
  - Days needed are the days used once all its remaining scenes are finished. Until then they're
    those or its `days`, whichever is more. Omitting a scene doesn't lower its `days`.
  - The worth of n days is budget × n / `days`, rounded down to the cent. It can exceed the budget.
  - Booked is its invoices plus what's on order. Cover is booked less the invoices that give days
    (0 included), or 0 if that's negative.
  - The cost of n days is booked + max(0, worth of n − worth of days billed − cover).
  - Its overspend is the cost of the days needed less its budget. But a saving is limited to what it
    has earned beyond the cost of the days used, if anything.
  - Its real cost is the cost of the days used, or earned plus overspend if that's more. The part
    above booked is accrued. Committed ahead is real cost less earned and overspend.

### Orders and invoices
- A credit note reopens its order, since it undoes part of an invoice. A refund that won't be billed
  again needs the order closed, or no order on the credit. If the order has no invoice to undo, more
  is shown as on order than was ordered.
- An invoice counts from its own date, even if that's before its order's or after the order closed.
  From its date on, an order covers its invoices up to its amount, even once it's closed.
- A vendor's invoice number may appear once, so an invoice that's split needs a suffix on each line.

### Days, forecasts and warnings
- Shooting days are those of the original schedule. After its end they go on, except on weekdays
  that it passed over and on a weekend it didn't use, unless something other than a reshoot was
  filmed that day. Other days are shaded. The count stops when the last page is filmed.
- The gap in days is rounded away from zero, to a tenth.
- For the work left, each scheduled day is shared equally among its pages, and a scene's filmed
  pages use up its earliest-dated rows first. The unfilmed shares are added exactly, and the sum is
  rounded up to a tenth of a day. The likely wrap rounds that up to whole shooting days.
- If nothing has been filmed, ordered or invoiced, the default date is the eve of the shoot.
- Until the scenes begun have both earned and cost something, the middle forecast equals the first.
  A scene that has earned nothing, such as an omitted one, has no part in its rate. An added scene
  with no budget does have a part, once it earns a share of a rental.
- The figures in a range of final costs are rounded up to whole units of currency.
- The warning that costs may be understated also counts a begun scene, or a rental without days that
  serves one, that has a budget and no cost, even if it hasn't earned a cent yet. A net refund is
  less than half of nothing, so it counts on a begun scene with no budget, and on a rental that
  isn't in use.

### Files
- Names and numbers are matched without regard to case. A scene and a rental can't share a name.
- A scene can't be called `all`, or have a semicolon in its name. A rental's list may use commas for
  semicolons, but an entry that's a scene's whole name, such as `23, 24`, means that scene.
- `days` is written in digits alone, so `2.0`, `+2` and `1,000` are refused, and so is `-1` on a
  credit note. Even 0 is refused on an invoice that isn't for a rental with days.
- Ignored columns are given in the file's order, with their headings as written but trimmed. One
  whose heading matches an earlier one's is left out, and so is one with only spaces in its heading
  and its cells. A line break or a terminal's code in a heading is escaped, as in `\x0a`. They're
  named before the output is written, so also when it can't be.
- The table of scenes quotes every cell of a row that has a negative amount. The table of rentals
  quotes only a name that needs it. A spreadsheet reads them alike.
- A file that isn't UTF-8 is a mistake in the records, and is refused by its first such line.
- `--out` is refused if it names one of the input files.
