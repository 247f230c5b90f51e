# Notes

## Open questions
There are none.

## Rules that must always hold
1. Nothing counts twice: an invoice replaces the part of the purchase order that it settles. So one
   that's within its open order changes neither what's overspent nor any forecast.
2. A scene never earns more than its budget.
3. A reshoot adds only cost.
4. Shared costs are divided to the cent, among only the scenes that they serve.
5. Postponing a scene never looks like a saving, and overspending never looks like a delay.
6. No final cost is forecast below what's already invoiced or on order.
7. A record that can't be understood is refused by file and line, and never skipped.
8. If a scene's only cost is a deposit within its budget, filming its pages never shows it as
   overspending.
9. Cost beyond a scene's whole budget always shows, and a deposit never hides anything once its
   scene is finished.
10. While pages are left to film, no closing date changes the report's default date or its days
    behind.

## Other rules
- Part of a scene earns in proportion to its pages, rounded down to the cent. Pages logged beyond
  its length earn nothing. Of two equal shares of a rental, the earlier scene gets the odd cent.
- Before a scene begins, all its costs are committed ahead, as far as its budget goes. Once it has
  begun, its deposit and its ordered money are, as far as its unearned budget goes. That includes an
  order for a reshoot. Invoices with no order from the first page's day on, and whatever is billed
  beyond an order, are set against what it has earned. So a credit note from that day on offsets
  those, and doesn't lower the deposit.
- An invoice within its order is treated as the order was. So overspending within an order or a
  deposit shows only once the scene passes its budget or is finished.
- A rental's budget is divided by the pages of the scenes served. Its cost fills the filmed pages'
  shares first and then the others', and an overrun goes by pages. Nothing says which days an
  invoice covers, so a rental that's billed above its rate shows only once it passes its budget.
  Listing it as a rental for each week shows it sooner.
- A credit note reopens its order, since it undoes part of an invoice. A refund that won't be billed
  again needs the order closed, or no order on the credit. If the order has no invoice to undo, more
  is shown as on order than was ordered.
- The plan is the original one, so every scene has to be on the schedule. An added scene can go on
  its last day with a budget of 0. It then takes a share of each rental for `all`, which moves the
  plan and the days behind. A cut scene stays "not filmed", and the days behind keep growing, until
  it's taken off both lists. Anything that was spent on it then has to be charged to another scene.
- Names and numbers are matched without regard to case. A scene and a rental can't share a name.
- A scene can't be called `all`, or have a semicolon in its name. A rental's list may use commas for
  semicolons, but an entry that's a scene's whole name, such as `23, 24`, means that scene.
- A vendor's invoice number may appear once, so an invoice that's split needs a suffix on each line.
- An invoice counts from its own date, even if that's before its order's or after the order closed.
  From its date on, an order covers its invoices up to its amount, even once it's closed.
- Shooting days are those of the original schedule. After its end they go on, except on weekdays
  that it passed over and on a weekend it didn't use, unless something other than a reshoot was
  filmed that day. Other days are shaded. The count stops when the last page is filmed.
- The gap in days is rounded away from zero, to a tenth. The likely wrap gives the remaining work
  its scheduled time. The days to make up are never more than the days of work that remain.
- Until the scenes begun have both earned and cost something, the middle forecast equals the first.
  A scene that has earned nothing, such as an added one with no budget, has no part in its rate.
  A range's figures are rounded up to whole units of currency.
- If nothing has been filmed, ordered or invoiced, the default date is the eve of the shoot.
- The chart warns when a scene that has begun, or a rental that serves one, has a budget but no cost
  of its own yet.
- Ignored headings are given in the file's order, as written but trimmed. Blank ones are left out,
  and so is one that matches an earlier one. A line break or a terminal's code in one is escaped, as
  in `\x0a`. They're named before the output is written, so also when it can't be.
- A file that isn't UTF-8 is a mistake in the records, and is refused by its first such line.
- `--out` is refused if it names one of the input files.
