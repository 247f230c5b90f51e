# shootcost

Draws one SVG chart of a film's planned cost, the budgeted value of what's been filmed, and the real
cost. It tells a production that's behind from one that's overspending: brackets give the gaps in
shooting days and in money, a fan extends the range of final costs, and two lists name the scenes.

    stet build -o tmp/shootcost
    tmp/shootcost example --title "The Salt Road" -o tmp/chart.svg
    tmp/shootcost example --as-of 2026-10-16 --currency £ > tmp/last-week.svg
    tmp/shootcost example --format scenes

The example has cost $136,022.82 less than planned, but only because its storm, fire and regatta
were postponed. It's 5.5 shooting days behind, and $65,385.60 over budget.

The report is as of the latest record, unless `--as-of` names a day. `--format days` and
`--format scenes` give the figures as CSV. The exit code is 1 for a mistake in the records, 2 for a
wrong option or an unreadable file, and 3 if the output can't be written.

## What the accountant supplies
A folder of six UTF-8 CSV files, as in example/. One with nothing to list needs only its heading
row. Columns in brackets may be left out, and others are ignored.

| File | Columns | |
|-|-|-|
| scenes.csv | scene, [title], pages, budget | The budget leaves out shared rentals. |
| schedule.csv | date, scene, [pages] | The original schedule, with every page once. Blank pages mean the whole scene. |
| filmed.csv | date, scene, pages, reshoot | Pages completed that day. `reshoot` is yes, no or blank. |
| rentals.csv | rental, budget, scenes | Any shared cost. `scenes` is a list such as `4; 11; 12A`, or `all`. |
| orders.csv | order, date, for, amount, [closed] | `for` is a scene or a rental. On the `closed` date, what isn't invoiced is released. |
| invoices.csv | invoice, [vendor], date, order, for, amount | Fill in the `order` that it settles, or else `for`. A negative amount is a credit note. |

Dates are written as 2026-10-05, pages as `2 3/8` or `2.375`, and amounts as `1250.50`, `1,250.50`,
`-80` or `(80.00)`.

## Reading the chart
- **Planned** and **filmed** (`earned` in the tables) value each scene's pages at its budget, with
  its shares of the rentals. The gap between them is delay.
- **Real cost** is every invoice, plus the unsettled part of each open order. The part that's for
  pages still to be filmed, within their budget, is **committed ahead**. The rest is **used**, and
  its gap from the filmed curve is overspending.
- **Days behind** is how many shooting days ago the plan had reached the value that's now filmed.
- **Final cost** has three cases for the budget that's neither earned nor committed. It costs what
  was budgeted; it runs over or under as the scenes begun so far have; or it does that, and each day
  to be made up also costs an average day's budget.

## What's proved
- An open order costs its amount or its invoices, whichever is more, so an invoice within the order
  adds nothing. Matching invoices to orders, and telling when an order is open, are only tested.
- A scene never earns more than its budget, and logging a reshoot doesn't change what it has earned.
- A rental's shares of budget and of cost add up to the cent, and the scenes together carry every
  budget and cost once. Which scene gets how much is only tested.
- Leaving rentals aside, a scene that hasn't begun shows no saving (unless it has a net refund), and
  is over budget only if its cost is above its whole budget. The same for rentals is only tested.
- No forecast is below the real cost so far.

Everything else is only tested: reading the files, the days and the wrap date, the size of each
forecast, the tables and the drawing. The three curves are compared with an independent model on
generated productions. That the amounts fit in 64 bits of cents is checked at run time, as they're
read.
