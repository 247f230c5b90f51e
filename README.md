# shootcost

Draws one SVG chart of a film's planned cost, the budgeted value of what's been filmed, and the real
cost. It tells a production that's behind from one that's overspending: brackets give the gaps in
shooting days and in money, a fan extends the range of final costs, and two lists name the scenes.

    stet build -o tmp/shootcost
    tmp/shootcost example --title "The Salt Road" -o tmp/chart.svg
    tmp/shootcost example --as-of 2026-10-16 --currency £ > tmp/last-week.svg
    tmp/shootcost example --format scenes
    tmp/shootcost example --format rentals

The example has cost $135,438.86 less than planned, but only because its storm, fire and regatta
were postponed. It's 5.5 shooting days behind, and $66,385.60 over budget. Its grip crew is paid by
the day, 10% above its rate, and has five days that aren't billed yet.

The report is as of the latest day on which anything was filmed, ordered or invoiced, unless
`--as-of` names one. Once every page is filmed, closing dates count too, so that the last report
releases what wasn't spent. The command never reads the clock, so an order or an invoice that's
dated in the future still sets the date.

`--format days`, `--format scenes` and `--format rentals` give the figures as CSV. The last has
every rental in the file's order, and one without days has blank day cells and accrues 0.00. The
exit code is 1 for a mistake in the records, 2 for a wrong option or an unreadable file, and 3 if
the output can't be written.

## What the accountant supplies
A folder of six UTF-8 CSV files, as in example/. One with nothing to list needs only its heading
row. Columns in brackets may be left out. Any that aren't listed here are ignored, and named on
standard error, with a line for each file, in the order below. A run that's refused prints only its
refusal.

    shootcost: orders.csv: ignored columns: "Date closed", "notes"

| File | Columns | |
|-|-|-|
| scenes.csv | scene, [title], pages, budget, [omitted] | The budget leaves out shared rentals. `omitted` is yes, no or blank. |
| schedule.csv | date, scene, [pages] | The original schedule, with every page once, unless its scene is omitted. Blank pages mean the whole scene. |
| filmed.csv | date, scene, pages, reshoot | Pages completed that day. `reshoot` is yes, no or blank. |
| rentals.csv | rental, budget, scenes, [days] | Any shared cost. `scenes` is a list such as `4; 11; 12A`, or `all`. If it's paid by the day, `days` is how many its budget pays for, 1 or more. |
| orders.csv | order, date, for, amount, [closed] | `for` is a scene or a rental. On the `closed` date, what isn't invoiced is released. |
| invoices.csv | invoice, [vendor], date, order, for, amount, [days] | Fill in the `order` that it settles, or else `for`. A negative amount is a credit note. `days` is the days billed, 0 or more, and is only for a rental with days. |

Dates are written as 2026-10-05, pages as `2 3/8` or `2.375`, and amounts as `1250.50`, `1,250.50`,
`-80` or `(80.00)`. `12,50` and `25.000` could be misread, and are refused.

On an invoice for a rental with days, 0 days mark an extra, such as overtime, and a blank marks an
advance. A credit note takes its days back. An amount of 0 with days writes off days that won't be
charged.

## Omitting a scene
To drop a scene that was never filmed, add an `omitted` column to scenes.csv and put `yes` in its
row. The other files can stay as they are.

    scene,title,pages,budget,omitted
    6,"The Anchor, night",4 6/8,27500,
    7,Storm at sea,3 1/8,118000,yes

Whatever the report's date, its budget and pages then leave the film's, and its rows in the schedule
count as deleted. Each rental is divided among the scenes that remain, and the shoot wraps once
those are filmed. The line under the chart's title says how many scenes are omitted, and what that
took off the budget. A rental with no scene left loses its budget too, which that line gives apart.

The scene keeps its row in the table of scenes, with a budget of 0.00. So whatever is invoiced or on
order for it, or for a rental with no scene left, is overspending. Close an order that's canceled.

A row for an omitted scene in filmed.csv is refused, even a reshoot, and so is omitting every scene.

## Reading the chart
- **Planned** and **filmed** (`earned` in the tables) value each scene's pages at its budget, with
  its shares of the rentals. The gap between them is delay.
- **Real cost** is every invoice, plus the unsettled part of each open order, plus what's accrued.
  The part that's for pages still to be filmed, within their budget, is **committed ahead**. The
  rest is **used**, and its gap from the filmed curve is overspending. Once a scene has begun, its
  own costs count as committed ahead only if an order covers them or they're its deposit.
- **Accrued** is what rentals with days have cost beyond their invoices and orders. Days that aren't
  billed yet count at the budget's daily rate, unless an advance or an order covers them. A high
  rate or an extra day is overspending at once. NOTES.md has the exact rules.
- A scene's **deposit** is the sum of its invoices that have no order and are dated before the day
  of its first page. Credit notes count in that sum, and a sum below zero is no deposit. A reshoot
  isn't a first page.
- **Days behind** is how many shooting days ago the plan had reached the value that's now filmed.
- **Final cost** has three cases for the budget that's neither earned nor committed. It costs what
  was budgeted; it runs over or under as the scenes begun so far have; or it does that, and each day
  to be made up also costs an average day's budget.

## What's proved
The proofs start from the records once they've been read, and end at the figures that are handed to
the drawing: each scene's, today's totals and every point of the curves.

- **Nothing counts twice.** What's booked is the invoices that have no order, plus each open order's
  amount or its invoices, whichever is more, plus the invoices of the other orders. An order is open
  from its date until the day it's closed. What's on order is what's booked less all the invoices,
  and the real cost is what's booked plus what rentals with days have accrued. An invoice within its
  open order changes neither what's booked nor what a scene has overspent of its own budget. That it
  leaves what's accrued and the forecasts alone, unless it gives days, is only tested.
- **A scene never earns more than its budget.** It earns the part of its own budget, and of each of
  its shares, that its filmed pages are of its length, rounded down. The plan is valued likewise.
- **A reshoot earns nothing,** wherever it's logged, and no reshoot, order or invoice changes what
  any scene has planned or earned. That they leave the gap in days alone, and that a reshoot never
  lowers the film's real cost or overspend, are only tested.
- **A deposit isn't overspending.** If a scene's only cost is a deposit within its budget, no
  filming puts it over that budget. Cost beyond a scene's own budget always shows, and once the
  scene is finished, what it has overspent of that budget is exactly its cost less the budget. Its
  shares of the rentals are added to this, and may be over or under.
- **Rentals are divided to the cent.** The shares of budget and of cost add up exactly, and each
  amount that's divided is less than a cent from its exact part, by the rule in NOTES.md. A scene
  pays nothing for a rental that doesn't serve it. Which scene gets an odd cent is only tested.
- **Unbilled days aren't a saving.** A rental with days has the days used and billed, the real cost
  and the overspend that NOTES.md gives. While it has pages left, its overspend is at least what
  invoices with days charge above the worth of the days billed, less any net credit without days.
- **An invoice replaces its accrual.** Once a rental's scenes are finished and every day used is
  billed, nothing is accrued. An invoice with no order that bills accrued days at their worth, and
  that no advance or order covers, changes neither the real cost nor the overspend, unless more days
  had been credited than billed. That the same goes for one within an order is only tested.
- **Postponing isn't a saving,** with rentals included. A scene that hasn't begun shows a saving
  only if it, or a rental that serves it, has a net refund. It's over budget only if one of those
  has cost more than its whole budget, or is a rental with days that's billed above its rate and has
  earned nothing. What the film has overspent doesn't depend on the schedule. Filming fewer pages
  with the same orders and invoices never adds to the savings on scenes and rentals, unless a rental
  with days is used on fewer. It can hide an overrun that's still within a scene's budget. None of
  this covers the second and third forecasts, which assume that a postponed scene will run as the
  others have.
- **An omitted scene is never behind, and has no budget to save.** It plans and earns nothing, and
  all of its own cost is overspending. It shows a saving only if it, or a rental that serves it, has
  a net refund. The film counts as all filmed just when its other scenes are. Taking its budget, its
  schedule and its place in the rentals away is part of reading the files, and is only tested. So is
  that it leaves the days behind as they'd be without it.
- **A closing date doesn't set the report's date while pages are left.** Until then, the default is
  the latest day on which anything was filmed, ordered or invoiced, if there is one. That closing
  dates leave the days behind alone, and that they count after the wrap, are only tested.
- **No forecast is below the real cost so far.** The first is the budget plus what's overspent, and
  the third adds to the second only when there are days behind. The sizes of the second and third
  are only tested.

## What's only tested
- These are compared with an independent model, on generated productions of three scenes, of which
  up to two are omitted: all the figures above, the days that the curves have points for, the days
  behind, the wrap date, the three forecasts and the table of rentals.
- The finished SVG is read back by its own axes and legend, and compared with the same model: the
  curves, the band, the fan, the brackets, the marked days, the headline figures, the legend's
  totals, what's omitted and the warning about missing costs.
- The lines about ignored columns are checked on generated headings, in every file and format.
- Examples cover reading the files (which includes matching invoices to orders, and refusing a bad
  record by file and line), the other CSV tables, the lists of scenes, the other wording and where
  labels go.

That the amounts and the worth of the days used fit in 64 bits of cents, that a rental lists each
scene once, and that an omitted scene has no budget, schedule or filming, are checked at run time,
as they're read. The proofs are about runs that finish, and don't rule out a crash.
