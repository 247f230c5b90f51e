# shootcost

Draws one SVG chart of a film's planned cost, the budgeted value of what's been filmed, and the real
cost. It tells a production that's behind from one that's overspending: brackets give the gaps in
shooting days and in money, a fan extends the range of final costs, and two lists name the scenes.

    stet build -o tmp/shootcost
    tmp/shootcost example --title "The Salt Road" -o tmp/chart.svg
    tmp/shootcost example --as-of 2026-10-16 --currency £ > tmp/last-week.svg
    tmp/shootcost example --format scenes
    tmp/shootcost example --format rentals

The example has cost $135,438.86 less than planned, but only because its storm, fire and regatta
were postponed. It's 5.5 shooting days behind, and $66,385.60 over budget. Its grip crew is paid by
the day, 10% above its rate, and has five days that aren't billed yet.

The report is as of the latest day on which anything was filmed, ordered or invoiced, unless
`--as-of` names one. Once every page is filmed, closing dates count too, so that the last report
releases what wasn't spent. The command never reads the clock, so an order or an invoice that's
dated in the future still sets the date.

`--format days`, `--format scenes` and `--format rentals` give the figures as CSV. The last has
every rental in the file's order, and one without days has blank day cells and accrues 0.00. The
exit code is 1 for a mistake in the records, 2 for a wrong option or an unreadable file, and 3 if
the output can't be written.

## What the accountant supplies
A folder of six UTF-8 CSV files, as in example/. One with nothing to list needs only its heading
row. Columns in brackets may be left out. Any that aren't listed here are ignored, and named on
standard error, with a line for each file, in the order below. One with no heading is named by its
position from 1, if any cell in it is filled. A run that's refused prints only its refusal.

    shootcost: orders.csv: ignored columns: "Date closed", "notes", column 7

| File | Columns | |
|-|-|-|
| scenes.csv | scene, [title], pages, budget, [omitted] | The budget leaves out shared rentals. `omitted` is yes, no or blank. |
| schedule.csv | date, scene, [pages] | The original schedule, with every page once, unless its scene is omitted. Blank pages mean the whole scene. |
| filmed.csv | date, scene, pages, reshoot | Pages completed that day. `reshoot` is yes, no or blank. |
| rentals.csv | rental, budget, scenes, [days] | Any shared cost. `scenes` is a list such as `4; 11; 12A`, or `all`. If it's paid by the day, `days` is how many its budget pays for, 1 or more. |
| orders.csv | order, date, for, amount, [closed] | `for` is a scene or a rental. On the `closed` date, what isn't invoiced is released. |
| invoices.csv | invoice, [vendor], date, order, for, amount, [days] | Fill in the `order` that it settles, or else `for`. A negative amount is a credit note. `days` is the days billed, 0 or more, and is only for a rental with days. |

Dates are written as 2026-10-05, pages as `2 3/8` or `2.375`, and amounts as `1250.50`, `1,250.50`,
`-80` or `(80.00)`. `12,50` and `25.000` could be misread, and are refused.

No cell, in any column, may hold both a line break and at least as many commas as separate its
file's headings. That's how a row looks when two ditto marks (`"`) have swallowed it, so it's
refused, by the line where its row begins.

On an invoice for a rental with days, 0 days mark an extra, such as overtime, and a blank marks an
advance. A credit note takes its days back. An amount of 0 with days writes off days that won't be
charged.

## Omitting a scene
To drop a scene that was never filmed, add an `omitted` column to scenes.csv and put `yes` in its
row. The other files can stay as they are.

    scene,title,pages,budget,omitted
    6,"The Anchor, night",4 6/8,27500,
    7,Storm at sea,3 1/8,118000,yes

Whatever the report's date, its budget and pages then leave the film's, and its rows in the schedule
count as deleted, except in deciding the shooting days. Each rental is divided among the scenes that
remain, and the shoot wraps once those are filmed. The line under the chart's title says how many
scenes are omitted, and what that took off the budget. A rental with no scene left loses its budget
too, which that line gives apart.

Omitting a scene never turns a date into a shooting day, so a break before it stays a break. A day
that had only omitted scenes is a day off too if another scene comes after it, even an omitted one.
The likely wrap passes over those days.

The scene keeps its row in the table of scenes, with a budget of 0.00. So whatever is invoiced or on
order for it, or for a rental with no scene left, is overspending. Close an order that's canceled.

A row for an omitted scene in filmed.csv is refused, even a reshoot, and so is omitting every scene.

## Reading the chart
- **Planned** and **filmed** (`earned` in the tables) value each scene's pages at its budget, with
  its shares of the rentals. The gap between them is delay.
- **Real cost** is every invoice, plus the unsettled part of each open order, plus what's accrued.
  The part that's for pages still to be filmed, within their budget, is **committed ahead**. The
  rest is **used**, and its gap from the filmed curve is overspending. Once a scene has begun, its
  own costs count as committed ahead only if an order covers them or they're its deposit.
- **Accrued** is what rentals with days have cost beyond their invoices and orders. Days that aren't
  billed yet count at the budget's daily rate, unless an advance or an order covers them. A high
  rate or an extra day is overspending at once. NOTES.md has the exact rules.
- A scene's **deposit** is the sum of its invoices that have no order and are dated before the day
  of its first page. Credit notes count in that sum, and a sum below zero is no deposit. A reshoot
  isn't a first page.
- **Days behind** is how many shooting days ago the plan had reached the value that's now filmed.
- The **likely wrap** goes by pages, and not by value. The **work left** is the time that the
  schedule gave to the pages that aren't filmed, and the wrap is that many shooting days after the
  report's date. The **days to make up** are the work left less the scheduled days still to come, if
  that's above 0. So a film may be behind with none to make up, or ahead with some.
- **Final cost** has three cases for the budget that's neither earned nor committed. It costs what
  was budgeted; it runs over or under as the scenes begun so far have; or it does that, and each day
  to be made up also costs an average day's budget.
- When real cost is below the plan by more than the film is under budget, the chart says how much of
  that gap is only because filming is behind, and **isn't a saving**.
- The chart warns that **costs may be understated** when a begun scene, or a rental without days,
  has invoices and orders of its own for less than half of what it has earned of its own budget.
  Exactly half doesn't count. A smaller shortfall gets no warning, and can still read as a saving.

## What's proved
The proofs cover the money: today's totals, every point of the curves, and each scene's budget,
planned, earned and real cost. They start once the files have been read, and end before anything is
drawn or printed. Two things that you'll rely on are only tested:

- **The days behind, the work left and the wrap date.** That includes that on a given date no
  reshoot, invoice or closing date changes them, that no budget changes the wrap or the days to make
  up, and that omitting a scene never turns a date into a shooting day.
- **Each scene's overspend and committed ahead, as its row gives them.** The parts are proved, for
  its own budget and for each rental, and so is the film's total. Adding them up into the right row
  isn't, beyond what's said below of scenes that haven't begun or are omitted.

These rules are proved:

- **Nothing counts twice.** An open order counts at its amount or its invoices, whichever is more.
  Before its date, and from the day it's closed, only its invoices count. Real cost is that, plus
  the invoices that name no order, plus what rentals with days have accrued. So an invoice that
  leaves out its order is counted on top of it. One within its open order changes neither the total
  that's invoiced or on order, nor what a scene has overspent of its own budget. That it leaves
  what's accrued and the forecasts alone, unless it gives days, is only tested.
- **A scene never earns more than its budget.** It earns its own budget, and its share of each
  rental, in proportion to the pages filmed, rounded down. The plan is valued by the pages due.
- **A reshoot earns nothing.** No reshoot, order or invoice changes what any scene has planned or
  earned. That a reshoot never lowers the film's real cost or overspend is only tested.
- **A deposit isn't overspending.** If a scene's only cost is a deposit within its own budget, no
  filming puts it over that budget. Cost beyond that budget always counts as overspending. Once the
  scene is finished, its overspend is exactly its cost less that budget. Its shares of the rentals
  are added to this, and may be over or under.
- **Rentals are divided to the cent.** The shares of budget and of cost add up exactly, and a scene
  pays nothing for a rental that doesn't serve it. A share of the budget is less than a cent from
  exact. So is each of the three parts of a share of the cost, which NOTES.md describes. Which scene
  gets an odd cent is only tested.
- **On a rental with days, unbilled days aren't a saving.** Its days used and billed, real cost and
  overspend are as NOTES.md gives them. While it has pages left to film, its overspend is at least
  what invoices with days charge above the budget's rate, less any net credit without days. Scenes
  and other rentals have no such rule, so a bill that's late, with no order, can read as a saving.
- **A large shortfall is counted for the warning.** If no scene is counted, no begun scene has saved
  more than half of what it has earned of its own budget. The same goes for rentals without days.
  That the counts are exact, and that the chart shows them, is only tested.
- **An invoice replaces its accrual.** Once a rental's scenes are finished and every day used is
  billed, nothing is accrued. An invoice with no order that bills accrued days at the budget's rate
  changes neither real cost nor overspend. That assumes that no advance or order covers those days,
  and that no more days had been credited than billed. The same for an invoice within an order is
  only tested.
- **Postponing isn't a saving.** What the film has overspent doesn't depend on the schedule.
  - A scene that hasn't begun shows a saving only if it, or a rental that serves it, was refunded
    more than it cost.
  - It's over budget only if it or such a rental has cost more than its whole budget, or if a rental
    with days is billed above its rate before any of it is earned.
  - With the same orders and invoices, filming fewer pages never adds to the savings on scenes and
    rentals, unless a rental with days is used on fewer days.
  - But it can hide an overrun that's still within a scene's budget, and so turn a film that's over
    budget into one that's under. It can also lower the second and third forecasts, which assume
    that a postponed scene will run as the others have.
- **An omitted scene plans and earns nothing,** and all of its own cost is overspending. Like any
  scene that hasn't begun, it shows a saving only from a refund. The film counts as all filmed just
  when its other scenes are. Taking away its budget, its schedule and its place in the rentals is
  part of reading the files, and is only tested. Its share of a rental goes to the scenes that
  remain, and can read as a saving there.
- **A closing date doesn't set the report's date while pages are left to film.** The default is then
  the latest day on which anything was filmed, ordered or invoiced, if there is one. That closing
  dates count after the wrap is only tested.
- **No forecast is below the real cost so far.** The first is the budget plus what's overspent. The
  third is never below the second, and is above it only when there are days to make up, which are
  never more than the work left. The sizes of the second and third are only tested.

## What's only tested
- These are compared with an independent model, on generated productions of three scenes, of which
  up to two are omitted: all the figures above, the days that the curves have points for, the days
  behind and to make up, the wrap date, the three forecasts and the table of rentals.
- The finished SVG is read back by its own axes and legend, and compared with the same model: the
  curves, the band, the fan, the brackets, the marked days, the headline figures, the legend's
  totals, what's omitted, and the warnings about missing costs and postponed work, which have to fit
  together.
- The lines about ignored columns are checked on generated headings, in every file and format.
- Examples cover reading the files (which includes matching invoices to orders, and refusing a bad
  record by file and line), the other CSV tables, the lists of scenes, the other wording and where
  labels go.

That the amounts and the worth of the days used fit in 64 bits of cents, that a rental lists each
scene once, and that an omitted scene has no budget, schedule or filming, are checked at run time,
as they're read. The proofs are about runs that finish, and don't rule out a crash.
