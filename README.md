# shootcost

shootcost tells a film's accountant whether the production is behind schedule, overspending, or
both. Spending can look healthy just because the expensive scenes keep being postponed, so the
program compares three curves: what was planned, what the filmed work was budgeted at, and what it
has really cost. It reads six CSV files and draws one SVG chart, which gives the gaps in shooting
days and in money, a range of final costs, and the scenes that account for them.

## Running it
From the top of this project, these commands build the program and chart the film in example/.

    stet build -o tmp/shootcost
    tmp/shootcost example --title "The Salt Road" -o tmp/chart.svg

Open tmp/chart.svg in a browser. The film has cost $135,438.86 less than planned, but only because
its storm, fire and regatta were postponed. It's 5.5 shooting days behind, and $66,385.60 over
budget. Its grip crew is paid by the day, 10% above its rate, and has five days that aren't billed.

You can also chart an earlier date, change the currency's sign, or print the figures as a table.

    tmp/shootcost example --as-of 2026-10-16 --currency £ > tmp/last-week.svg
    tmp/shootcost example --format scenes
    tmp/shootcost example --format rentals

The report is as of the latest day on which anything was filmed, ordered or invoiced, unless
`--as-of` names one. Once every page is filmed, closing dates count too, so that the last report
releases what wasn't spent.

`--format days`, `--format scenes` and `--format rentals` give the figures as CSV. The last has
every rental in the file's order, and one without days has blank day cells and accrues 0.00. The
exit code is 1 for a mistake in the records, 2 for a wrong option or an unreadable file, and 3 if
the output can't be written.

## What the accountant supplies
The input is a folder of six UTF-8 CSV files, as in example/. One with nothing to list needs only
its heading row. Columns in brackets may be left out. Any that aren't listed here are ignored, and
named on standard error, with a line for each file, in the order below. One with no heading is named
by its position from 1, if any cell in it is filled. A run that's refused prints only its refusal.

    shootcost: orders.csv: ignored columns: "Date closed", "notes", column 7

| File | Columns | |
|-|-|-|
| scenes.csv | scene, [title], pages, budget, [omitted] | The budget leaves out shared rentals. `omitted` is yes, no or blank. |
| schedule.csv | date, scene, [pages] | This is the original schedule. It has every page once, unless its scene is omitted. Blank pages mean the whole scene. |
| filmed.csv | date, scene, pages, reshoot | Each row gives pages that were completed that day. `reshoot` is yes, no or blank. |
| rentals.csv | rental, budget, scenes, [days] | A rental is any shared cost. `scenes` is a list such as `4; 11; 12A`, or `all`. If it's paid by the day, `days` is how many its budget pays for, 1 or more. |
| orders.csv | order, date, for, amount, [closed] | `for` is a scene or a rental. On the `closed` date, what isn't invoiced is released. |
| invoices.csv | invoice, [vendor], date, order, for, amount, [days] | Fill in the `order` that it settles, or else `for`. A negative amount is a credit note. `days` is the days billed, 0 or more, and is only for a rental with days. |

Dates are written as 2026-10-05, pages as `2 3/8` or `2.375`, and amounts as `1250.50`, `1,250.50`,
`-80` or `(80.00)`. `12,50` and `25.000` could be misread, and are refused.

No cell, in any column, may hold both a line break and at least as many commas as separate its
file's headings. That's how a row looks when two ditto marks (`"`) have swallowed it, so it's
refused, by the line where its row begins.

On an invoice for a rental with days, 0 days mark an extra, such as overtime, and a blank marks an
advance. A credit note takes its days back. An amount of 0 with days writes off days that won't be
charged.

## Omitting a scene
To drop a scene that was never filmed, add an `omitted` column to scenes.csv and put `yes` in its
row. The other files can stay as they are.

    scene,title,pages,budget,omitted
    6,"The Anchor, night",4 6/8,27500,
    7,Storm at sea,3 1/8,118000,yes

Whatever the report's date, its budget and pages then leave the film's, and its rows in the schedule
count as deleted, except in deciding the shooting days. Each rental is divided among the scenes that
remain, and the shoot wraps once those are filmed. The line under the chart's title says how many
scenes are omitted, and what that took off the budget. A rental with no scene left loses its budget
too, which that line gives apart.

Omitting a scene never turns a date into a shooting day, so a break before it stays a break. A day
that had only omitted scenes is a day off too if another scene comes after it, even an omitted one.
The likely wrap passes over those days.

The scene keeps its row in the table of scenes, with a budget of 0.00. So whatever is invoiced or on
order for it, or for a rental with no scene left, is overspending. Close an order that's canceled.

A row for an omitted scene in filmed.csv is refused, even a reshoot, and so is omitting every scene.

## Reading the chart
- **Planned** and **filmed** (`earned` in the tables) value each scene's pages at its budget, with
  its shares of the rentals. The gap between them is delay.
- **Real cost** is every invoice, plus the unsettled part of each open order, plus what's accrued.
  The part that's for pages still to be filmed, within their budget, is **committed ahead**. The
  rest is **used**, and its gap from the filmed curve is overspending. Once a scene has begun, its
  own costs count as committed ahead only if an order covers them or they're its deposit.
- **Accrued** is what rentals with days have cost beyond their invoices and orders. Days that aren't
  billed yet count at the budget's daily rate, unless an advance or an order covers them. A high
  rate or an extra day is overspending at once. NOTES.md has the exact rules.
- A scene's **deposit** is the sum of its invoices that have no order and are dated before the day
  of its first page. Credit notes count in that sum, and a sum below zero is no deposit. A reshoot
  isn't a first page.
- **Days behind** is how many shooting days ago the plan had reached the value that's now filmed.
- The **likely wrap** goes by pages, and not by value. The **work left** is the time that the
  schedule gave to the pages that aren't filmed, and the wrap is that many shooting days after the
  report's date. The **days to make up** are the work left less the scheduled days still to come, if
  that's above 0. So a film may be behind with none to make up, or ahead with some.
- **Final cost** has three cases for the budget that's neither earned nor committed. It costs what
  was budgeted; it runs over or under as the scenes begun so far have; or it does that, and each day
  to be made up also costs an average day's budget.
- When real cost is below the plan by more than the film is under budget, the chart says how much of
  that gap is only because filming is behind, and **isn't a saving**.
- The chart warns that **costs may be understated** when a begun scene, or a rental without days,
  has invoices and orders of its own for less than half of what it has earned of its own budget.
  Such a scene or rental is **underbilled**. Exactly half doesn't count.

## Limits
Take care over these when you keep the files:

- An order that's still open needs a blank `closed`, and not a far-off date. Once every page is
  filmed, that date would become the report's, and the order would be released.
- An invoice that deducts an advance is entered in full, with its days, beside a credit note for the
  advance, with none. An advance goes on covering unbilled days until it's credited.
- An invoice that leaves out its order is counted on top of that order.
- The program never reads the clock, so an order or an invoice that's dated in the future sets the
  report's date.
- Omitting the schedule's last scenes can make the likely wrap read late, and so can a mistyped date
  on an omitted scene's row. If the crew will use those days, delete those rows from schedule.csv.
- An input file can't be a link to another folder.

Keep these in mind when you read the figures:

- A late bill with no order can read as a saving, except for the days of a rental with days. The
  chart warns of it only if the scene or the rental is underbilled.
- Postponing a scene can hide an overrun that's still within its budget, and so turn a film that's
  over budget into one that's under. It can also lower the second and third forecasts, which assume
  that the scene will run as the others have.
- Crew days that were spent on few pages read as committed ahead. Only the top forecast allows for
  them.
- An omitted scene's share of a rental goes to the scenes that remain, and can read as a saving
  there.

## What's proved
The proofs cover the money: today's totals, every point of the curves, and each scene's budget,
planned, earned and real cost. They start once the files have been read, and end before anything is
drawn or printed. They're about runs that finish, and don't rule out a crash.

- **Nothing counts twice.** An open order counts at its amount or its invoices, whichever is more.
  At other times only its invoices count. A finished rental that has billed every day used accrues
  nothing.
- **A scene never earns more than its budget.** It earns in proportion to its pages filmed, rounded
  down, and no reshoot, order or invoice changes what it has planned or earned.
- **A deposit isn't overspending** if it's the scene's only cost and is within its own budget. Cost
  beyond that budget always is.
- **Rentals are divided to the cent,** among only the scenes that they serve. The shares add up
  exactly, and each share of a budget is less than a cent from its part by pages.
- **Unbilled days aren't a saving** while a rental with days has pages left to film, and a high rate
  shows, net of credit notes.
- **Postponing isn't a saving,** though it can hide an overrun, as the limits say. What's overspent
  doesn't depend on the schedule, and a scene that hasn't begun saves only by a refund. With the
  same orders and invoices, filming fewer pages never adds to the savings on scenes and rentals,
  unless a rental with days is used on fewer days.
- **An omitted scene plans and earns nothing,** and all of its own cost is overspending.
- **A large shortfall is counted.** A begun scene, or a rental without days, that has saved more
  than half of what it has earned of its own budget makes the count of underbilled ones above 0.
- **A closing date doesn't set the report's default date** while pages are left to film.
- **No forecast is below the real cost so far.** The first is the budget plus what's overspent, and
  the third is above the second only when there are days to make up.

`stet prove --list-claims` lists every claim, with its exact conditions.

## What's only tested
The days behind, the work left, the days to make up, the wrap date and the sizes of the second and
third forecasts are only tested. So are each scene's overspend and committed ahead, as its row gives
them, which scene gets an odd cent, and which scenes share a rental once some are omitted. All these
are compared with an independent model, on generated films of three scenes. So is the finished
chart, whose curves, brackets, headline figures and warnings are read back by its own axes.

Other generated films check that a reshoot never lowers the film's cost or overspend, that an
invoice within its open order moves no forecast unless it gives days, that no budget or cost moves
the wrap, and that omitting a scene never makes a shooting day. Examples check the tables, the other
wording, where labels go, and how the files are read, which includes matching invoices to orders.

As it reads the files, the program checks that the amounts fit in 64 bits of cents, that a rental
lists each scene once, and that no omitted scene is filmed.
