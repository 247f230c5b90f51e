// The figures as CSV, so that an accountant can check them to the cent.
import csv
import time { Date }
import ./curves { Curves }
import ./figures { Figures }
import ./production { Production }
import ./rental { Rental, Statement }
import ./scene { Scene }

const figure_columns: List<Text> = [
  "planned", "earned", "real_cost", "committed_ahead", "overspend",
]

const rental_columns: List<Text> = [
  "rental", "budget", "days", "days_used", "days_billed", "earned", "invoiced", "on_order",
  "accrued", "committed_ahead", "overspend",
]

const byte_order_mark = "\u{feff}"  // Without it, Excel garbles accents.

fn cells(figures: Figures) -> List<Text> {
  [figures.planned, figures.earned, figures.cost, figures.ahead, figures.overspend()].map(
    amount => amount.text()
  )
}

// Returns a row for each point of the curves. Days that are still to come have only their plan.
pub fn by_day(curves: Curves) -> Text {
  var out = csv.Writer.for_programs(',', line_ending: :lf)
  out.write_row(["date"] + figure_columns)
  for point in curves.history { out.write_row([point.date.text()] + cells(point.figures)) }
  for milestone in curves.plan {
    if milestone.date <= curves.latest().date { continue }
    out.write_row([milestone.date.text(), milestone.planned.text(), "", "", "", ""])
  }

  out.take_text()
}

// Returns a row for each scene, with its shares of the rentals. Names come from outside, so they're
// guarded against a spreadsheet running them as formulas.
pub fn by_scene(production: Production, as_of: Date) -> Text {
  var out = csv.Writer.for_people(',', line_ending: :lf)
  out.write_row(["scene", "title", "budget"] + figure_columns)
  for at, figures in production.by_scene(as_of) {
    scene = production.scenes[at]
    out.write_row([scene.name, scene.title, figures.budget.text()] + cells(figures))
  }

  byte_order_mark + out.take_text()
}

// Returns a row for each rental, in the order of rentals.csv.
pub fn by_rental(production: Production, as_of: Date) -> Text {
  var out = copy byte_order_mark
  csv.add_exact_row(edit out, rental_columns, ',', line_ending: :lf)
  for rental in production.rentals {
    add_named_row(edit out, rental.name, rental_cells(rental, production.scenes, as_of))
  }

  out
}

fn rental_cells(rental: Rental, scenes: [Scene], as_of: Date) -> List<Text> {
  days: List<Text> = match rental.days {
    some(paid) => [
      "{paid}",
      "{rental.days_used(scenes, as_of)}",
      "{rental.costs.days_billed(as_of)}",
    ]
    none => ["", "", ""]
  }

  Statement { whole, invoiced, on_order, accrued } = rental.statement(scenes, as_of)
  amounts = [whole.earned, invoiced, on_order, accrued, whole.ahead, whole.overspend()]
  [whole.budget.text()] + days + amounts.map(amount => amount.text())
}

// Adds a row whose name is guarded as the scenes' are, and whose numbers are never quoted. No one
// writer does both: the one for people quotes the whole of a row that has a negative amount.
fn add_named_row(edit out: Text, name: Text, numbers: [Text]) {
  var guarded = csv.Writer.for_people(',', line_ending: :lf)
  guarded.write_row([name])
  out.add(guarded.take_text().trim_suffix("\n"))
  csv.add_exact_row(edit out, [""] + numbers, ',', line_ending: :lf)  // The name fills this cell.
}
