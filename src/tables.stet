// The figures as CSV, so that an accountant can check them to the cent.
import csv
import time { Date }
import ./curves { Curves }
import ./figures { Figures }
import ./production { Production }

const figure_columns: List<Text> = [
  "planned", "earned", "real_cost", "committed_ahead", "overspend",
]

const rental_columns: List<Text> = [
  "rental", "budget", "days", "days_used", "days_billed", "earned", "invoiced", "on_order",
  "accrued", "committed_ahead", "overspend",
]

const byte_order_mark = "\u{feff}"  // Without it, Excel garbles accents.

fn cells(figures: Figures) -> List<Text> {
  [figures.planned, figures.earned, figures.cost, figures.ahead, figures.overspend()].map(
    amount => amount.text()
  )
}

// Returns a row for each point of the curves. Days that are still to come have only their plan.
pub fn by_day(curves: Curves) -> Text {
  var out = csv.Writer.for_programs(',', line_ending: :lf)
  out.write_row(["date"] + figure_columns)
  for point in curves.history { out.write_row([point.date.text()] + cells(point.figures)) }
  for milestone in curves.plan {
    if milestone.date <= curves.latest().date { continue }
    out.write_row([milestone.date.text(), milestone.planned.text(), "", "", "", ""])
  }

  out.take_text()
}

// Returns a row for each scene, with its shares of the rentals. Names come from outside, so they're
// guarded against a spreadsheet running them as formulas.
pub fn by_scene(production: Production, as_of: Date) -> Text {
  var out = csv.Writer.for_people(',', line_ending: :lf)
  out.write_row(["scene", "title", "budget"] + figure_columns)
  for at, figures in production.by_scene(as_of) {
    scene = production.scenes[at]
    out.write_row([scene.name, scene.title, figures.budget.text()] + cells(figures))
  }

  byte_order_mark + out.take_text()
}

// Returns a name as a cell, guarded as the scenes' are. It's written apart from its figures,
// because this writer quotes the whole of a row that has a negative amount.
fn guarded(name: Text) -> Text {
  var out = csv.Writer.for_people(',', line_ending: :lf)
  out.write_row([name])
  out.take_text().trim_suffix("\n")
}

// Returns a row for each rental, in the order of rentals.csv.
pub fn by_rental(production: Production, as_of: Date) -> Text {
  var out = "{byte_order_mark}{rental_columns.join(",")}\n"
  for rental in production.rentals {
    days: List<Text> = if rental.days is some(paid) {
      (used, billed) = (rental.days_used(production.scenes, as_of), rental.costs.days_billed(as_of))
      ["{paid}", "{used}", "{billed}"]
    } else {
      ["", "", ""]
    }

    whole = figures.total(rental.shares(production.scenes, as_of))
    on_order = rental.costs.on_order(as_of)
    invoiced = rental.costs.booked_by(as_of) - on_order
    accrued = rental.accrued(production.scenes, as_of)
    amounts = [whole.earned, invoiced, on_order, accrued, whole.ahead, whole.overspend()]
    row = [guarded(rental.name), whole.budget.text()] + days + amounts.map(amount => amount.text())
    out.add("{row.join(",")}\n")
  }

  out
}
