// Draws the three curves.
import markup
import ./figures { Figures }
import ./frame { Frame }
import ./money { Money }
import ./report { Report }
import ./svg { Spot }

pub fn draw(report: Report, frame: Frame) -> List<Html> {
  plan = plan_curve(report, frame)
  earned = history_curve(report, frame, figures => figures.earned)
  cost = history_curve(report, frame, figures => figures.cost)
  used = history_curve(report, frame, figures => figures.cost - figures.ahead)

  var shapes =
    frame.days_off(report.calendar) + frame.money_axis(report.currency) + frame.date_axis()
  shapes.push(svg.polygon(cost + used.reversed(), :ahead_fill, opacity: 0.45))

  // The plan is the widest and the cost the thinnest, so that all three show where they coincide.
  shapes.push(svg.line(plan, :plan, 4.5))
  shapes.push(svg.line(earned, :earned, 3.0))
  shapes.push(svg.line(cost, :cost, 2.0))
  shapes
}

fn plan_curve(report: Report, frame: Frame) -> List<Spot> {
  var spots = frame.curve(report.curves.plan.map(milestone => (milestone.date, milestone.planned)))
  spots.push(Spot { x: frame.area.right, y: frame.y(report.now.budget) })
  spots
}

fn history_curve(report: Report, frame: Frame, figure: fn(Figures) -> Money) -> List<Spot> {
  frame.curve(report.curves.history.map(point => (point.date, figure(point.figures))))
}
