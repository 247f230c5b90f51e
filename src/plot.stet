// Draws the three curves, and all that's marked on them.
import markup
import ./brackets
import ./fan
import ./figures { Figures }
import ./frame { Frame }
import ./money { Money }
import ./report { Report }
import ./svg { Anchor, Color, Font, Spot }
import ./wording

pub fn draw(report: Report, frame: Frame) -> List<Html> {
  plan = plan_curve(report, frame)
  earned = history_curve(report, frame, figures => figures.earned)
  cost = history_curve(report, frame, figures => figures.cost)
  used = history_curve(report, frame, figures => figures.cost - figures.ahead)

  var shapes =
    frame.days_off(report.calendar) + frame.money_axis(report.currency) + frame.date_axis()
  shapes.push(svg.polygon(cost + used.reversed(), :ahead_fill, opacity: 0.45))
  shapes.append(fan.draw(report, frame) + date_marks(report, frame))

  // The plan is the widest and the cost the thinnest, so that all three show where they coincide.
  shapes.push(svg.line(plan, :plan, 4.5))
  shapes.push(svg.line(earned, :earned, 3.0))
  shapes.push(svg.line(cost, :cost, 2.0))

  (now, today) = (report.now, frame.end_of(report.as_of))
  for (amount, color) in [
    (now.planned, Color.plan),
    (now.earned, Color.earned),
    (now.cost, Color.cost),
  ] {
    shapes.push(svg.dot(Spot { x: today, y: frame.y(amount) }, color))
  }

  // The line along the foot keeps labels off the reshoot marks.
  lines = [plan, earned, cost, used, frame.level(frame.area.bottom - 9.0)]
  shapes + brackets.draw(report, frame, fan.lines(report, frame) + lines)
}

fn plan_curve(report: Report, frame: Frame) -> List<Spot> {
  var spots = frame.curve(report.curves.plan.map(milestone => (milestone.date, milestone.planned)))
  spots.push(Spot { x: frame.area.right, y: frame.y(report.now.budget) })
  spots
}

fn history_curve(report: Report, frame: Frame, figure: fn(Figures) -> Money) -> List<Spot> {
  frame.curve(report.curves.history.map(point => (point.date, figure(point.figures))))
}

// Marks the report's date and the wrap above the plot, and reshoots along its foot.
fn date_marks(report: Report, frame: Frame) -> List<Html> {
  (pace, area) = (report.pace, frame.area)
  wrap_word = if pace.is_wrapped { "Wrapped" } else { "Likely wrap" }
  marks = [
    (report.as_of, "As of {wording.short_date(report.as_of)}"),
    (pace.wrap, "{wrap_word} {wording.short_date(pace.wrap)}"),
  ]

  // When the two are close, each label goes on the side that's away from the other.
  is_close = (frame.end_of(report.as_of) - frame.end_of(pace.wrap)).abs() < 110.0
  var shapes = List<Html>()
  for at, (date, label) in marks.sorted_by(mark => mark.0) {
    x = frame.end_of(date)
    (anchor, shift) = if not is_close {
      (Anchor.middle, 0.0)
    } else if at == 0 {
      (Anchor.end, -4.0)
    } else {
      (Anchor.start, 4.0)
    }

    shapes.push(svg.line([Spot { x, y: area.top }, Spot { x, y: area.bottom }], :muted, 1.0, "2 3"))
    shapes.push(svg.text(x + shift, area.top - 6.0, label, Font {
      size: 12.0,
      color: :muted,
      anchor,
    }))
  }

  for date in report.reshoot_dates {
    shapes.push(svg.triangle(Spot { x: frame.middle_of(date), y: area.bottom - 7.0 }, :cost))
  }

  shapes
}
