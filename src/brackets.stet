// Brackets the gaps between the curves: across for days, and up and down for money.
import markup
import ./callouts { Board }
import ./frame { Frame }
import ./money { Money }
import ./report { Report }
import ./svg { Color, Spot }
import ./wording

data Bracket { from: Spot, to: Spot, label: Text, color: Color }

// `lines` are those already on the plot, which the labels should stay off.
pub fn draw(report: Report, frame: Frame, lines: [List<Spot>]) -> List<Html> {
  var gaps = money_gaps(report, frame), board = Board.new(frame.area), shapes = List<Html>()
  if days_gap(report, frame) is some(gap) { gaps.insert(0, gap) }
  for line in lines { board.avoid(line) }
  for gap in gaps {
    outline = gap.outline()
    board.avoid(outline)
    shapes.push(svg.line(outline, gap.color, 1.8))
  }

  // Going from the top down tends to stack the labels in the order of their brackets.
  for gap in gaps.sorted_by(each => each.middle().y) {
    shapes.append(board.label(gap.middle(), gap.label, gap.color))
  }

  shapes
}

fn Bracket.middle(self) -> Spot {
  Spot { x: (@from.x + @to.x) / 2.0, y: (@from.y + @to.y) / 2.0 }
}

// Returns the bracket's line, with a tick across each end.
fn Bracket.outline(self) -> List<Spot> {
  (x, y) = if @from.x == @to.x { (4.0, 0.0) } else { (0.0, 5.0) }
  [(@from, -1.0), (@from, 1.0), (@from, 0.0), (@to, 0.0), (@to, 1.0), (@to, -1.0)].map(
    ((end, side)) => Spot { x: end.x + x * side, y: end.y + y * side }
  )
}

// This runs level from the finished work to where the plan has the same value.
fn days_gap(report: Report, frame: Frame) -> Bracket? {
  pace = report.pace
  if pace.days_behind() == 0 { return none }
  y = frame.y(report.now.earned)
  Bracket {
    from: Spot { x: where_plan_matches(report, frame), y },
    to: Spot { x: frame.end_of(if pace.is_wrapped { pace.wrap } else { report.as_of }), y },
    label: wording.schedule(report).headline,
    color: :ink,
  }
}

// If the plan is level there, as over a weekend, this is the end that's nearer to today.
fn where_plan_matches(report: Report, frame: Frame) -> F64 {
  (plan, earned) = (report.curves.plan, report.now.earned)
  is_early = report.pace.days_behind() < 0
  var before = Money(0)
  for milestone in plan {
    if milestone.planned > earned or (is_early and milestone.planned == earned) {
      part = F64(earned - before) / F64(milestone.planned - before)
      return frame.start_of(milestone.date) + part * frame.day_width()
    }

    before = milestone.planned
  }

  frame.end_of(plan[plan.size - 1].date)
}

// The gap from finished work to real cost is in two parts, one above the other. The gap to the plan
// stands beside them.
fn money_gaps(report: Report, frame: Frame) -> List<Bracket> {
  now = report.now
  used = now.cost - now.ahead
  work_words = if now.behind() > 0 { "due but not filmed" } else { "filmed early" }
  (cost_words, cost_color) = if now.overspend() > 0 {
    ("over budget", Color.cost)
  } else {
    ("under budget", Color.earned)
  }

  spans = [
    (now.earned, used, 11.0, cost_words, cost_color),
    (used, now.cost, 11.0, "committed ahead", Color.ahead),
    (now.earned, now.planned, 25.0, work_words, Color.plan),
  ]

  spans.filter(span => span.0 != span.1).map(((from, to, indent, words, color)) => {
    x = frame.end_of(report.as_of) + indent
    Bracket {
      from: Spot { x, y: frame.y(from) },
      to: Spot { x, y: frame.y(to) },
      label: "{report.show((to - from).abs())} {words}",
      color,
    }
  })
}
