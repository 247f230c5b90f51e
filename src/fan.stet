// Extends the real cost to its range of final costs, and names each one in the right margin.
import markup
import ./frame { Frame }
import ./money { Money }
import ./report { Report }
import ./svg { Color, Font, Spot }
import ./wording

data Ending { amount: Money, figure: Text, reason: Text, color: Color }

const label_height = 36.0
const label_indent = 44.0  // This leaves room for brackets on the plot's last day.
const label_width = 176.0

// Returns a line for each distinct final cost, from the lowest up. There are none after the wrap.
pub fn lines(report: Report, frame: Frame) -> List<List<Spot>> {
  if report.pace.is_wrapped { return [] }
  forecast = report.forecast
  start = Spot { x: frame.end_of(report.as_of), y: frame.y(report.now.cost) }
  var amounts = [forecast.on_budget, forecast.at_rate, forecast.with_delay].sorted()
  amounts.dedup()
  amounts.map(amount => {
    y = frame.y(amount)
    spots: List<Spot> = [
      start,
      Spot { x: frame.end_of(report.pace.wrap), y },
      Spot { x: frame.area.right, y },
    ]
    spots
  })
}

pub fn draw(report: Report, frame: Frame) -> List<Html> {
  var shapes = List<Html>()
  edges = lines(report, frame)
  if edges.size > 1 {
    shapes.push(svg.polygon(edges[0] + edges[edges.size - 1].reversed(), :forecast, opacity: 0.14))
  }

  for edge in edges { shapes.push(svg.line(edge, :forecast, 1.5, "6 4")) }
  shapes + labels(endings(report), frame)
}

// Returns what the margin names, from the highest amount down.
fn endings(report: Report) -> List<Ending> {
  (forecast, budget) = (report.forecast, report.now.budget)
  first_reason = if report.pace.is_wrapped { "final cost" } else { "if the rest is on budget" }
  var cases: List<(Money, Text)> = [(forecast.on_budget, first_reason)]
  if forecast.at_rate != forecast.on_budget and forecast.rate is some(rate) {
    percent = F64((rate.cost - rate.earned).abs()) / F64(rate.earned) * 100.0
    way = if rate.cost > rate.earned { "over" } else { "under" }
    cases.push((forecast.at_rate, "if the rest runs {percent.to_fixed(1)}% {way}"))
  }

  if report.pace.days_to_make_up() > 0 {
    cases.push((forecast.with_delay, "with {report.pace.days_to_make_up()} days to make up"))
  }

  var all = cases.map(((amount, reason)) => {
    Ending { amount, figure: wording.estimate(report, amount), reason, color: :forecast }
  })

  all.push(Ending { amount: budget, figure: report.show(budget), reason: "budget", color: :plan })
  all.sorted_by(ending => -ending.amount)
}

fn labels(endings: [Ending], frame: Frame) -> List<Html> {
  heights = spaced_out(endings.map(ending => frame.y(ending.amount)), frame.area.bottom)
  (edge, x) = (frame.area.right, frame.area.right + label_indent)
  var shapes = List<Html>()
  for at, ending in endings {
    (from, y) = (frame.y(ending.amount), heights[at])
    leader = [Spot { x: edge, y: from }, Spot { x: x - 22.0, y: from }, Spot { x: x - 5.0, y }]
    figure_font = Font { size: 14.0, color: ending.color, is_bold: true }
    reason_font = Font { size: 12.0, color: :muted }
    shapes.push(svg.line(leader, ending.color, 1.0, "1 2"))
    shapes.push(
      svg.text(x, y + 4.0, ending.figure, figure_font.fitting(ending.figure, label_width))
    )
    shapes.push(
      svg.text(x, y + 19.0, ending.reason, reason_font.fitting(ending.reason, label_width))
    )
  }

  shapes
}

// Moves labels down until none overlap, and then back up as far as needed to stay above `bottom`.
fn spaced_out(wanted: [F64], bottom: F64) -> List<F64> {
  var heights = copy wanted, limit = bottom
  for at in 1..heights.size {
    heights[at] = max(heights[at], heights[at - 1] + label_height)
  }

  for at in reverse 0..heights.size {
    heights[at] = min(heights[at], limit)
    limit = heights[at] - label_height
  }

  heights
}
