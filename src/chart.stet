// Lays out the whole picture.
import markup
import ./culprits
import ./frame
import ./plot
import ./report { Report }
import ./svg { Area, Color, Font, Spot }
import ./wording { Finding }

const width = 1200.0
const height = 1030.0
const margin = 36.0
const reshoot_key_width = 80.0
const caution_height = 17.0
const plot_area = Area { left: 92.0, top: 272.0, right: 970.0, bottom: 792.0 }
const lists_area = Area { left: margin, top: 856.0, right: width - margin, bottom: height }

pub fn draw(report: Report) -> Text {
  findings = [wording.schedule(report), wording.spending(report), wording.final_cost(report)]
  var shapes = heading(report) + legend(report)
  for index, finding in findings { shapes.append(card(finding, index)) }
  shapes.append(plot.draw(report, frame.around(report, plot_area)))
  shapes.append(culprits.draw(report, lists_area))

  description = findings.map(finding => "{finding.topic}: {finding.headline}.").join(" ")
  svg.document(width, height, report.title, description, shapes)
}

fn heading(report: Report) -> List<Html> {
  title_font = Font { size: 26.0, is_bold: true }.fitting(report.title, width - 2.0 * margin)
  subtitle = wording.subtitle(report)
  subtitle_font = Font { size: 14.0, color: :muted }.fitting(subtitle, width - 2.0 * margin)
  var shapes: List<Html> = [
    svg.text(margin, 50.0, report.title, title_font),
    svg.text(margin, 74.0, subtitle, subtitle_font),
  ]

  // Each has a line, and together they're centered between the cards and the legend.
  cautions = wording.cautions(report)
  for at, caution in cautions {
    font = Font { size: 15.0, is_bold: true }.fitting(caution, width - 2.0 * margin)
    y = 202.0 + caution_height * (F64(at) - F64(cautions.size - 1) / 2.0)
    shapes.push(svg.text(margin, y, caution, font))
  }

  shapes
}

fn card(finding: Finding, index: Int) -> List<Html> {
  gap = 14.0
  card_width = (width - 2.0 * margin - 2.0 * gap) / 3.0
  left = margin + F64(index) * (card_width + gap)
  (x, room) = (left + 16.0, card_width - 28.0)
  color: Color = match finding.tone {
    :good => :earned
    :bad => :cost
    :neutral => :ink
  }

  headline_font = Font { size: 22.0, color, is_bold: true }.fitting(finding.headline, room)
  [
    svg.rectangle(Area { left, top: 90.0, right: left + card_width, bottom: 176.0 }, :shade, 6.0),
    svg.text(x, 112.0, finding.topic.upper_ascii(), Font {
      size: 11.0,
      color: :muted,
      is_bold: true,
    }),
    svg.text(x, 140.0, finding.headline, headline_font),
    svg.text(x, 162.0, finding.detail, Font { color: :muted }.fitting(finding.detail, room)),
  ]
}

fn legend(report: Report) -> List<Html> {
  var parts = List<Text>()
  if report.on_order > 0 { parts.push("{report.show(report.on_order)} on order") }
  if report.accrued > 0 { parts.push("{report.show(report.accrued)} accrued") }
  uninvoiced = if parts.is_empty() { "" } else { ", with {parts.join(" and ")}" }
  entries: List<(Color, F64, Text)> = [
    (:plan, 4.5, "Planned: {report.show(report.now.planned)}"),
    (:earned, 3.0, "Filmed, at budget: {report.show(report.now.earned)}"),
    (:cost, 2.0, "Real cost: {report.show(report.now.cost)}{uninvoiced}"),
    (:ahead_fill, 12.0, "Committed ahead of filming"),
  ]

  room = width - 2.0 * margin - 44.0 * F64(entries.size) - reshoot_key_width
  font = Font {}.fitting(entries.map(entry => entry.2).join(""), room)
  var shapes = List<Html>(), x = margin
  for (color, thickness, label) in entries {
    (top, bottom) = (228.0 - thickness / 2.0, 228.0 + thickness / 2.0)
    shapes.push(svg.rectangle(Area { left: x, top, right: x + 24.0, bottom }, color))
    shapes.push(svg.text(x + 31.0, 232.5, label, font))
    x += 44.0 + font.width_of(label)
  }

  if not report.reshoot_dates.is_empty() {
    shapes.push(svg.triangle(Spot { x: x + 5.0, y: 228.0 }, :cost))
    shapes.push(svg.text(x + 17.0, 232.5, "Reshoot", font))
  }

  shapes
}
