// Lists the scenes that account for most of each gap.
import markup
import unicode
import ./figures { Figures }
import ./money { Money }
import ./report { Report, SceneLine }
import ./svg { Area, Color, Font }

const most_rows = 5
const row_height = 24.0
const name_columns = 30

data Row { name: Text, amount: Money }

// Returns the scenes that have any of this gap, largest first. If there are too many, the last row
// stands for all the rest.
fn rows(scenes: [SceneLine], gap: fn(Figures) -> Money) -> List<Row> {
  all = scenes.map(scene => Row {
    name: "{scene.name} {scene.title}".trim(),
    amount: gap(scene.figures),
  })

  var ranked = all.filter(row => row.amount > 0).sorted_by(row => -row.amount)
  if ranked.size > most_rows {
    rest = ranked.split_off(most_rows - 1)
    ranked.push(Row { name: "The other {rest.size}", amount: rest.sum(row => row.amount) })
  }

  ranked
}

// Draws two lists side by side. Each ends with what other scenes make up for, so that it adds up to
// the gap on the plot.
pub fn draw(report: Report, area: Area) -> List<Html> {
  middle = (area.left + area.right) / 2.0
  (left, right) = (Area { ..area, right: middle - 24.0 }, Area { ..area, left: middle + 24.0 })
  list(
    report,
    left,
    "Scenes that are due but not filmed",
    "filmed early",
    :plan,
    each => each.behind(),
  ) + list(report, right, "Scenes that are over budget", "saved", :cost, each => each.overspend())
}

fn list(
  report: Report,
  area: Area,
  heading: Str,
  offset_words: Str,
  color: Color,
  gap: fn(Figures) -> Money,
) -> List<Html> {
  listed = rows(report.scenes, gap)
  var shapes: List<Html> = [
    svg.text(area.left, area.top, heading, Font { size: 15.0, is_bold: true }),
  ]
  var y = area.top + row_height + 2.0
  largest = listed.max_by(row => row.amount)
    else return shapes + [svg.text(area.left, y, "None", Font { color: :muted })]

  (bar_left, bar_room) = (area.left + 220.0, area.right - area.left - 330.0)
  for row in listed {
    name = unicode.truncate(row.name, name_columns, "…")
    amount = money.show_with_cents(row.amount, report.currency)
    right = bar_left + max(F64(row.amount) / F64(largest.amount) * bar_room, 1.0)
    shapes.push(svg.text(area.left, y, name))
    shapes.push(
      svg.rectangle(Area { left: bar_left, top: y - 11.0, right, bottom: y + 2.0 }, color)
    )
    shapes.push(svg.text(area.right, y, amount, Font { anchor: :end }.fitting(amount, 104.0)))
    y += row_height
  }

  offset = listed.sum(row => row.amount) - gap(report.now)
  if offset > 0 {
    note = "Less {report.show(offset)} {offset_words} on other scenes"
    shapes.push(svg.text(area.right, y, note, Font { color: :muted, anchor: :end }))
  }

  shapes
}
