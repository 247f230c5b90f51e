import ./samples { march, postponed_storm }

fn overspent(amounts: [Int]) -> List<Text> {
  scenes = amounts.map(amount => {
    figures = Figures.zero().with_cost(Money(amount), 0)
    SceneLine { name: "s{amount}", title: "", pages_to_film: 8, pages_filmed: 8, figures }
  })

  rows(scenes, each => each.overspend()).map(row => "{row.name}={row.amount.to_int(:down)}")
}

expect overspent([1, 0, 3, -4, 2]) == ["s3=3", "s2=2", "s1=1"]
expect overspent([1, 2, 3, 4, 5]).size == 5
expect overspent([1, 2, 3, 4, 5, 6]) == ["s6=6", "s5=5", "s4=4", "s3=3", "The other 2=3"]

test "the postponed scene is named, less what was filmed in its place" {
  area = Area { left: 0.0, top: 0.0, right: 1000.0, bottom: 200.0 }
  drawn = Html.join(draw(report.of(postponed_storm(), march(2)), area))
  words = drawn.text().lines().filter_map(line => line.strip_suffix("</text>")?.cut('>').1)
  expect words == [
    "Scenes that are due but not filmed",
    "2 Storm",
    "$5,000.00",
    "Less $1,000 filmed early on other scenes",
    "Scenes that are over budget",
    "1 Pier",
    "$300.00",
  ]
}
