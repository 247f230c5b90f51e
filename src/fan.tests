import ./samples { march, postponed_storm, short_film }
import ./svg { Area }

const area = Area { left: 0.0, top: 0.0, right: 500.0, bottom: 300.0 }

fn named(made: Report) -> List<Text> {
  endings(made).map(ending => "{ending.figure} {ending.reason}")
}

test "the fan runs from today's real cost to each final cost at the wrap" {
  made = report.of(postponed_storm(), march(3))
  scale = frame.around(made, area)
  edges = lines(made, scale)
  expect edges.all(edge => edge[0] == Spot { x: 300.0, y: scale.y(2800) } and edge[1].x == 500.0)
  expect edges.map(edge => edge[1].y) == [scale.y(8300), scale.y(9125), scale.y(11125)]
  expect named(made) == [
    "$11,125 with 1.0 days to make up",
    "$9,125 if the rest runs 15.0% over",
    "$8,300 if the rest is on budget",
    "$8,000 budget",
  ]
}

test "after the wrap there's nothing to extend" {
  filmed = [1, 2, 3, 4].map(scene => "2027-03-05,{scene},1,").join("\n")
  made = report.of(short_film(filmed, "A,2027-03-05,,2,7000"), march(5))
  expect lines(made, frame.around(made, area)).is_empty()
  expect named(made) == ["$8,000 budget", "$7,000 final cost"]
}

expect spaced_out([10.0, 12.0, 290.0, 300.0], 300.0) == [10.0, 46.0, 264.0, 300.0]
