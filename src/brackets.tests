import ./samples { march, postponed_storm, short_film }
import ./svg { Area }

// A day is 100 pixels wide, and a pixel is 10 dollars high.
fn scale() -> Frame {
  area = Area { left: 0.0, top: 0.0, right: 1000.0, bottom: 1600.0 }
  Frame { area, first: march(1), last: march(10), low: 0.0, high: 16000.0 }
}

fn described(gap: Bracket) -> Text {
  ends = [gap.from, gap.to].map(end => "{end.x.round()},{(1600.0 - end.y).round()}")
  "{gap.label}: {ends.join(" to ")}"
}

fn all_gaps(made: Report) -> List<Text> {
  var gaps = money_gaps(made, scale())
  if days_gap(made, scale()) is some(gap) { gaps.push(gap) }
  gaps.map(gap => described(gap))
}

test "each bracket spans the gap that it names" {
  expect all_gaps(report.of(postponed_storm(), march(2))) == [
    "$300 over budget: 211,200 to 211,230",
    "$500 committed ahead: 211,230 to 211,280",
    "$4,000 due but not filmed: 225,200 to 225,600",
    "0.8 shooting days behind: 120,200 to 200,200",
  ]
}

test "the brackets turn around when filming is early and cheap" {
  early = short_film("2027-03-01,1,1,\n2027-03-01,2,1,", "A,2027-03-01,,2,5400")
  expect all_gaps(report.of(early, march(1))) == [
    "$600 under budget: 111,600 to 111,540",
    "$5,000 filmed early: 125,600 to 125,100",
    "1 shooting day ahead: 200,600 to 100,600",
  ]
}

test "after the wrap, the days run from the planned wrap to the real one" {
  filmed = [1, 2, 3, 4].map(scene => "2027-03-08,{scene},1,").join("\n")
  expect all_gaps(report.of(short_film(filmed, "A,2027-03-09,,2,8000"), march(10)))
    == ["2 shooting days behind: 400,800 to 800,800"]
}

test "a production that's exactly on plan has no brackets" {
  on_plan = short_film("2027-03-01,1,1,", "A,2027-03-01,,1,1000")
  expect all_gaps(report.of(on_plan, march(1))).is_empty()
}
