import ./samples { march, postponed_storm }

fn storm_chart(title: Str = "Storm") -> Text { draw(report.of(postponed_storm(), march(2), title)) }

test "the chart states its findings and today's totals" {
  expect storm_chart().contains(
    each(
      "<desc>Schedule: 0.8 shooting days behind. Spending: $300 over budget. Final cost: $8,300 to",
      ">Planned: $6,000<",
      ">Filmed, at budget: $2,000<",
      ">Real cost: $2,800<",
      ">Likely wrap 5 Mar<",
      ">Reshoot<",
    )
  )
}

test "a title can't become markup" {
  expect storm_chart("</title><b>&").contains("<title>&lt;/title&gt;&lt;b&gt;&amp;</title>")
}
