// Reads the plot back from the finished chart, and compares it with the model.
import ./chart
import ./model { Day, World }
import ./picture { Picture, is_near }

fn drawn(world: World, today: Int) -> Picture { picture.read(chart.draw(world.report(today))) }

test "each curve is drawn through its own amounts, on every day" (world: World, today: Day) {
  seen = drawn(world, today)
  seen.expect_curve(seen.curve("Planned:"), seen.last_day(), day => world.totals(day).planned)
  seen.expect_curve(seen.curve("Filmed, at budget:"), today, day => world.totals(day).earned)
  seen.expect_curve(seen.curve("Real cost:"), today, day => world.totals(day).cost)
}

test "each curve has a dot at today's amount" (world: World, today: Day) {
  (seen, now) = (drawn(world, today), world.totals(today))
  dots = seen.shapes.filter(shape => shape.is_a("circle"))
  wanted = [("Planned:", now.planned), ("Filmed, at budget:", now.earned), ("Real cost:", now.cost)]
  expect dots.size == wanted.size
  for at, (words, cents) in wanted {
    expect dots[at].get("fill") == seen.swatch(words).get("fill")
    expect seen.is_at(Spot { x: dots[at].number("cx"), y: dots[at].number("cy") }, today, cents)
  }
}

test "the band under the real cost is what's committed ahead" (world: World, today: Day) {
  seen = drawn(world, today)
  fill = seen.swatch("Committed ahead").get("fill")
  bands = seen.shapes.filter(shape => shape.is_a("polygon") and shape.get("fill") == fill)
  expect bands.size == 1

  outline = bands[0].spots()
  half = outline.size / 2
  seen.expect_curve(outline[..half], today, day => world.totals(day).cost)
  seen.expect_curve(outline[half..].reversed(), today, day => {
    totals = world.totals(day)
    totals.cost - totals.ahead
  })
}
