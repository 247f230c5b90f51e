// Reads the plot back from the finished chart, and compares it with the model.
import ./chart { drawn }
import ./model { Day, World }
import ./picture { Picture, is_near }
import ./samples { march }

test "each curve is drawn through its own amounts, on every day" (world: World, today: Day) {
  seen = drawn(world, today)
  seen.expect_curve(seen.curve("Planned:"), seen.last_day(), day => world.totals(day).planned)
  seen.expect_curve(seen.curve("Filmed, at budget:"), today, day => world.totals(day).earned)
  seen.expect_curve(seen.curve("Real cost:"), today, day => world.totals(day).cost)
}

test "each curve has a dot at today's amount" (world: World, today: Day) {
  (seen, now) = (drawn(world, today), world.totals(today))
  dots = seen.shapes.filter(shape => shape.is_a("circle"))
  wanted = [("Planned:", now.planned), ("Filmed, at budget:", now.earned), ("Real cost:", now.cost)]
  expect dots.size == wanted.size
  for at, (words, cents) in wanted {
    expect dots[at].get("fill") == seen.swatch(words).get("fill")
    expect seen.is_at(Spot { x: dots[at].number("cx"), y: dots[at].number("cy") }, today, cents)
  }
}

test "the band under the real cost is what's committed ahead" (world: World, today: Day) {
  seen = drawn(world, today)
  fill = seen.swatch("Committed ahead").get("fill")
  bands = seen.shapes.filter(shape => shape.is_a("polygon") and shape.get("fill") == fill)
  expect bands.size == 1

  outline = bands[0].spots()
  half = outline.size / 2
  seen.expect_curve(outline[..half], today, day => world.totals(day).cost)
  seen.expect_curve(outline[half..].reversed(), today, day => {
    totals = world.totals(day)
    totals.cost - totals.ahead
  })
}

test "the fan runs from today's real cost to each final cost" (world: World, today: Day) {
  (seen, progress) = (drawn(world, today), world.progress(today))
  edges = seen.shapes.filter(shape => shape.get("stroke-dasharray") == "6 4")
  var wanted = if progress.is_wrapped { [] } else { world.final_costs(today).sorted() }
  wanted.dedup()
  expect edges.size == wanted.size
  for at, edge in edges {
    spots = edge.spots()
    expect seen.is_at(spots[0], today, world.totals(today).cost)
    expect seen.is_at(spots[1], progress.wrap, wanted[at])
    expect spots.all(spot => seen.is_inside(spot))
  }
}

// Returns the two ends of each bracket, first those that are level and then the upright ones.
fn bracket_ends(seen: Picture) -> (List<(Spot, Spot)>, List<(Spot, Spot)>) {
  outlines =
    seen.shapes.filter(shape => shape.get("stroke-width") == "1.8").map(shape => shape.spots())
  (
    outlines.filter(spots => spots[0].x == spots[1].x).map(spots => (spots[2], spots[3])),
    outlines.filter(spots => spots[0].y == spots[1].y).map(spots => (spots[2], spots[3])),
  )
}

test "the upright brackets span the gaps in money" (world: World, today: Day) {
  (seen, now) = (drawn(world, today), world.totals(today))
  used = now.earned + now.overspend
  gaps = [
    (now.earned, used, if now.overspend > 0 { "over budget" } else { "under budget" }),
    (used, now.cost, "committed ahead"),
    (
      now.earned,
      now.planned,
      if now.planned > now.earned { "due but not filmed" } else { "filmed early" },
    ),
  ].filter(gap => gap.0 != gap.1)

  upright = bracket_ends(seen).1
  expect upright.size == gaps.size
  for at, (from, to, words) in gaps {
    expect is_near(upright[at].0.y, seen.y(from)) and is_near(upright[at].1.y, seen.y(to))
    expect seen.says("{model.shown((to - from).abs())} {words}")
  }
}

test "the level bracket runs from the plan to the filmed work" (world: World, today: Day) {
  (seen, progress) = (drawn(world, today), world.progress(today))
  level = bracket_ends(seen).0
  expect level.size == if progress.behind == 0 { 0 } else { 1 }
  for (from, to) in level {
    end = if progress.is_wrapped { progress.wrap } else { today }
    expect seen.is_at(to, end, world.totals(today).earned) and from.y == to.y

    // The days done are rounded away from today, so it starts in the tenth of a day beside them.
    days = world.due_days()
    tenth = min(progress.done - if progress.behind < 0 { 1 } else { 0 }, days.size * 10 - 1)
    start = seen.end_of(days[tenth / 10] - 1) + seen.day_width * F64(tenth % 10) / 10.0
    expect is_near(from.x, from.x.clamp(start, start + seen.day_width / 10.0))
  }
}

test "today, the wrap, reshoots and days off are marked on their days" (world: World, today: Day) {
  (seen, progress) = (drawn(world, today), world.progress(today))
  marks = seen.shapes.filter(shape => shape.get("stroke-dasharray") == "2 3")
  expect marks.size == 2
  for at, day in [Int(today), progress.wrap].sorted() {
    expect is_near(marks[at].spots()[0].x, seen.end_of(day))
  }

  wrap_word = if progress.is_wrapped { "Wrapped" } else { "Likely wrap" }
  expect seen.says(
    "{wrap_word} {march(progress.wrap).day} {if progress.wrap < 1 { "Feb" } else { "Mar" }}"
  )

  triangles =
    seen.shapes.filter(shape => shape.is_a("polygon") and shape.get("fill-opacity") == "1")
  tips = triangles.map(shape => shape.spots()[2]).filter(tip => seen.is_inside(tip))
  shades = seen.shapes.filter(shape => shape.is_a("rect") and is_near(shape.number("y"), seen.top))
  for day in seen.first_day..=seen.last_day() {
    x = seen.middle_of(day)
    is_reshot = day <= today and world.takes().any(each => each.is_reshoot and each.day == day)
    is_shaded = shades.any(shade => 0.0 < x - shade.number("x") < shade.number("width"))
    expect tips.any(tip => is_near(tip.x, x)) == is_reshot
    expect is_shaded != world.is_shooting_day(day, today)
  }
}
