import ./model { Account, Cents, Day, World, shown }
import ./picture { Picture, Shape }
import ./samples { march, postponed_storm }

// Returns the finished chart, read back.
pub fn drawn(world: World, today: Int) -> Picture { picture.read(draw(world.report(today))) }

fn storm_chart(title: Str = "Storm") -> Text { draw(report.of(postponed_storm(), march(2), title)) }

test "the chart states its findings and today's totals" {
  expect storm_chart().contains(
    each(
      "<desc>Schedule: 0.8 shooting days behind. Spending: $300 over budget. Final cost: $8,300 to",
      ">Planned: $6,000<",
      ">Filmed, at budget: $2,000<",
      ">Real cost: $2,800<",
      ">Likely wrap 4 Mar<",
      ">Reshoot<",
    )
  )
}

test "a title can't become markup" {
  expect storm_chart("</title><b>&").contains("<title>&lt;/title&gt;&lt;b&gt;&amp;</title>")
}

test "the legend gives the model's totals, and what's on order or accrued" (
  world: World,
  today: Day,
) {
  (seen, now) = (drawn(world, today), world.totals(today))
  ending = match (world.on_order(today), world.accrued(today)) {
    (0, 0) => ""
    (on_order, 0) => ", with {shown(on_order)} on order"
    (0, accrued) => ", with {shown(accrued)} accrued"
    (on_order, accrued) => ", with {shown(on_order)} on order and {shown(accrued)} accrued"
  }

  expect seen.says("Planned: {shown(now.planned)}")
  expect seen.says("Filmed, at budget: {shown(now.earned)}")
  expect seen.says("Real cost: {shown(now.cost)}{ending}")
}

test "the three cards give the model's findings" (world: World, today: Day) {
  seen = drawn(world, today)
  headlines =
    ["SCHEDULE", "SPENDING", "FINAL COST"].map(topic => seen.shapes[seen.find(topic) + 1].words())

  tenths = world.progress(today).behind
  days = "{F64(tenths.abs()) / 10.0} shooting day{if tenths.abs() == 10 { "" } else { "s" }}"
  expect headlines[0] == ["{days} ahead", "On schedule", "{days} behind"][tenths.sign() + 1][..]

  over = world.totals(today).overspend
  gap = shown(over.abs())
  expect headlines[1]
    == ["{gap} under budget", "On budget", "{gap} over budget"][over.sign() + 1][..]

  costs = world.final_costs(today).sorted()
  rounded_up = costs.map(cents => shown(cents + (-cents).floor_mod(100)))
  expect headlines[2]
    == if costs[0] == costs[2] { shown(costs[0]) } else { "{rounded_up[0]} to {rounded_up[2]}" }
}

// Returns what the chart says of the time that's left.
fn outlook(world: World, today: Int) -> List<Text> {
  labels = drawn(world, today).shapes.map(shape => "{shape.words()}")
  labels.filter(words => ["Likely wrap", "Wrapped", "to make up"].any(key => words.contains(key)))
}

test "no budget or cost changes the likely wrap or the days to make up" (
  world: World,
  today: Day,
  budgets: [Cents; 5],
) {
  var other = copy world
  for at in 0..3 { other.scenes[at].budget = budgets[at] }
  for at in 0..2 { other.rentals[at].budget = budgets[at + 3] }
  for edit order in other.orders { order.amount = 0 }
  other.entries.retain(entry => entry is :filmed(_, _, _) | :reshot(_, _, _))
  expect outlook(other, today) == outlook(world, today)
}

// Returns `world` with the invoices or credit notes that bring an account's costs to `cents`.
fn with_costs(world: World, today: Day, account: Account, cents: Int) -> World {
  var billed = copy world
  loop {
    lack = cents - billed.earned_and_booked(account, today).1
    if lack == 0 { return billed }
    amount = Cents(min(lack.abs(), 100_000))
    billed.entries.push(
      if lack > 0 { :billed(today, account, amount) } else { :refunded(today, account, amount) }
    )
  }
}

test "the chart warns of just the scenes and rentals that have billed too little" (
  world: World,
  today: Day,
  account: Account,
) {
  half = world.earned_and_booked(account, today).0 / 2
  edges = [0, 1, half - 1, half, half + 1].map(cents => with_costs(world, today, account, cents))
  for film in edges + [world] {
    scenes = [0, 1, 2].count(at => film.is_underbilled(at, today))
    rentals = [3, 4].count(at => film.is_underbilled(at, today))
    shapes = drawn(film, today).shapes
    warning = shapes.first_where(shape => shape.words().ends_with("so costs may be understated."))
    expect (warning is not none) == (scenes + rentals > 0)

    words = warning?.words() else ""
    expect words.contains("{scenes} filmed scene") == (scenes > 0)
    expect words.contains("{rentals} rental") == (rentals > 0)
  }
}

// Returns the lines of text between the cards and the legend.
fn warnings(seen: Picture) -> List<Shape> {
  seen.shapes.filter(shape => shape.is_a("text") and 176.0 < shape.number("y") < 222.0)
}

test "whatever real cost is below the plan, beyond what's saved, is put down to delay" (
  world: World,
  today: Day,
  account: Account,
) {
  earned = world.earned_and_booked(account, today).0
  film = with_costs(world, today, account, earned + each(-100, -1, 0, 1))
  now = film.totals(today)
  (below, saved) = (now.planned - now.cost, max(-now.overspend, 0))
  said = warnings(drawn(film, today))
    .map(shape => shape.words().replace("&#39;", "'"))
    .filter(words => words.contains("below the plan"))

  (start, cause) = ("Real cost is {shown(below)} below the plan", "only because filming is behind")
  if below <= saved {
    expect said.is_empty()
  } else if saved == 0 {
    expect said == ["{start} {cause}. It isn't a saving."]
  } else {
    expect said
      == ["{start}, but {shown(below - saved)} of that is {cause}. That part isn't a saving."]
  }
}

test "the warnings fit at full size, clear of the cards, the legend and each other" (
  world: World,
  today: Day,
) {
  seen = drawn(world, today)
  card = seen.shapes[seen.find("SCHEDULE") - 1]
  var floor = card.number("y") + card.number("height")
  for line in warnings(seen) {
    font = Font { size: line.number("font-size"), is_bold: true }
    expect font.size == 15.0 and line.number("x") + font.width_of(line.words()) < width
    expect line.number("y") - 0.8 * font.size >= floor
    floor = line.number("y") + 0.2 * font.size
  }

  expect floor < seen.swatch("Committed ahead").number("y")
}

test "the chart counts the omitted scenes, and accounts for all that the budget fell by" (
  world: World,
  today: Day,
) {
  seen = drawn(world, today)
  omitted = [0, 1, 2].filter(at => world.is_omitted(at))
  own = omitted.sum(at => Int(world.scenes[at].budget))
  budget = world.totals(today).budget
  fall = World { ..world, omitted: 0 }.totals(today).budget - budget

  var ending = " pages filmed"
  if not omitted.is_empty() {
    scenes = if omitted.size == 1 { "1 scene" } else { "2 scenes" }
    ending += " · {scenes} omitted, taking {shown(own)} off the budget"
  }

  if fall != own {
    ending += ", plus {shown(fall - own)} for rentals with no scene left"
  }

  expect seen.shapes.count(shape => shape.words().ends_with(ending)) == 1
  expect seen.says("The budget is {shown(budget)}")
}
