// Compares whole reports, made from generated CSV, with the model and with each other.
import ./books
import ./chart
import ./model { Cents, Day, DayBill, DueDay, Entry, PaidDays, Standing, Which, World, in_cents }
import ./samples { march, short_film }

test "every point of the curves matches the model" (world: World, today: Day) {
  made = world.report(today)
  for day in 0..=today {
    wanted = world.totals(day)
    if made.curves.history.last_where(point => point.date <= march(day)) is some(point) {
      expect in_cents(point.figures) == wanted
    } else {
      expect wanted == Standing { ..in_cents(Figures.zero()), budget: wanted.budget }
    }
  }

  expect made.curves.plan.map(milestone => (milestone.date, milestone.planned.units))
    == world.due_days().map(day => (march(day), world.totals(day).planned))
}

test "today's figures match the model, in all and scene by scene" (world: World, today: Day) {
  made = world.report(today)
  expect in_cents(made.now) == world.totals(today)
  expect made.on_order.units == world.on_order(today)
  expect made.accrued.units == world.accrued(today)
  expect made.scenes.map(line => in_cents(line.figures)) == world.by_scene(today)
  for at, line in made.scenes { expect line.pages_filmed == world.eighths_filmed(at, today) }
}

test "the days behind and the wrap date match the model" (world: World, today: Day) {
  (pace, wanted) = (world.report(today).pace, world.progress(today))
  expect pace.scheduled == world.due_days().size and pace.elapsed == wanted.elapsed
  expect (pace.done.units, pace.days_behind().units) == (wanted.done, wanted.behind)
  expect (pace.wrap, pace.is_wrapped) == (march(wanted.wrap), wanted.is_wrapped)
  expect pace.days_to_make_up().units == wanted.to_make_up
}

test "the final costs match the model" (world: World, today: Day) {
  (range, wanted) = (world.report(today).forecast, world.final_costs(today))
  expect [range.on_budget, range.at_rate, range.with_delay].map(cost => cost.units) == wanted
  expect range.low().units == wanted.min() and range.high().units == wanted.max()
}

test "the default date is the latest record's, with closing dates only after the wrap" (
  world: World,
) {
  invoices = world.entries.filter(entry => not (entry is :filmed(_, _, _) | :reshot(_, _, _)))
  var days = invoices.map(entry => Int(entry.day())) + world.takes().map(each => each.day)
  is_wrapped = world.progress(16).is_wrapped
  for order in world.orders {
    days.push(order.day)
    if is_wrapped and order.days_open is some(open) { days.push(order.day + open) }
  }

  expect curves.default_date(books.read(world.files()).production) == march(days.max() else never)
}

test "while pages are left, no closing date moves the date or the days behind" (
  world: World,
  left: Which,
) {
  var closing = copy world
  closing.finished[left] = none
  if closing.progress(16).is_wrapped { return }

  var open = copy closing
  for edit order in open.orders { order.days_open = none }

  (before, after) = (books.read(open.files()).production, books.read(closing.files()).production)
  (was, now) = (of(before, curves.default_date(before)), of(after, curves.default_date(after)))
  expect (now.as_of, now.pace) == (was.as_of, was.pace)
}

test "with no records, the default date is the eve of the shoot" {
  expect curves.default_date(short_film("", "")) == march(0)
}

test "a reshoot adds only cost" (world: World, today: Day, scene: Which, cents: Cents) {
  before = world.report(today)
  reshoot: List<Entry> = [:reshot(today, scene, 8), :billed(today, scene, cents)]
  reshot = World { ..world, entries: world.entries + reshoot }
  after = reshot.report(today)
  expect after.now.earned == before.now.earned and after.now.planned == before.now.planned
  expect after.pace == before.pace

  // It costs more than its invoice only if it takes another day of a rental with days.
  takes_a_day = [0, 1].any(at => {
    world.rentals[at].days is not none and reshot.days_used(at, today) > world.days_used(at, today)
  })

  added = after.now.cost.units - before.now.cost.units
  expect if takes_a_day { added >= cents } else { added == cents }
  expect after.now.overspend() >= before.now.overspend()
}

test "a reshoot on a day off, past the schedule's end, isn't a day of delay" {
  filmed = [1, 2, 3].map(scene => "2027-03-0{scene},{scene},1,\n").join("")
  today = march(each(6, 7, 8))
  before = of(short_film(filmed, ""), today)
  after = of(short_film(filmed + "2027-03-06,1,1,yes", ""), today)
  expect after.pace == before.pace
}

test "no invoice changes the gap in days" (world: World, today: Day) {
  uninvoiced = World {
    ..world,
    entries: world.entries.filter(entry => entry is :filmed(_, _, _) | :reshot(_, _, _)),
  }

  expect uninvoiced.report(today).pace == world.report(today).pace
}

// Returns `world` with these invoices for its orders, in place of those that it had.
fn with_settling(world: World, invoices: [Entry]) -> World {
  others = world.entries.filter(entry => match entry {
    :settled(_, _, _) | :credited(_, _, _) => false
    :billed_days(_, bill) => not bill.has_order
    else => true
  })

  World { ..world, entries: others + invoices }
}

fn expect_same_findings(before: Report, after: Report) {
  expect (after.now, after.scenes) == (before.now, before.scenes)
  expect (after.forecast, after.pace) == (before.forecast, before.pace)
}

test "settling an order changes only what's on order" (world: World, today: Day, cents: Cents) {
  var invoices = List<Entry>(), settled = 0
  for at, order in world.orders {
    if order.day <= today < order.day + (order.days_open else 99) {
      amount = min(cents, order.amount)
      invoices.push(:settled(today, Which(at), amount))
      settled += amount
    }
  }

  before = with_settling(world, []).report(today)
  after = with_settling(world, invoices).report(today)
  expect_same_findings(before, after)
  expect after.on_order.units == before.on_order.units - settled
}

test "closing an order that's invoiced in full changes no finding" (world: World, today: Day) {
  var open = with_settling(world, [])
  for edit order in open.orders { order.days_open = none }
  for scene in 0..3 { open.entries.push(:filmed(0, Which(scene), 1)) }  // Each has begun.

  var closed = copy open
  for at, order in world.orders {
    if order.days_open is some(days) and order.day + days <= today {
      closed.orders[at].days_open = days
      closed.entries.push(:settled(order.day, Which(at), order.amount))
    }
  }

  expect_same_findings(open.report(today), closed.report(today))
}

// Returns `world` with `days` on its first rental, for which nothing is ordered or invoiced.
fn with_unbilled_rental(world: World, days: PaidDays) -> World {
  var unbilled = with_settling(world, [])
  unbilled.rentals[0].days = days
  unbilled.entries.retain(entry => match entry {
    :billed(_, account, _) | :refunded(_, account, _) => account != 3
    :billed_days(_, bill) => bill.rental != 0
    else => true
  })

  for edit order in unbilled.orders {
    if order.account == 3 { order.account = 4 }
  }

  unbilled
}

test "an invoice at the daily rate replaces what's accrued or ordered, and changes no finding" (
  world: World,
  today: Day,
  days: PaidDays,
  has_order: Bool,
) {
  var unbilled = with_unbilled_rental(world, days)
  budget = unbilled.rentals[0].budget
  if has_order {
    unbilled.orders[0] = model.OrderRow { day: 0, amount: budget, account: 3, days_open: none }
  }

  // Each day that's used is billed in turn, as far as the budget and so the order go.
  var billed = copy unbilled, paid = 0
  before = unbilled.report(today)
  for count in 1..=min(unbilled.days_used(0, today), days) {
    cents = budget * count / days - paid
    paid += cents
    billed.entries.push(:billed_days(today, DayBill { rental: 0, cents, days: 1, has_order }))
    after = billed.report(today)
    expect_same_findings(before, after)
    expect (before.on_order - after.on_order).units == if has_order { paid } else { 0 }
    expect (before.accrued - after.accrued).units == if has_order { 0 } else { paid }
  }
}

test "while pages are left, unbilled days save nothing, and a high rate shows in full" (
  world: World,
  today: Day,
  days: PaidDays,
  bill: DayBill,
) {
  var film = with_unbilled_rental(world, days)
  film.rentals[0].scenes = 7
  film.finished[2] = none
  if film.progress(today).is_wrapped { return }

  film.entries.push(:billed_days(0, DayBill { ..bill, rental: 0, cents: bill.cents.abs() }))
  above = bill.cents.abs() - film.rentals[0].budget * bill.days / days
  production = books.read(film.files()).production
  shares = production.rentals[0].shares(production.scenes, march(today))
  expect shares.sum(share => share.overspend()).units >= above
  expect above < 0 or shares.all(share => share.overspend() >= 0)
}

test "filming makes no overspending of what was paid before it" (world: World, today: Day) {
  // The invoices that have no order all come on the eve of the shoot, and each scene begins after.
  // No rental has days, since filming on one that does is a cost in itself.
  var unfilmed = World { ..world.without_days(), entries: [], finished: [none, none, none] }
  var filming = List<Entry>()
  for entry in world.entries {
    match entry {
      :billed(_, account, cents) => unfilmed.entries.push(:billed(0, account, cents))
      :refunded(_, account, cents) => unfilmed.entries.push(:refunded(0, account, cents))
      :filmed(day, scene, length) => filming.push(:filmed(Day(max(day, 1)), scene, length))
      else => {}
    }
  }

  for at, scene in world.scenes { filming.push(:filmed(Day(scene.first.0), Which(at), 1)) }

  before = unfilmed.report(today)
  after = World { ..unfilmed, entries: unfilmed.entries + filming }.report(today)
  for at, line in after.scenes {
    expect line.figures.overspend() <= before.scenes[at].figures.overspend()
  }
}

test "moving the schedule doesn't change what's overspent" (world: World, today: Day, to: DueDay) {
  var moved = copy world
  moved.scenes[0].first.0 = to
  expect moved.report(today).now.overspend() == world.report(today).now.overspend()
}

test "an omitted scene is no delay and no saving, and adds only what it has cost" (
  world: World,
  today: Day,
  cut: model.SceneRow,
  is_scheduled: Bool,
  deposit: Cents,
) {
  // It comes first, so that it would get any odd cent, and both rentals list it.
  var files = world.files()
  files.scenes =
    files.scenes.replace("omitted\n", "omitted\nCut,{cut.first.1}/8,{cut.budget},yes\n")
  if is_scheduled {
    files.schedule += "{march(cut.first.0)},Cut,\n{march(cut.second.0 + 7)},Cut,{cut.second.1}/8\n"
  }

  files.rentals = files.rentals.lines()
    .map(row => match row.split(',').list() {
      [name, budget, served, days] if name != "rental" => "{name},{budget},Cut;{served},{days}\n"
      else => "{row}\n"
    })
    .join("")

  files.invoices += "Deposit,{march(0)},,Cut,{deposit},\n"

  (before, after) = (world.report(today), of(books.read(files).production, march(today)))
  expect after.curves.plan == before.curves.plan
  expect is_scheduled or (after.pace, after.calendar) == (before.pace, before.calendar)

  // Its rows can only make days off, once the other scenes' have run out.
  expect Pace { ..after.pace, elapsed: before.pace.elapsed, wrap: before.pace.wrap } == before.pace
  expect min(before.pace.elapsed, before.pace.scheduled)
    <= after.pace.elapsed
    <= before.pace.elapsed
  expect after.pace.wrap >= before.pace.wrap

  (was, spent) = (in_cents(before.now), deposit * 100)
  expect in_cents(after.now)
    == Standing { ..was, cost: was.cost + spent, overspend: was.overspend + spent }
  expect (after.forecast.low() - before.forecast.low()).units == spent
  expect (after.forecast.high() - before.forecast.high()).units == spent
}

test "any production can be drawn" (world: World, today: Day) {
  drawn = chart.draw(world.report(today))
  expect drawn.ends_with("</svg>\n") and not drawn.contains("NaN") and not drawn.contains("inf")
}
