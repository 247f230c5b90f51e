// Generated productions, and a slow model of SPEC.md and NOTES.md to compare reports with. The
// model works in cents and days of March, and calls none of the program's code.
import ./books
import ./figures { Figures }
import ./report { Report }
import ./samples { books_of, march }

// The schedule spans at most one weekend. Records and reports run from before it to past the next.
pub type DueDay = Int where 1 <= it <= 9
pub type Day = Int where 0 <= it <= 16
pub type Cents = Int where 0 <= it <= 100_000
pub type Length = Int where 1 <= it <= 12
pub type Which = Int where 0 <= it <= 2

// A scene is scheduled in two parts. Bit n of a rental's `scenes` says that it serves scene n.
pub data SceneRow { budget: Cents, first: (DueDay, Length), second: (DueDay, Length) }
pub data RentalRow { budget: Cents, scenes: SceneBits, days: PaidDays? }
pub type PaidDays = Int where 1 <= it <= 6
pub type SceneBits = Int where 1 <= it <= 7
pub data OrderRow { day: Day, amount: Cents, account: Account, days_open: Length? }
pub type Account = Int where 0 <= it <= 4  // The three scenes, and then the two rentals.

pub type Entry =
  | filmed(Day, Which, Length)
  | reshot(Day, Which, Length)
  | billed(Day, Account, Cents)
  | refunded(Day, Account, Cents)
  | settled(Day, Which, Cents)
  | credited(Day, Which, Cents)
  | billed_days(Day, DayBill)

// An invoice for a rental, which gives days if the rental has them. It may settle the rental's
// first order, if there is one.
pub data DayBill { rental: WhichRental, cents: SignedCents, days: BilledDays, has_order: Bool }
pub type WhichRental = Int where 0 <= it <= 1
pub type SignedCents = Int where -50_000 <= it <= 100_000
pub type BilledDays = Int where 0 <= it <= 4

pub data World {
  scenes: [SceneRow; 3],
  rentals: [RentalRow; 2],
  orders: [OrderRow; 3],
  entries: List<Entry>,
  finished: [Day?; 3],  // When all of each scene is logged, since the entries seldom add up to it.
  omitted: Omissions,   // Whatever is logged for these is left out of filmed.csv.
}

// Bit n says that scene n is omitted. From 7 on, none is, so that many films keep all three.
pub type Omissions = Int where 0 <= it <= 15

const scene_numbers = [0, 1, 2]

pub fn Entry.day(self) -> Day {
  match self {
    :filmed(day, _, _) | :reshot(day, _, _) | :billed_days(day, _) => day
    :billed(day, _, _) | :refunded(day, _, _) | :settled(day, _, _) | :credited(day, _, _) => day
  }
}

fn SceneRow.length(self) -> Int { @first.1 + @second.1 }
fn RentalRow.served(self) -> List<Int> { scene_numbers.filter(at => ((@scenes >> at) & 1) == 1) }

pub fn World.is_omitted(self, scene: Int) -> Bool {
  @omitted < 7 and ((@omitted >> scene) & 1) == 1
}

fn World.remaining(self, scenes: [Int]) -> List<Int> { scenes.filter(at => not @is_omitted(at)) }

pub data Take { day: Int, scene: Int, is_reshoot: Bool = false }

// Returns the rows of filmed.csv.
pub fn World.takes(self) -> List<Take> {
  var rows = List<Take>()
  for at, finished in @finished {
    if finished is some(day) { rows.push(Take { day, scene: at }) }
  }

  for entry in @entries {
    match entry {
      :filmed(day, scene, _) => rows.push(Take { day, scene })
      :reshot(day, scene, _) => rows.push(Take { day, scene, is_reshoot: true })
      else => {}
    }
  }

  rows.filter(row => not @is_omitted(row.scene))
}

fn RentalRow.days_cell(self, days: Int) -> Text {
  if @days is none { "" } else { "{days}" }
}

fn dollars(cents: Int) -> Text {
  if cents < 0 { "-{dollars(-cents)}" } else { "{cents / 100}.{(cents % 100).zero_pad(2)}" }
}

fn World.order_of(self, bill: DayBill) -> Int? {
  if bill.has_order {
    @orders.find_where(order => order.account == bill.rental + 3)
  } else {
    none
  }
}

// Writes an amount as the chart does.
pub fn shown(cents: Int) -> Text {
  if cents < 0 { return "−{shown(-cents)}" }
  "${dollars(cents).with_commas().trim_suffix(".00")}"
}

pub fn World.files(self) -> books.Files {
  var files = books_of(columns: [:omitted, :slot_pages, :rental_days, :closed, :invoice_days])
  for at, scene in @scenes {
    files.scenes += "{at},{scene.length()}/8,{dollars(scene.budget)},{@is_omitted(at)}\n"
    for (day, length) in [scene.first, scene.second] {
      files.schedule += "{march(day)},{at},{length}/8\n"
    }

    if @finished[at] is some(day) and not @is_omitted(at) {
      files.filmed += "{march(day)},{at},{scene.length()}/8,no\n"
    }
  }

  for at, rental in @rentals {
    served = rental.served().map(scene => "{scene}").join(";")
    days = rental.days_cell(rental.days else 0)
    files.rentals += "{at + 3},{dollars(rental.budget)},{served},{days}\n"
  }

  for at, order in @orders {
    closed = if order.days_open is some(days) { march(order.day + days).text() } else { "" }
    files.orders += "P{at},{march(order.day)},{order.account},{dollars(order.amount)},{closed}\n"
  }

  for at, entry in @entries {
    match entry {
      :filmed(_, scene, _) | :reshot(_, scene, _) if @is_omitted(scene) => {}
      :filmed(day, scene, length) => files.filmed += "{march(day)},{scene},{length}/8,\n"
      :reshot(day, scene, length) => files.filmed += "{march(day)},{scene},{length}/8,yes\n"
      :billed(day, account, cents) =>
        files.invoices += "{at},{march(day)},,{account},{dollars(cents)},\n"
      :refunded(day, account, cents) =>
        files.invoices += "{at},{march(day)},,{account},({dollars(cents)}),\n"
      :settled(day, order, cents) =>
        files.invoices += "{at},{march(day)},P{order},,{dollars(cents)},\n"
      :credited(day, order, cents) =>
        files.invoices += "{at},{march(day)},P{order},,-{dollars(cents)},\n"
      :billed_days(day, bill) => {
        payee = if @order_of(bill) is some(order) { "P{order}," } else { ",{bill.rental + 3}" }
        days = @rentals[bill.rental].days_cell(bill.days)
        files.invoices += "{at},{march(day)},{payee},{dollars(bill.cents)},{days}\n"
      }
    }
  }

  files
}

pub fn World.without_days(self) -> World {
  var plain = copy self
  for edit rental in plain.rentals { rental.days = none }
  plain
}

pub fn World.report(self, today: Int) -> Report {
  report.of(books.read(@files()).production, march(today))
}

// Where a budget stands at the end of a day.
pub data Standing { budget: Int, planned: Int, earned: Int, cost: Int, ahead: Int, overspend: Int }

pub fn in_cents(figures: Figures) -> Standing {
  Standing {
    budget: figures.budget.units,
    planned: figures.planned.units,
    earned: figures.earned.units,
    cost: figures.cost.units,
    ahead: figures.ahead.units,
    overspend: figures.overspend().units,
  }
}

fn added(parts: [Standing]) -> Standing {
  Standing {
    budget: parts.sum(part => part.budget),
    planned: parts.sum(part => part.planned),
    earned: parts.sum(part => part.earned),
    cost: parts.sum(part => part.cost),
    ahead: parts.sum(part => part.ahead),
    overspend: parts.sum(part => part.overspend),
  }
}

// Spare cents go one at a time to whoever is owed most.
fn divided(cents: Int, weights: [Int]) -> List<Int> {
  if cents < 0 { return divided(-cents, weights).map(share => -share) }
  whole = max(weights.sum(), 1)
  var shares = weights.map(weight => cents * weight / whole)
  while shares.sum() < cents {
    neediest = scene_numbers.min_by(at => shares[at] * whole - cents * weights[at])
    shares[neediest else panic("there are scenes")] += 1
  }

  shares
}

// Returns what's been invoiced to an account, what's still on order, and how much of the two its
// orders cover.
fn World.charges(self, account: Int, today: Int) -> (Int, Int, Int) {
  var invoiced = [0; 5], on_order = [0; 5], covered = [0; 5]
  var balances = @orders.map(order => Int(order.amount))
  for entry in @entries {
    match entry {
      :billed(day, to, cents) if day <= today => invoiced[to] += cents
      :refunded(day, to, cents) if day <= today => invoiced[to] -= cents
      :settled(day, order, cents) if day <= today => {
        invoiced[@orders[order].account] += cents
        balances[order] -= cents
      }
      :credited(day, order, cents) if day <= today => {
        invoiced[@orders[order].account] -= cents
        balances[order] += cents
      }
      :billed_days(day, bill) if day <= today => {
        invoiced[bill.rental + 3] += bill.cents
        if @order_of(bill) is some(order) { balances[order] -= bill.cents }
      }
      else => {}
    }
  }

  for at, order in @orders {
    is_open = order.day <= today < order.day + (order.days_open else 99)
    if is_open and balances[at] > 0 { on_order[order.account] += balances[at] }

    released = if is_open { 0 } else { balances[at].clamp(0, order.amount) }
    if order.day <= today { covered[order.account] += order.amount - released }
  }

  (invoiced[account], on_order[account], covered[account])
}

pub fn World.on_order(self, today: Int) -> Int {
  [0, 1, 2, 3, 4].sum(account => @charges(account, today).1)
}

pub fn World.eighths_filmed(self, scene: Int, today: Int) -> Int {
  if @is_omitted(scene) { return 0 }
  if @finished[scene] is some(day) and day <= today { return @scenes[scene].length() }
  logged = @entries.sum(entry => match entry {
    :filmed(day, which, length) if which == scene and day <= today => Int(length)
    else => 0
  })

  min(logged, @scenes[scene].length())
}

fn World.are_finished(self, scenes: [Int], today: Int) -> Bool {
  @remaining(scenes).all(at => @eighths_filmed(at, today) == @scenes[at].length())
}

// Returns the budget that an account has in the plan, which is none once all its scenes are
// omitted.
fn World.budget(self, account: Int) -> Int {
  if account < 3 {
    return if @is_omitted(account) { 0 } else { @scenes[account].budget }
  }

  row = @rentals[account - 3]
  if @remaining(row.served()).is_empty() { 0 } else { row.budget }
}

// Returns where one of a scene's budgets stands, given what it has cost.
fn World.part(
  self,
  scene: Int,
  today: Int,
  budget: Int,
  cost: Int = 0,
  ahead: Int = 0,
) -> Standing {
  row = @scenes[scene]
  due = [row.first, row.second].filter(slot => slot.0 <= today).sum(slot => Int(slot.1))
  planned = budget * due / row.length()
  earned = budget * @eighths_filmed(scene, today) / row.length()
  Standing { budget, planned, earned, cost, ahead, overspend: cost - ahead - earned }
}

// Returns the sum of a scene's invoices that have no order and come before its first page's day.
fn World.deposit(self, scene: Int) -> Int {
  var paid = 0
  for day in 0..=16 {
    if @eighths_filmed(scene, day) > 0 { break }
    paid += @entries.sum(entry => match entry {
      :billed(on, to, cents) if on == day and to == scene => Int(cents)
      :refunded(on, to, cents) if on == day and to == scene => -cents
      else => 0
    })
  }

  max(paid, 0)
}

// Once a scene has begun, its orders and its deposit first make up what its other costs lack of its
// earnings.
fn World.own_part(self, scene: Int, today: Int) -> Standing {
  budget = @budget(scene)
  earned = @part(scene, today, budget).earned
  (invoiced, on_order, ordered) = @charges(scene, today)
  (cost, covered) = (invoiced + on_order, ordered + @deposit(scene))
  has_begun = @eighths_filmed(scene, today) > 0
  to_come = if has_begun { covered - max(earned - (cost - covered), 0) } else { cost }
  @part(scene, today, budget, cost, min(max(to_come, 0), budget - earned))
}

pub fn World.days_used(self, rental: Int, today: Int) -> Int {
  served = @rentals[rental].served()
  used = @takes().filter(each => each.day <= today and served.has(each.scene))
  Set.of(used.map(each => each.day)).size
}

fn World.day_bills(self, rental: Int, today: Int) -> List<DayBill> {
  @entries.filter_map(entry => match entry {
    :billed_days(day, bill) if day <= today and bill.rental == rental => some(bill)
    else => none
  })
}

fn World.days_billed(self, rental: Int, today: Int) -> Int {
  max(@day_bills(rental, today).sum(bill => if bill.cents < 0 { -bill.days } else { bill.days }), 0)
}

// Returns the real cost and the overspend of a rental with days.
fn World.by_the_day(self, rental: Int, today: Int, earned: Int) -> (Int, Int) {
  (row, budget) = (@rentals[rental], @budget(rental + 3))
  days = row.days else panic("the rental has days")
  used = @days_used(rental, today)
  needed = if @are_finished(row.served(), today) or used > days { used } else { Int(days) }

  (invoiced, on_order, _) = @charges(rental + 3, today)
  booked = invoiced + on_order
  cover = max(booked - @day_bills(rental, today).sum(bill => Int(bill.cents)), 0)
  worth_billed = budget * @days_billed(rental, today) / days
  costs = [used, needed].map(n => booked + max(0, budget * n / days - worth_billed - cover))

  var overspend = costs[1] - budget
  most_saved = if earned > costs[0] { earned - costs[0] } else { 0 }
  if -overspend > most_saved { overspend = -most_saved }
  (max(costs[0], earned + overspend), overspend)
}

// Returns a rental's part in each of the three scenes.
fn World.rental_parts(self, rental: Int, today: Int) -> List<Standing> {
  (row, budget) = (@rentals[rental], @budget(rental + 3))
  remaining_scenes = @remaining(row.served())
  payers = if remaining_scenes.is_empty() { row.served() } else { remaining_scenes }
  pages = scene_numbers.map(at => if payers.has(at) { @scenes[at].length() } else { 0 })
  budgets = divided(budget, pages)
  earned = scene_numbers.map(at => @part(at, today, budgets[at]).earned)
  unearned = scene_numbers.map(at => budgets[at] - earned[at])
  (invoiced, on_order, _) = @charges(rental + 3, today)
  cost = invoiced + on_order
  nothing: List<Int> = [0, 0, 0]
  (used, ahead, by_pages) = if row.days is not none {
    (real_cost, overspend) = @by_the_day(rental, today, earned.sum())
    remaining = earned.sum() + overspend
    is_all_by_pages = earned.sum() == 0 or remaining < 0
    paged = if is_all_by_pages { remaining } else { max(real_cost - budget, 0) }
    (
      divided(remaining - paged, earned),
      divided(real_cost - remaining, unearned),
      divided(paged, pages),
    )
  } else if cost < 0 {
    (nothing, nothing, divided(cost, pages))
  } else if cost <= earned.sum() {
    (divided(cost, earned), nothing, nothing)
  } else if cost <= budget {
    (earned, divided(cost - earned.sum(), unearned), nothing)
  } else {
    (earned, unearned, divided(cost - budget, pages))
  }

  scene_numbers.map(at => {
    @part(at, today, budgets[at], used[at] + ahead[at] + by_pages[at], ahead[at])
  })
}

pub fn World.accrued(self, today: Int) -> Int {
  invoiced = [0, 1, 2, 3, 4].sum(account => @charges(account, today).0)
  @totals(today).cost - invoiced - @on_order(today)
}

// Returns a rental's row in the table of rentals.
pub fn World.rental_row(self, rental: Int, today: Int) -> Text {
  (row, whole) = (@rentals[rental], added(@rental_parts(rental, today)))
  (invoiced, on_order, _) = @charges(rental + 3, today)
  days = [Int(row.days else 0), @days_used(rental, today), @days_billed(rental, today)]
  accrued = whole.cost - invoiced - on_order
  amounts = [whole.earned, invoiced, on_order, accrued, whole.ahead, whole.overspend]
  cells = days.map(count => row.days_cell(count)) + amounts.map(cents => dollars(cents))
  "{rental + 3},{dollars(@budget(rental + 3))},{cells.join(",")}"
}

// Returns what an account has earned of its own budget, and what's invoiced or on order for it.
pub fn World.earned_and_booked(self, account: Int, today: Int) -> (Int, Int) {
  parts = if account < 3 { [@own_part(account, today)] } else { @rental_parts(account - 3, today) }
  (invoiced, on_order, _) = @charges(account, today)
  (added(parts).earned, invoiced + on_order)
}

// Returns whether the warning that costs may be understated counts this account.
pub fn World.is_underbilled(self, account: Int, today: Int) -> Bool {
  scenes = if account < 3 { [account] } else { @rentals[account - 3].served() }
  is_used = scenes.any(at => @eighths_filmed(at, today) > 0)
  is_watched = if account < 3 { is_used } else { @rentals[account - 3].days is none }
  (earned, booked) = @earned_and_booked(account, today)
  is_free = is_used and @budget(account) > 0 and booked == 0
  is_watched and (is_free or 2 * booked < earned)
}

pub fn World.by_scene(self, today: Int) -> List<Standing> {
  (first, second) = (@rental_parts(0, today), @rental_parts(1, today))
  scene_numbers.map(at => added([@own_part(at, today), first[at], second[at]]))
}

pub fn World.totals(self, today: Int) -> Standing { added(@by_scene(today)) }

pub fn World.due_days(self) -> List<Int> { @days_of(@remaining(scene_numbers)) }

fn World.days_of(self, scenes: [Int]) -> List<Int> {
  days = scenes.flat_map(at => [@scenes[at].first, @scenes[at].second].map(slot => Int(slot.0)))
  Set.of(days).keys().sorted()
}

// It has to be one whichever of the omitted scenes have their rows in the schedule.
pub fn World.is_shooting_day(self, day: Int, today: Int) -> Bool {
  for put_back in 0..8 {
    scenes = scene_numbers.filter(at => not @is_omitted(at) or ((put_back >> at) & 1) == 1)
    if not @would_shoot(@days_of(scenes), day, today) { return false }
  }

  true
}

fn World.would_shoot(self, due: [Int], day: Int, today: Int) -> Bool {
  (first, last) = (due[0], due[due.size - 1])
  if day <= last { return due.has(day) }

  was_filmed_on = @takes().any(each => each.day == day and not each.is_reshoot)
  if was_filmed_on and day <= today { return true }
  if due.any(each => each % 7 == day % 7) { return true }

  // The schedule never works on this weekday, so it's a day off if it was ever passed over.
  for each in first..=last {
    if each % 7 == day % 7 { return false }
  }

  day % 7 != 6 and day % 7 != 0
}

// Returns the work left, in tenths of a day. It lists the day of each eighth of a page, and strikes
// out each scene's earliest as they're filmed.
fn World.work_left(self, today: Int) -> Int {
  var scheduled = List<Int>(), unfilmed = List<Int>()
  for at in @remaining(scene_numbers) {
    slots = [@scenes[at].first, @scenes[at].second]
    days = slots.flat_map(((day, length)) => List.filled(length, Int(day))).sorted()
    scheduled.extend(days)
    unfilmed.extend(days[@eighths_filmed(at, today)..])
  }

  // A day is cut into so many ticks that every eighth takes a whole number of them.
  var ticks = 1
  for day in @due_days() { ticks *= scheduled.count(each => each == day) }
  (10 * unfilmed.sum(day => ticks / scheduled.count(each => each == day))).ceil_div(ticks)
}

// `done`, `behind` and `to_make_up` are in tenths of a shooting day.
pub data Progress {
  elapsed: Int,
  done: Int,
  behind: Int,
  to_make_up: Int,
  wrap: Int,
  is_wrapped: Bool,
}

pub fn World.progress(self, today: Int) -> Progress {
  var elapsed = 0, wrapped_on: Int? = none
  for day in 0..=today {
    if @is_shooting_day(day, today) { elapsed += 1 }
    if @are_finished(scene_numbers, day) {
      wrapped_on = day
      break
    }
  }

  // The plan at each tenth of a shooting day, in tenths of a cent.
  var plan: List<Int> = [0]
  for day in @due_days() {
    before = plan[plan.size - 1]
    rise = @totals(day).planned - before / 10
    for tenth in 1..=10 { plan.push(before + rise * tenth) }
  }

  // From today's place in the plan, walk back or on until it meets the filmed value.
  earned = @totals(today).earned * 10
  var done = min(elapsed * 10, plan.size - 1)
  if plan[done] > earned {
    while plan[done] > earned { done -= 1 }
  } else {
    while plan[done] < earned { done += 1 }
  }

  var wrap = today, tenths_left = @work_left(today)
  while tenths_left > 0 {
    wrap += 1
    if @is_shooting_day(wrap, today) { tenths_left -= 10 }
  }

  Progress {
    elapsed,
    done,
    behind: elapsed * 10 - done,
    to_make_up: max(@work_left(today) - 10 * @due_days().count(day => day > today), 0),
    wrap: wrapped_on else wrap,
    is_wrapped: wrapped_on is not none,
  }
}

fn nearest(numerator: Int, denominator: Int) -> Int {
  (2 * numerator + denominator) / (2 * denominator)
}

// Returns the final cost if the rest is on budget, at the rate so far, and with the delay too.
pub fn World.final_costs(self, today: Int) -> List<Int> {
  now = @totals(today)
  rest = now.budget - now.earned - now.ahead
  begun = added(@by_scene(today).filter(scene => scene.earned > 0))
  used = begun.earned + begun.overspend
  at_rate = now.cost + if used > 0 { nearest(rest * used, begun.earned) } else { rest }

  delay = nearest(now.budget * @progress(today).to_make_up, @due_days().size * 10)
  [now.cost + rest, at_rate, at_rate + delay]
}
