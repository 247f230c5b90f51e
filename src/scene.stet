// A scene, and how much of its budget is planned or earned by a given day.
import time { Date }
import ./figures { Figures }
import ./ledger { Ledger }
import ./money { Allowance, Money }
import ./pages { Eighths }

// The fields are as the files give them. An omitted scene is out of the plan, so `budget`,
// `schedule` and `pages_to_film` have nothing for it, but it may still be charged for.
pub data Scene {
  name: Text,
  title: Text = "",
  pages: Eighths,
  listed_budget: Allowance,
  listed_schedule: List<Slot> = [],
  filming: List<Filming> = [],
  costs: Ledger = Ledger {},
  is_omitted: Bool = false,
} where not is_omitted or filming.is_empty()

// Pages that the original schedule gives to one day.
pub data Slot { date: Date, pages: Eighths }

// Pages that were completed on one day.
pub data Filming { date: Date, pages: Eighths, is_reshoot: Bool = false }

// Returns its own budget in the plan, without its shares of the rentals.
pub fn Scene.budget(self) -> Allowance {
  claim result == if @is_omitted { 0 } else { @listed_budget }

  if @is_omitted { 0 } else { @listed_budget }
}

pub fn Scene.schedule(self) -> [Slot] {
  claim if @is_omitted { result.is_empty() } else { result == @listed_schedule }

  if @is_omitted { [] } else { @listed_schedule[..] }
}

pub fn Scene.pages_to_film(self) -> Int {
  if @is_omitted { 0 } else { @pages }
}

// The rules, as the claims state them. They call none of the code below.
pub spec fn Scene.without_reshoots(self) -> [Filming] {
  @filming.filter(each => not each.is_reshoot)
}

pub spec fn Scene.done_by(self, day: Date) -> Int {
  claim 0 <= result <= @pages

  min(@without_reshoots().sum(each => if each.date <= day { each.pages } else { 0 }), @pages)
}

pub spec fn Scene.due_by(self, day: Date) -> Int {
  claim 0 <= result <= @pages

  min(@schedule().filter(slot => slot.date <= day).sum(slot => slot.pages), @pages)
}

// Part of a scene is worth that part of a budget, rounded down to the cent.
pub spec fn Scene.worth(self, eighths: Int, budget: Money) -> Money {
  Money.units(budget.units * eighths / @pages)
}

// Returns what was invoiced with no order before any page was filmed, net of credit notes.
pub spec fn Scene.paid_down(self) -> Money {
  max(
    @costs.invoices.sum(invoice => if @done_by(invoice.date) == 0 { invoice.amount } else { 0 }),
    0,
  )
}

// Returns whether all that's charged to the scene was invoiced, with no order, before it began.
spec fn Scene.has_only_deposit(self) -> Bool {
  @costs.orders.is_empty() and every invoice in @costs.invoices { @done_by(invoice.date) == 0 }
}

// Returns what's overspent of the scene's own budget, in which its schedule has no part.
pub spec fn Scene.overspent(self, day: Date) -> Money {
  (cost, earned) = (@costs.booked(day), @worth(@done_by(day), @budget()))
  if cost < earned { return cost - earned }
  billed_over = if @done_by(day) > 0 { @costs.unordered(day) - @paid_down() - earned } else { 0 }
  max(max(cost - @budget(), billed_over), 0)
}

pub fn Scene.pages_due(self, day: Date) -> Int {
  claim result >= 0
  claim min(result, @pages) == @due_by(day)

  @schedule().sum(slot => if slot.date <= day { slot.pages } else { 0 })
}

// Pages that are logged beyond the scene's length don't count, and nor do reshoots.
pub fn Scene.pages_filmed(self, day: Date) -> Int {
  claim 0 <= result <= @pages
  claim result == @done_by(day)

  logged =
    @filming.sum(each => if each.date <= day and not each.is_reshoot { each.pages } else { 0 })
  min(logged, @pages)
}

// Returns the day of the scene's first page, which a reshoot never is.
fn Scene.first_page(self) -> Date? {
  claim every day: Date {
    (@done_by(day) > 0) == (result is some(first) and first <= day)
  }

  @filming.filter(each => not each.is_reshoot).map(each => each.date).min()
}

// Returns what the invoices with no order came to before the day of the scene's first page.
fn Scene.deposit(self) -> Allowance {
  claim result == @paid_down()

  first_page = @first_page()
  paid = @costs.invoices.sum(invoice => {
    if first_page is some(begun) and begun <= invoice.date { 0 } else { invoice.amount }
  })

  max(paid, 0)
}

// Returns the part of `budget` that `done` eighths of this scene are worth. The plan and the
// finished work are both valued here, so filming to schedule leaves no gap, even of a cent.
fn Scene.value_of(self, done: Int, budget: Allowance) -> Allowance {
  require done >= 0

  // A scene never earns more than its budget, and earns all of it once it's finished.
  claim result <= budget
  claim if done >= @pages { result == budget }

  // Until then it earns in proportion to its pages, rounded down to the cent.
  claim if done < @pages {
    result.units * @pages <= budget.units * done < (result.units + 1) * @pages
  }

  claim result == @worth(min(done, @pages), budget)

  budget.mul_div(min(done, @pages), @pages, :floor) else never
}

// Returns what's planned and earned of `budget`, which is the scene's own or a share of a rental's.
// It's inline because it runs for every share of every rental, on every day of the curves.
pub inline fn Scene.work(self, budget: Allowance, day: Date) -> Figures {
  claim result.budget == budget and result.cost == 0 and result.ahead == 0
  claim result.planned == @worth(@due_by(day), budget)
  claim result.earned == @worth(@done_by(day), budget)

  Figures.of_work(budget, @value_of(@pages_due(day), budget), @value_of(@pages_filmed(day), budget))
}

// Returns the scene's figures without its shares of the rentals.
pub fn Scene.own_figures(self, day: Date) -> Figures {
  claim result.budget == @budget() and result.cost == @costs.booked(day)
  claim result.planned == @worth(@due_by(day), @budget())
  claim result.earned == @worth(@done_by(day), @budget())
  claim result.excess() == @overspent(day)

  // A saving is only ever what the filmed pages have cost less than their budget.
  claim min(result.overspend(), 0) == min(result.cost - result.earned, 0)

  // A scene that hasn't begun never shows a saving, unless it was refunded more than it cost.
  claim if @pages_filmed(day) == 0 and result.cost >= 0 { result.overspend() >= 0 }

  // Nor is it over budget just for being late.
  claim if @pages_filmed(day) == 0 and result.cost <= @budget() { result.overspend() <= 0 }

  // Filming never turns a deposit that's within the budget into overspending.
  claim if @has_only_deposit() and result.cost <= @budget() { result.overspend() <= 0 }

  // An omitted scene has no budget to save, and all that it has cost shows.
  claim if @is_omitted { result.budget == 0 and result.overspend() == result.cost }

  // Cost beyond the budget always shows, however little has been filmed.
  claim result.overspend() >= result.cost - @budget()

  // Once it's finished, nothing is excused as committed ahead.
  claim if @done_by(day) == @pages { result.overspend() == result.cost - @budget() }

  // Once it has begun, what no order or deposit covers shows too, if it's more than was earned.
  claim if @done_by(day) > 0 {
    result.overspend() >= @costs.unordered(day) - @paid_down() - result.earned
  }

  // Once it has begun, every invoice from before then is in the past, and is in the deposit.
  prove if @has_only_deposit() and @done_by(day) > 0 { @costs.booked(day) <= @paid_down() }

  work = @work(@budget(), day)
  cost = @costs.booked_by(day)

  // Until filming begins, any cost can be for the pages still to come. After that, only the deposit
  // and what was ordered can, and an order's invoice doesn't change that.
  used = if @pages_filmed(day) > 0 {
    max(cost - @costs.ordered(day) - @deposit(), work.earned)
  } else {
    work.earned
  }

  work.with_cost(cost, (cost - used).clamp(0, work.budget - work.earned))
}

// `reshoots_and_spending_move_only_the_cost` covers only money. This adds that a reshoot films no
// pages, which the wrap goes by even if the scene has no budget. The rows may come in any order.
pub proof fn a_reshoot_earns_nothing(before: Scene, after: Scene, reshoot: Filming, day: Date) {
  require reshoot.is_reshoot, after.pages == before.pages
  require is_permutation(after.filming, before.filming + [reshoot])
  claim after.done_by(day) == before.done_by(day)
  claim every budget: Allowance {
    after.work(budget, day).earned == before.work(budget, day).earned
  }
}

// The harm to rule out is that a scene goes over budget just because the paperwork arrived.
pub proof fn settling_orders_moves_no_figure(before: Scene, after: Scene, day: Date) {
  require after.pages == before.pages, after.budget() == before.budget()
  require after.schedule() == before.schedule(), after.filming == before.filming
  require after.costs.differs_only_in_settling(before.costs, day)
  claim after.own_figures(day) == before.own_figures(day)
}
