// A scene, and how much of its budget is planned or earned by a given day.
import time { Date }
import ./figures { Figures }
import ./ledger { Ledger }
import ./money { Allowance }
import ./pages { Eighths }

pub data Scene {
  name: Text,
  title: Text = "",
  pages: Eighths,
  budget: Allowance,  // Its own budget, without its shares of the rentals.
  schedule: List<Slot> = [],
  filming: List<Filming> = [],
  costs: Ledger = Ledger {},
}

// Pages that the original schedule gives to one day.
pub data Slot { date: Date, pages: Eighths }

// Pages that were completed on one day.
pub data Filming { date: Date, pages: Eighths, is_reshoot: Bool = false }

pub fn Scene.pages_due(self, day: Date) -> Int {
  claim result >= 0

  @schedule.sum(slot => if slot.date <= day { slot.pages } else { 0 })
}

// Pages that are logged beyond the scene's length don't count, and nor do reshoots.
pub fn Scene.pages_filmed(self, day: Date) -> Int {
  claim 0 <= result <= @pages

  logged =
    @filming.sum(each => if each.date <= day and not each.is_reshoot { each.pages } else { 0 })
  min(logged, @pages)
}

// Returns the part of `budget` that `done` eighths of this scene are worth. The plan and the
// finished work are both valued here, so filming to schedule leaves no gap, even of a cent.
fn Scene.value_of(self, done: Int, budget: Allowance) -> Allowance {
  require done >= 0

  // A scene never earns more than its budget, and earns all of it once it's finished.
  claim result <= budget
  claim if done >= @pages { result == budget }

  // Until then it earns in proportion to its pages, rounded down to the cent.
  claim if done < @pages {
    result.units * @pages <= budget.units * done < (result.units + 1) * @pages
  }

  budget.mul_div(min(done, @pages), @pages, :floor) else never
}

// Returns what's planned and earned of `budget`, which is the scene's own or a share of a rental's.
pub fn Scene.work(self, budget: Allowance, day: Date) -> Figures {
  claim result.budget == budget

  Figures.of_work(budget, @value_of(@pages_due(day), budget), @value_of(@pages_filmed(day), budget))
}

// Returns the scene's figures without its shares of the rentals.
pub fn Scene.own_figures(self, day: Date) -> Figures {
  claim result.budget == @budget and result.cost == @costs.cost(day)

  // A scene that hasn't begun never shows a saving, unless it was refunded more than it cost.
  claim if @pages_filmed(day) == 0 and result.cost >= 0 { result.overspend() >= 0 }

  // Nor is it over budget just for being late.
  claim if @pages_filmed(day) == 0 and result.cost <= @budget { result.overspend() <= 0 }

  // Cost beyond the budget always shows, however little has been filmed.
  claim result.overspend() >= result.cost - @budget

  work = @work(@budget, day)
  cost = @costs.cost(day)

  // Until filming begins, an invoice is a deposit. After that, only open orders are still to come.
  invoiced = cost - @costs.on_order(day)
  used = if @pages_filmed(day) > 0 { max(invoiced, work.earned) } else { work.earned }
  work.with_cost(cost, (cost - used).clamp(0, work.budget - work.earned))
}

pub proof fn a_reshoot_earns_nothing(
  before: Scene,
  after: Scene,
  reshoot: Filming,
  budget: Allowance,
  day: Date,
) {
  require reshoot.is_reshoot, after.pages == before.pages
  require after.filming == before.filming + [reshoot]
  claim after.work(budget, day).earned == before.work(budget, day).earned
}
