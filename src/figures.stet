// Where a budget stands on one day. It may be a scene's, a share of a rental's or the whole film's.
import ./money { Allowance, Money }

pub type Figures {
  pub readonly budget: Money = 0,
  pub readonly planned: Money = 0,  // The budget of the pages that are due.
  pub readonly earned: Money = 0,   // The budget of the pages that are filmed.
  pub readonly cost: Money = 0,     // What's invoiced, on order or accrued.
  pub readonly ahead: Money = 0,    // The part of `cost` that's for pages still to be filmed.
}
  // Nothing is planned, earned or excused as committed ahead beyond the budget.
  claim 0 <= @planned <= @budget
  claim @earned >= 0 and @ahead >= 0 and @earned + @ahead <= @budget

// What `overspend` has to return, for claims, whose arithmetic can't overflow.
pub spec fn Figures.excess(self) -> Money { @cost - (@earned + @ahead) }

pub fn Figures.zero() -> Figures { Figures {} }

pub fn Figures.of_work(budget: Allowance, planned: Allowance, earned: Allowance) -> Figures {
  proved require planned <= budget and earned <= budget

  Figures { budget, planned, earned }
}

pub fn Figures.with_cost(self, cost: Money, ahead: Money) -> Figures {
  proved require 0 <= ahead <= @budget - @earned

  Figures { ..self, cost, ahead }
}

pub spec fn Figures.is_sum_of(self, a: Figures, b: Figures) -> Bool {
  @budget == a.budget + b.budget
    and @planned == a.planned + b.planned
    and @earned == a.earned + b.earned
    and @cost == a.cost + b.cost
    and @ahead == a.ahead + b.ahead
}

pub fn Figures.plus(self, other: Figures) -> Figures {
  Figures {
    budget: @budget + other.budget,
    planned: @planned + other.planned,
    earned: @earned + other.earned,
    cost: @cost + other.cost,
    ahead: @ahead + other.ahead,
  }
}

pub fn total(parts: [Figures]) -> Figures {
  claim result.budget == parts.sum(part => part.budget)
  claim result.planned == parts.sum(part => part.planned)
  claim result.earned == parts.sum(part => part.earned)
  claim result.cost == parts.sum(part => part.cost)
  claim result.ahead == parts.sum(part => part.ahead)
  claim result.excess() == parts.sum(part => part.excess())

  var sum = Figures.zero()
  for part in parts { sum = sum.plus(part) }
  sum
}

// Returns the budget of the work that's due but isn't filmed. It's negative when filming is early.
pub fn Figures.behind(self) -> Money { @planned - @earned }

// Returns the cost that neither finished nor coming work accounts for. It's negative for a saving.
pub fn Figures.overspend(self) -> Money {
  claim result == @excess()

  @cost - @ahead - @earned
}
