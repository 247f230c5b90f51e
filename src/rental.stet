// A cost that several scenes share, and how it's divided among them.
import time { Date }
import ./day_rate { DayRate, PaidDays }
import ./figures { Figures }
import ./ledger { Invoice, Ledger }
import ./money { Allowance, Money }
import ./scene { Scene }

part accrual, proofs/day_rate, proofs/rental

// A rental is omitted when every scene that it lists is. As with a scene, its budget is then out of
// the plan, but it may still be charged for.
pub data Rental {
  name: Text,
  listed_budget: Allowance,
  payers: List<Size>,      // The scenes that it's divided among, by position in the production.
  days: PaidDays? = none,  // Those that its budget pays for, if it's paid by the day.
  costs: Ledger = Ledger {},
  is_omitted: Bool = false,
} where not payers.is_empty() and every at in 1..payers.size { payers[at - 1] < payers[at] }

// `listed` has the positions in `scenes` of those that rentals.csv lists for it, in order.
pub fn Rental.new(
  name: Str,
  listed_budget: Allowance,
  days: PaidDays?,
  listed: [Size],
  scenes: [Scene],
) -> Rental {
  remaining = listed.filter(at => not scenes[at].is_omitted)
  is_omitted = remaining.is_empty()

  // Its cost has to go to some scene, even if none remains.
  payers = if is_omitted { copy listed } else { remaining }
  Rental { name, listed_budget, payers, days, is_omitted }
}

// Returns its budget in the plan.
pub fn Rental.budget(self) -> Allowance {
  claim result == if @is_omitted { 0 } else { @listed_budget }

  if @is_omitted { 0 } else { @listed_budget }
}

// `share` is less than a cent from the part of `amount` that `weight` is of `whole`.
pub spec fn is_fair(share: Money, amount: Money, weight: Int, whole: Int) -> Bool {
  if amount == 0 { return share == 0 }
  -whole < share.units * whole - amount.units * weight < whole
}

pub spec fn Rental.lengths(self, scenes: [Scene]) -> [Int] {
  @payers.map(at => if at < scenes.size { Int(scenes[at].pages) } else { 0 })
}

// Returns the scene's share of the budget, which depends on nothing but the scenes' lengths.
pub spec fn Rental.budget_for(self, scenes: [Scene], at: Int) -> Money {
  claim result >= 0

  index = @payers.find_where(each => each == at) else return 0
  budgets = @budget().split_by_weights(@lengths(scenes)) else return 0
  budgets[index]
}

pub spec fn Rental.earned(self, scenes: [Scene], day: Date) -> Money {
  @payers.sum(at => {
    if scenes.get(at) is some(scene) {
      scene.worth(scene.done_by(day), @budget_for(scenes, at))
    } else {
      0
    }
  })
}

// A rental has overspent what it will cost in all beyond its budget. But it has saved no more than
// it has so far cost less than it has earned.
pub spec fn Rental.overspent(self, scenes: [Scene], day: Date) -> Money {
  over = @charges(scenes, day).in_all - @budget()
  most_saved = max(@earned(scenes, day) - @charges(scenes, day).so_far, 0)
  if over >= 0 { over } else { -min(-over, most_saved) }
}

pub spec fn Rental.real_cost(self, scenes: [Scene], day: Date) -> Money {
  claim result >= @costs.booked(day)

  max(@charges(scenes, day).so_far, @earned(scenes, day) + @overspent(scenes, day))
}

// Returns whether it has cost more than its whole budget, or has earned nothing and is billed above
// its daily rate.
pub spec fn Rental.has_overrun(self, scenes: [Scene], day: Date) -> Bool {
  @real_cost(scenes, day) > @budget()
    or (@charges(scenes, day).is_dear and @earned(scenes, day) == 0)
}

// What a share has to cost, when the whole rental stands at these amounts, and the scene has
// `pages` of the `whole` that are served.
spec fn is_fair_cost(
  share: Figures,
  cost: Money,
  ahead: Money,
  earned: Money,
  budget: Money,
  pages: Int,
  whole: Int,
) -> Bool {
  unearned = share.budget - share.earned
  if not is_fair(share.ahead, ahead, unearned.units, (budget - earned).units) { return false }

  (paid, remaining) = (share.cost - share.ahead, cost - ahead)
  if earned == 0 or remaining < 0 { return is_fair(paid, remaining, pages, whole) }

  overrun = max(cost - budget, 0)
  any part: Money {
    is_fair(part, overrun, pages, whole)
      and is_fair(paid - part, remaining - overrun, share.earned.units, earned.units)
  }
}

// Returns the rental's figures for each of its `payers`, in order.
pub fn Rental.shares(self, scenes: [Scene], day: Date) -> List<Figures> {
  claim result.size == @payers.size

  // No cent of the budget or of the cost is lost or made up.
  claim result.sum(share => share.budget) == @budget()
  claim result.sum(share => share.cost) == @real_cost(scenes, day)

  // The budget goes by pages, and each scene earns its share as it does its own budget.
  spec whole = @lengths(scenes).sum()
  claim every index, at in @payers {
    at < scenes.size and result[index].budget == @budget_for(scenes, at)
  }

  claim every index, at in @payers {
    is_fair(result[index].budget, @budget(), scenes[at].pages, whole)
  }

  claim every index, at in @payers {
    scene = scenes[at]
    result[index].planned == scene.worth(scene.due_by(day), result[index].budget)
      and result[index].earned == scene.worth(scene.done_by(day), result[index].budget)
  }

  claim every index, at in @payers {
    is_fair_cost(
      result[index],
      @real_cost(scenes, day),
      result.sum(share => share.ahead),
      result.sum(share => share.earned),
      @budget(),
      scenes[at].pages,
      whole,
    )
  }

  claim result.sum(share => share.earned) == @earned(scenes, day)
  claim result.sum(share => share.excess()) == @overspent(scenes, day)

  // A scene that hasn't begun saves nothing on the rental, unless that has a net refund.
  claim every index, at in @payers {
    if scenes[at].done_by(day) == 0 and @real_cost(scenes, day) >= 0 { result[index].excess() >= 0 }
  }

  // Nor does it overspend on a rental that hasn't overrun.
  claim every index, at in @payers {
    if scenes[at].done_by(day) == 0 and not @has_overrun(scenes, day) {
      result[index].excess() <= 0
    }
  }

  // No scene overspends on a rental that hasn't overspent, or saves on one that hasn't saved.
  claim if @overspent(scenes, day) <= 0 {
    every share in result { share.excess() <= 0 }
  }

  claim if @overspent(scenes, day) >= 0 {
    every share in result { share.excess() >= 0 }
  }

  pages = @payers.map(at => Int(scenes[at].pages))
  prove pages == @lengths(scenes)
  budgets = divide(@budget(), pages)
  prove every index, at in @payers { budgets[index] == @budget_for(scenes, at) }
  var work = List<Figures>()
  for index, at in @payers {
    invariant every done in 0..index {
      scene = scenes[@payers[done]]
      work[done].budget == budgets[done]
        and work[done].planned == scene.worth(scene.due_by(day), budgets[done])
        and work[done].earned == scene.worth(scene.done_by(day), budgets[done])
    }

    work.push(scenes[at].work(Allowance(budgets[index]), day))
  }

  earned = work.sum(share => share.earned)
  prove earned == @earned(scenes, day)
  prove work.sum(share => share.budget) == @budget()
  prove 0 <= earned <= @budget()
  proof @stays_in_bounds(scenes, day)
  (cost, ahead) = @cost_and_ahead(scenes, earned, day)
  spread_cost(cost, ahead, work, pages)
}

// A whole rental's figures, and the three parts of its real cost.
pub data Statement { whole: Figures, invoiced: Money, on_order: Money, accrued: Money }

pub fn Rental.statement(self, scenes: [Scene], day: Date) -> Statement {
  claim result.whole.budget == @budget() and result.whole.earned == @earned(scenes, day)
  claim result.whole.cost == @real_cost(scenes, day)
  claim result.whole.excess() == @overspent(scenes, day)
  claim result.invoiced == @costs.invoiced(day)
  claim result.on_order == @costs.booked(day) - @costs.invoiced(day)
  claim result.accrued == @real_cost(scenes, day) - @costs.booked(day)

  whole = figures.total(@shares(scenes, day))
  (invoiced, on_order) = (@costs.invoiced_by(day), @costs.on_order(day))
  Statement { whole, invoiced, on_order, accrued: whole.cost - (invoiced + on_order) }
}

// Returns the real cost of a rental that has `earned` this much, and the part of it that's
// committed ahead.
fn Rental.cost_and_ahead(self, scenes: [Scene], earned: Money, day: Date) -> (Money, Money) {
  proved require earned == @earned(scenes, day)
  claim result.0 == @real_cost(scenes, day)
  claim result.1 == result.0 - earned - @overspent(scenes, day)

  // A low price isn't counted as a saving before the work that it pays for is filmed.
  (so_far, in_all) = @charges_by(scenes, day)
  overspend = max(in_all - @budget(), min(so_far - earned, 0))
  cost = max(so_far, earned + overspend)
  (cost, cost - earned - overspend)
}

// The part of `cost` that's committed `ahead` goes to the pages still to be filmed, and the rest to
// the filmed ones. If it all went by pages, a rental that's billed week by week would look cheap on
// the scenes filmed so far. An overrun of the budget does go by pages. So does a net refund, and a
// cost that has no earnings to go by.
//
// It's the running total that's divided, and not each invoice, so odd cents don't pile up on one
// scene, or move when an order is settled.
fn spread_cost(cost: Money, ahead: Money, work: [Figures], pages: [Int]) -> List<Figures> {
  require pages.size == work.size
  proved require 0 <= ahead <= work.sum(share => share.budget) - work.sum(share => share.earned)
  claim result.size == work.size
  claim result.sum(share => share.budget) == work.sum(share => share.budget)
  claim result.sum(share => share.cost) == cost
  claim result.sum(share => share.earned) == work.sum(share => share.earned)
  claim result.sum(share => share.ahead) == ahead
  claim result.sum(share => share.excess()) == cost - ahead - work.sum(share => share.earned)
  claim if cost - ahead >= work.sum(share => share.earned) {
    every share in result { share.excess() >= 0 }
  }

  claim if cost <= work.sum(share => share.budget)
      and cost - ahead <= work.sum(share => share.earned) {
    every share in result { share.excess() <= 0 }
  }

  // A scene that has earned nothing gets only what goes by pages.
  claim every share in result {
    if share.earned == 0 and cost >= ahead { share.excess() >= 0 }
  }

  claim if cost <= work.sum(share => share.budget) and work.sum(share => share.earned) > 0 {
    every share in result {
      if share.earned == 0 { share.excess() <= 0 }
    }
  }

  claim every at, share in work {
    result[at].budget == share.budget
      and result[at].planned == share.planned
      and result[at].earned == share.earned
  }

  claim every at, share in result {
    is_fair_cost(
      share,
      cost,
      ahead,
      work.sum(each => each.earned),
      work.sum(each => each.budget),
      pages[at],
      pages.sum(),
    )
  }

  earned = work.map(share => share.earned.units)
  unearned = work.map(share => (share.budget - share.earned).units)
  prove earned.sum() == work.sum(share => share.earned).units
  prove earned.sum() + unearned.sum() == work.sum(share => share.budget).units
  overrun = max(cost - work.sum(share => share.budget), 0)
  used = if earned.sum() == 0 or cost < ahead { Money(0) } else { cost - ahead - overrun }

  used_shares = divide(used, earned)
  ahead_shares = divide(ahead, unearned)
  left_shares = divide(cost - used - ahead, pages)

  var shares = List<Figures>()
  for at, share in work {
    invariant shares.size == at
    invariant shares.sum(each => each.budget) == work[..at].sum(each => each.budget)
    invariant shares.sum(each => each.cost)
      == used_shares[..at].sum() + ahead_shares[..at].sum() + left_shares[..at].sum()
    invariant shares.sum(each => each.ahead) == ahead_shares[..at].sum()
    invariant shares.sum(each => each.earned) == work[..at].sum(each => each.earned)
    invariant shares.sum(each => each.excess())
      == used_shares[..at].sum() + left_shares[..at].sum() - work[..at].sum(each => each.earned)
    invariant every done in 0..at {
      shares[done].budget == work[done].budget
        and shares[done].planned == work[done].planned
        and shares[done].earned == work[done].earned
        and shares[done].ahead == ahead_shares[done]
        and shares[done].cost == used_shares[done] + ahead_shares[done] + left_shares[done]
    }

    share_cost = used_shares[at] + ahead_shares[at] + left_shares[at]
    shares.push(share.with_cost(share_cost, ahead_shares[at]))
  }

  shares
}

// Divides by the largest remainders, with ties going to the earlier share.
fn divide(amount: Money, weights: [Int]) -> List<Money> {
  require weights.all(weight => weight >= 0)
  claim result.size == weights.size and result.sum() == amount
  claim if 0 <= amount.units <= weights.sum() {
    every at in 0..weights.size { 0 <= result[at].units <= weights[at] }
  }

  claim every at, weight in weights { is_fair(result[at], amount, weight, weights.sum()) }
  claim if amount.units == weights.sum() {
    every at, weight in weights { result[at].units == weight }
  }

  claim if amount.split_by_weights(weights) is some(shares) {
    result == shares
  } else {
    amount == 0
  }

  if amount == 0 { return List.filled(weights.size, Money(0)) }
  amount.split_by_weights(weights) else panic("an amount has somewhere to go")
}
