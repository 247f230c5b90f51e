// A cost that several scenes share, and how it's divided among them.
import time { Date }
import ./figures { Figures }
import ./ledger { Ledger }
import ./money { Allowance, Money }
import ./scene { Scene }

// `serves` has the positions of its scenes in the production's list.
pub data Rental { name: Text, budget: Allowance, serves: List<Size>, costs: Ledger = Ledger {} }
  where not serves.is_empty()

// Returns the rental's figures for each scene that it serves, in the order of `serves`.
pub fn Rental.shares(self, scenes: [Scene], day: Date) -> List<Figures> {
  claim result.size == @serves.size

  // No cent of the budget or of the cost is lost or made up.
  claim result.sum(share => share.budget) == @budget
  claim result.sum(share => share.cost) == @costs.cost(day)

  pages = @serves.map(at => Int(scenes[at].pages))
  budgets = divide(@budget, pages)
  var work = List<Figures>()
  for index, at in @serves {
    invariant work.size == index and work.sum(share => share.budget) == budgets[..index].sum()

    work.push(scenes[at].work(Allowance(budgets[index]), day))
  }

  spread_cost(@costs.cost(day), work, pages)
}

// The cost goes first to the filmed pages, up to what they've earned, and then to the others, up to
// their budget. If it all went by pages, a rental that's billed week by week would look cheap on
// the scenes filmed so far. What's left is an overrun, or a net refund, and does go by pages.
//
// It's the running total that's divided, and not each invoice, so odd cents don't pile up on one
// scene, or move when an order is settled.
fn spread_cost(cost: Money, work: [Figures], pages: [Int]) -> List<Figures> {
  require pages.size == work.size
  claim result.size == work.size
  claim result.sum(share => share.budget) == work.sum(share => share.budget)
  claim result.sum(share => share.cost) == cost

  earned = work.map(share => share.earned.units)
  unearned = work.map(share => (share.budget - share.earned).units)
  used = cost.clamp(0, Money.units(earned.sum()))
  ahead = (cost - used).clamp(0, Money.units(unearned.sum()))

  used_shares = divide(used, earned)
  ahead_shares = divide(ahead, unearned)
  left_shares = divide(cost - used - ahead, pages)

  var shares = List<Figures>()
  for at, share in work {
    invariant shares.size == at
    invariant shares.sum(each => each.budget) == work[..at].sum(each => each.budget)
    invariant shares.sum(each => each.cost)
      == used_shares[..at].sum() + ahead_shares[..at].sum() + left_shares[..at].sum()

    share_cost = used_shares[at] + ahead_shares[at] + left_shares[at]
    shares.push(share.with_cost(share_cost, ahead_shares[at]))
  }

  shares
}

// Divides by the largest remainders, with ties going to the earlier share.
fn divide(amount: Money, weights: [Int]) -> List<Money> {
  require weights.all(weight => weight >= 0)
  claim result.size == weights.size and result.sum() == amount
  claim if 0 <= amount.units <= weights.sum() {
    every at in 0..weights.size { 0 <= result[at].units <= weights[at] }
  }

  if amount == 0 { return List.filled(weights.size, Money(0)) }
  amount.split_by_weights(weights) else panic("an amount has somewhere to go")
}
