// What a number of days costs, on a rental that's paid by the day.
import time { Date }
import ./ledger { Ledger }
import ./money { Allowance, Money }

// The budget pays for this many days.
pub data DayRate { budget: Allowance, days: PaidDays }

pub type PaidDays = Int where it >= 1

// The rules, as the claims state them. They call none of the code below.
pub spec fn DayRate.worth(self, count: Int) -> Money { Money.units(@budget.units * count / @days) }

pub spec fn DayRate.worth_billed(self, costs: Ledger, day: Date) -> Money {
  @worth(max(costs.net_days(day), 0))
}

pub spec fn DayRate.cost_of(self, count: Int, costs: Ledger, day: Date) -> Money {
  booked = costs.booked(day)
  cover = max(booked - costs.invoiced_with_days(day), 0)
  booked + max(@worth(count) - @worth_billed(costs, day) - cover, 0)
}

// Returns what's booked, plus the worth of those of `count` days that no invoice has billed, and no
// advance or order covers.
pub fn DayRate.cost_of_days(self, count: Int, costs: Ledger, day: Date) -> Money {
  claim result == @cost_of(count, costs, day)

  (booked, billed) = (costs.booked_by(day), costs.days_billed(day))
  if count <= billed { return booked }  // Their worth isn't needed, and may be too much to count.
  cover = max(booked - costs.charged_for_days(day), 0)
  booked + max(@value_of(count) - @value_of(billed) - cover, 0)
}

fn DayRate.value_of(self, count: Int) -> Money {
  proved require count >= 0
  claim result == @worth(count)

  @budget.mul_div(count, @days, :floor)
    else panic("the worth of the days used was counted as the rental was read")
}

pub proof fn DayRate.more_days_cost_no_less(self, fewer: Int, more: Int, costs: Ledger, day: Date) {
  require 0 <= fewer <= more
  claim @worth(fewer) <= @worth(more)
  claim @cost_of(fewer, costs, day) <= @cost_of(more, costs, day)
}
