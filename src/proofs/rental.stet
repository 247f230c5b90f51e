// What holds of every rental, with or without days.
part of rental

// A rental that has earned no more, on no fewer days, has saved no more.
pub proof fn Rental.less_work_saves_no_more(self, before: [Scene], after: [Scene], day: Date) {
  require @earned(after, day) <= @earned(before, day)
  require @days is none or @dates_used(after, day).size() >= @dates_used(before, day).size()
  require if @is_finished(after, day) { @is_finished(before, day) }
  claim min(@overspent(after, day), 0) >= min(@overspent(before, day), 0)

  @more_days_cost_no_less(@dates_used(before, day).size(), @dates_used(after, day).size(), day)
  @more_days_cost_no_less(@days_needed(before, day), @days_needed(after, day), day)
}

proof fn Rental.earns_within_its_budget(self, scenes: [Scene], day: Date) {
  claim @earned(scenes, day) <= @budget()

  if @budget().split_by_weights(@lengths(scenes)) is some(budgets) {
    prove every index, at in @payers { budgets[index] == @budget_for(scenes, at) }
  }
}

// What dividing a rental's cost relies on.
proof fn Rental.stays_in_bounds(self, scenes: [Scene], day: Date) {
  spec (cost, earned, over) =
    (@real_cost(scenes, day), @earned(scenes, day), @overspent(scenes, day))

  require 0 <= earned <= @budget()

  claim 0 <= cost - earned - over <= @budget() - earned
  claim if over <= 0 { cost <= @budget() }
  claim if cost >= 0 { earned + over >= 0 }
  claim if earned == 0 and over > 0 { @has_overrun(scenes, day) }

  @more_days_cost_no_less(@dates_used(scenes, day).size(), @days_needed(scenes, day), day)
}
