// What holds of every rental, and what that comes to for one without days.
part of rental

// It has overspent only what it has cost beyond its whole budget.
pub proof fn nothing_accrues_without_days(rental: Rental, scenes: [Scene], day: Date) {
  require rental.days is none

  spec (booked, earned) = (rental.costs.booked(day), rental.earned(scenes, day))
  claim rental.real_cost(scenes, day) == booked
  claim rental.overspent(scenes, day) == min(booked - earned, 0) + max(booked - rental.budget(), 0)

  rental.earns_within_its_budget(scenes, day)
}

// A rental that has earned no more, on no fewer days, has saved no more.
pub proof fn Rental.less_work_saves_no_more(self, before: [Scene], after: [Scene], day: Date) {
  require @earned(after, day) <= @earned(before, day)
  require @days is none or @dates_used(after, day).size() >= @dates_used(before, day).size()
  require if @is_finished(after, day) { @is_finished(before, day) }
  claim min(@overspent(after, day), 0) >= min(@overspent(before, day), 0)

  if @day_rate() is some(rate) {
    spec (was_used, is_used) = (@dates_used(before, day).size(), @dates_used(after, day).size())
    rate.more_days_cost_no_less(was_used, is_used, @costs, day)

    spec (was_needed, is_needed) = (@days_needed(rate, before, day), @days_needed(rate, after, day))
    rate.more_days_cost_no_less(was_needed, is_needed, @costs, day)
  }
}

proof fn Rental.earns_within_its_budget(self, scenes: [Scene], day: Date) {
  claim @earned(scenes, day) <= @budget()

  if @budget().split_by_weights(@lengths(scenes)) is some(budgets) {
    prove every index, at in @payers { budgets[index] == @budget_for(scenes, at) }

    // No scene earns more than its share. Saying so keeps the proof quick.
    prove every index, at in @payers {
      if scenes.get(at) is some(scene) {
        scene.worth(scene.done_by(day), @budget_for(scenes, at)) <= budgets[index]
      }
    }
  }
}

// What dividing a rental's cost relies on.
proof fn Rental.stays_in_bounds(self, scenes: [Scene], day: Date) {
  spec (cost, earned, over) =
    (@real_cost(scenes, day), @earned(scenes, day), @overspent(scenes, day))

  require 0 <= earned <= @budget()

  claim 0 <= cost - earned - over <= @budget() - earned
  claim if over <= 0 { cost <= @budget() }
  claim if cost >= 0 { earned + over >= 0 }
  claim if earned == 0 and over > 0 { @has_overrun(scenes, day) }

  if @day_rate() is some(rate) {
    spec (used, needed) = (@dates_used(scenes, day).size(), @days_needed(rate, scenes, day))
    rate.more_days_cost_no_less(used, needed, @costs, day)
  }
}
