// The range of final costs.
import ./figures { Figures }
import ./money { Money }
import ./pace { Pace }

// Each case keeps all of today's real cost, and differs in what it expects of the budget that's
// neither earned nor committed.
pub data Forecast {
  on_budget: Money,   // The rest costs what was budgeted.
  at_rate: Money,     // The rest runs over or under as the filmed work has.
  with_delay: Money,  // That, and each day to be made up costs an average day's budget.
  rate: Rate?,
}

// What the scenes that have begun have cost, against what they've earned.
pub data Rate { cost: Money, earned: Money } where cost > 0 and earned > 0

// A final cost would be more than a Money holds.
pub data TooLarge {}

pub fn Forecast.low(self) -> Money {
  claim every cost in [@on_budget, @at_rate, @with_delay] { result <= cost }

  min(@on_budget, min(@at_rate, @with_delay))
}

pub fn Forecast.high(self) -> Money { max(@on_budget, max(@at_rate, @with_delay)) }

// There's no rate until something has been both filmed and charged for. Overruns on scenes that
// haven't begun are left out, since they say nothing about what filming costs.
pub fn rate_of(scenes: [Figures]) -> Rate? {
  begun = figures.total(scenes.filter(scene => scene.earned > 0))
  cost = begun.cost - begun.ahead
  if cost > 0 and begun.earned > 0 { Rate { cost, earned: begun.earned } } else { none }
}

pub fn of(now: Figures, rate: Rate?, pace: Pace) -> Forecast {
  require pace.scheduled > 0

  // Money that's invoiced or on order is never forecast away.
  claim if succeeds { now.cost <= result.low() }

  // Postponed work stays in the forecast, so only a true saving brings this case under budget.
  claim if succeeds { result.on_budget == now.budget + now.excess() }

  // Only days to make up are charged as delay, and being ahead is never counted as a saving.
  claim if succeeds { result.at_rate <= result.with_delay }
  claim if succeeds and pace.days_to_make_up() == 0 { result.with_delay == result.at_rate }

  // It's refused only for a rate or a delay that takes it beyond what can be counted.
  claim if rate is none and pace.days_to_make_up() == 0 {
    succeeds == ((now.budget + now.excess()).units <= Int.max_value())
  }

  to_go = now.budget - now.earned - now.ahead
  to_go_at_rate = match rate {
    some(known) => to_go.mul_div(known.cost.units, known.earned.units, :half_up)
      else fail TooLarge {}
    none => to_go
  }

  delay = now.budget.mul_div(pace.days_to_make_up().units, pace.scheduled * 10, :half_up)
    else fail TooLarge {}
  at_rate = now.cost.checked_add(to_go_at_rate) else fail TooLarge {}
  with_delay = at_rate.checked_add(delay) else fail TooLarge {}
  Forecast { on_budget: now.cost + to_go, at_rate, with_delay, rate }
}
