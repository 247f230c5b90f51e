// All that the chart says about a production on one day.
import time { Date }
import ./calendar { Calendar }
import ./curves { Curves }
import ./figures { Figures }
import ./forecast { Forecast }
import ./money { Money }
import ./pace { Pace }
import ./production { Production }
import ./underbilled

pub data Report {
  title: Text,
  currency: Text,
  as_of: Date,
  now: Figures,
  on_order: Money,
  accrued: Money,
  curves: Curves,
  calendar: Calendar,
  pace: Pace,
  forecast: Forecast,
  scenes: List<SceneLine>,
  omitted: Omitted,
  reshoot_dates: List<Date>,
  underbilled_scenes: Size,
  underbilled_rentals: Size,
}

pub data SceneLine {
  name: Text,
  title: Text,
  pages_to_film: Int,
  pages_filmed: Int,
  figures: Figures,
}

// How many scenes are omitted, and the budgets that left the plan with them.
pub data Omitted { scenes: Size, own_budgets: Money, rental_budgets: Money }

pub fn of(production: Production, as_of: Date, title: Str = "", currency: Str = "$") -> Report {
  claim if succeeds { production.comes_to(result.now, as_of) }
  claim if succeeds {
    result.scenes.map(line => line.figures) == production.by_scene(as_of)
  }

  claim if succeeds {
    result.on_order == production.booked(as_of) - production.invoiced(as_of)
  }

  claim if succeeds {
    result.accrued == production.real_cost(as_of) - production.booked(as_of)
  }

  claim if succeeds {
    every point in result.curves.history { production.comes_to(point.figures, point.date) }
  }

  claim if succeeds {
    every step in result.curves.plan { step.planned == production.planned(step.date) }
  }

  // No final cost is below what's already invoiced or on order, or what's accrued on top of that.
  claim if succeeds {
    production.booked(as_of) <= production.real_cost(as_of) <= result.forecast.low()
  }

  // If none is counted as underbilled, no filmed scene has saved more than half of what it has
  // earned of its own budget, and nor has a rental without days.
  claim if succeeds and result.underbilled_scenes == 0 {
    underbilled.scenes_save_at_most_half(production, as_of)
  }

  claim if succeeds and result.underbilled_rentals == 0 {
    underbilled.rentals_save_at_most_half(production, as_of)
  }

  history = curves.of(production, as_of)
  days = calendar.of(production, as_of)
  progress = pace.of(production, history, days)
  now = history.latest().figures
  by_scene = production.by_scene(as_of)

  var scenes = List<SceneLine>(), reshoots = Set<Date>()
  for at, scene in production.scenes {
    scenes.push(SceneLine {
      name: scene.name,
      title: scene.title,
      pages_to_film: scene.pages_to_film(),
      pages_filmed: scene.pages_filmed(as_of),
      figures: by_scene[at],
    })

    for each in scene.filming {
      if each.is_reshoot and each.date <= as_of { reshoots.add(each.date) }
    }
  }

  Report {
    title,
    currency,
    as_of,
    now,
    on_order: production.on_order(as_of),
    accrued: production.accrued(as_of),
    curves: history,
    calendar: days,
    pace: progress,
    forecast: forecast.of(now, forecast.rate_of(by_scene), progress),
    scenes,
    omitted: Omitted {
      scenes: production.scenes.count(scene => scene.is_omitted),
      own_budgets: production.scenes.sum(scene => scene.listed_budget - scene.budget()),
      rental_budgets: production.rentals.sum(rental => rental.listed_budget - rental.budget()),
    },
    reshoot_dates: reshoots.keys().sorted(),
    underbilled_scenes: underbilled.count_scenes(production, as_of),
    underbilled_rentals: underbilled.count_rentals(production, as_of),
  }
}

pub fn Report.show(self, amount: Money) -> Text { money.show(amount, @currency) }
