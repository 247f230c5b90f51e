// Counts the scenes and rentals that have cost so little that bills are probably missing.
import time { Date }
import ./figures { Figures }
import ./production { Production }
import ./rental { Rental }
import ./scene { Scene }

// Returns whether no begun scene has saved more than half of what it has earned of its own budget.
pub spec fn scenes_save_at_most_half(production: Production, day: Date) -> Bool {
  every scene in production.scenes {
    done = scene.done_by(day)
    done == 0 or -2 * scene.overspent(day).units <= scene.worth(done, scene.budget()).units
  }
}

pub spec fn rentals_save_at_most_half(production: Production, day: Date) -> Bool {
  every rental in production.rentals {
    saved = -rental.overspent(production.scenes, day)
    rental.days is not none or 2 * saved.units <= rental.earned(production.scenes, day).units
  }
}

pub fn count_scenes(production: Production, day: Date) -> Size {
  claim if result == 0 { scenes_save_at_most_half(production, day) }

  var count = 0
  for scene in production.scenes {
    if scene.pages_filmed(day) > 0 and is_underbilled(scene.own_figures(day), is_in_use: true) {
      count += 1
    }
  }

  count
}

// Those with days are left out, since they accrue what hasn't been billed.
pub fn count_rentals(production: Production, day: Date) -> Size {
  claim if result == 0 { rentals_save_at_most_half(production, day) }

  var count = 0
  for rental in production.rentals {
    if rental.days is not none { continue }
    is_in_use = rental.payers.any(at => production.scenes[at].pages_filmed(day) > 0)
    if is_underbilled(figures.total(rental.shares(production.scenes, day)), is_in_use) {
      count += 1
    }
  }

  count
}

// Returns whether a budget has cost less than half of what it has earned, or nothing though it's in
// use. Doubling the cost could overflow.
fn is_underbilled(own: Figures, is_in_use: Bool) -> Bool {
  own.cost < own.earned - own.cost or (is_in_use and own.budget > 0 and own.cost == 0)
}
