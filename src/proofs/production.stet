// Rules that compare two productions.
part of production

// Returns whether the two differ at most in their costs, their reshoots and the order of their
// logs.
spec fn Production.has_work_of(self, other: Production) -> Bool {
  @scenes.size == other.scenes.size
    and @rentals.size == other.rentals.size
    and every at, scene in @scenes {
      twin = other.scenes[at]
      scene.pages == twin.pages
        and scene.budget() == twin.budget()
        and scene.schedule() == twin.schedule()
        and is_permutation(scene.without_reshoots(), twin.without_reshoots())
    }
    and every at, rental in @rentals {
      rental.budget() == other.rentals[at].budget() and rental.payers == other.rentals[at].payers
    }
}

// However many reshoots, orders and invoices there are, no scene is any further ahead or behind.
pub proof fn reshoots_and_spending_move_only_the_cost(
  before: Production,
  after: Production,
  at: Size,
  day: Date,
) {
  require after.has_work_of(before), at < before.scenes.size
  claim if before.by_scene(day) returns was and after.by_scene(day) returns now {
    now[at].planned == was[at].planned and now[at].earned == was[at].earned
  }

  scene = before.scenes[at]
  permutation_sum(
    after.scenes[at].without_reshoots(),
    scene.without_reshoots(),
    each => if each.date <= day { each.pages } else { 0 },
  )

  // So the same pages are due and done in both, and they're worth the same.
  same_work_same_worth(before, after, at, scene.due_by(day))

  // This is the step for what's earned, as the one above is for what's planned.
  same_work_same_worth(before, after, at, scene.done_by(day))
}

proof fn same_work_same_worth(before: Production, after: Production, at: Int, eighths: Int) {
  require after.has_work_of(before), 0 <= at < before.scenes.size
  claim after.worth(at, eighths, after.rentals) == before.worth(at, eighths, before.rentals)

  prove every index, rental in before.rentals {
    after.rentals[index].budget_for(after.scenes, at) == rental.budget_for(before.scenes, at)
  } by {
    prove after.rentals[index].lengths(after.scenes) == rental.lengths(before.scenes)
  }
}

// Returns whether this is `other` with no more filmed of any scene, on whatever schedule.
spec fn Production.has_postponed(self, other: Production, day: Date) -> Bool {
  @scenes.size == other.scenes.size and @rentals == other.rentals and every at, scene in @scenes {
    twin = other.scenes[at]
    scene.pages == twin.pages
      and scene.budget() == twin.budget()
      and scene.costs == twin.costs
      and scene.done_by(day) <= twin.done_by(day)
  }
}

// Returns what's saved on those scenes and rentals that have a saving.
spec fn Production.savings(self, day: Date) -> Money {
  @scenes.sum(scene => max(-scene.overspent(day), 0))
    + @rentals.sum(rental => max(-rental.overspent(@scenes, day), 0))
}

// Whichever pages are put off, the film shows no more saving than the work had really made. But a
// day used is a cost to a rental with days, so this is only if none of those is used on fewer.
pub proof fn postponing_makes_no_saving(before: Production, after: Production, day: Date) {
  require after.has_postponed(before, day)
  require every rental in before.rentals {
    rental.days is none
      or rental.dates_used(after.scenes, day).size() >= rental.dates_used(before.scenes, day).size()
  }

  claim after.savings(day) <= before.savings(day)
  claim if after.by_scene(day) returns now {
    -now.sum(each => each.excess()) <= before.savings(day)
  }

  prove every at, scene in before.scenes {
    max(-after.scenes[at].overspent(day), 0) <= max(-scene.overspent(day), 0)
  } by {
    fewer_pages_are_worth_no_more(scene, after.scenes[at], scene.budget(), day)
  }

  prove every rental in before.rentals {
    max(-rental.overspent(after.scenes, day), 0) <= max(-rental.overspent(before.scenes, day), 0)
  } by {
    postponing_earns_no_more(before, after, rental, day)
    rental.less_work_saves_no_more(before.scenes, after.scenes, day)
  }

  prove after.scenes.sum(scene => max(-scene.overspent(day), 0))
    <= before.scenes.sum(scene => max(-scene.overspent(day), 0))
  prove -after.overspent(day) <= after.savings(day)
}

proof fn postponing_earns_no_more(
  before: Production,
  after: Production,
  rental: Rental,
  day: Date,
) {
  require after.has_postponed(before, day)
  claim rental.earned(after.scenes, day) <= rental.earned(before.scenes, day)

  prove rental.lengths(after.scenes) == rental.lengths(before.scenes)
  prove every at, scene in before.scenes {
    after.scenes[at].worth(after.scenes[at].done_by(day), rental.budget_for(after.scenes, at))
      <= scene.worth(scene.done_by(day), rental.budget_for(before.scenes, at))
  }
}

proof fn fewer_pages_are_worth_no_more(before: Scene, after: Scene, budget: Money, day: Date) {
  require after.pages == before.pages, after.done_by(day) <= before.done_by(day), budget >= 0
  claim after.worth(after.done_by(day), budget) <= before.worth(before.done_by(day), budget)
}
