// Rules that compare two productions.
part of production

// Returns whether the two differ at most in their costs, their reshoots and the order of their
// logs.
spec fn Production.has_work_of(self, other: Production) -> Bool {
  @scenes.size == other.scenes.size
    and @rentals.size == other.rentals.size
    and every at, scene in @scenes {
      twin = other.scenes[at]
      scene.pages == twin.pages
        and scene.budget == twin.budget
        and scene.schedule == twin.schedule
        and is_permutation(scene.without_reshoots(), twin.without_reshoots())
    }
    and every at, rental in @rentals {
      rental.budget == other.rentals[at].budget and rental.serves == other.rentals[at].serves
    }
}

// However many reshoots, orders and invoices there are, no scene is any further ahead or behind.
pub proof fn reshoots_and_spending_move_only_the_cost(
  before: Production,
  after: Production,
  at: Size,
  day: Date,
) {
  require after.has_work_of(before), at < before.scenes.size
  claim if before.by_scene(day) returns was and after.by_scene(day) returns now {
    now[at].planned == was[at].planned and now[at].earned == was[at].earned
  }

  scene = before.scenes[at]
  permutation_sum(
    after.scenes[at].without_reshoots(),
    scene.without_reshoots(),
    each => if each.date <= day { each.pages } else { 0 },
  )
  prove after.scenes[at].done_by(day) == scene.done_by(day)
  prove after.scenes[at].due_by(day) == scene.due_by(day)
  same_work_same_worth(before, after, at, scene.due_by(day))
  same_work_same_worth(before, after, at, scene.done_by(day))
}

proof fn same_work_same_worth(before: Production, after: Production, at: Int, eighths: Int) {
  require after.has_work_of(before), 0 <= at < before.scenes.size
  claim after.worth(at, eighths, after.rentals) == before.worth(at, eighths, before.rentals)

  prove every index, rental in before.rentals {
    after.rentals[index].budget_for(after.scenes, at) == rental.budget_for(before.scenes, at)
  } by {
    prove after.rentals[index].lengths(after.scenes) == rental.lengths(before.scenes)
  }
}
