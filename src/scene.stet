// A scene, and how much of its budget is planned or earned by a given day.
import time { Date }
import ./money { Allowance }
import ./pages { Eighths }

pub data Scene {
  name: Text,
  title: Text = "",
  pages: Eighths,
  budget: Allowance,  // Its own budget, without its shares of the rentals.
  schedule: List<Slot> = [],
  filming: List<Filming> = [],
}

// Pages that the original schedule gives to one day.
pub data Slot { date: Date, pages: Eighths }

// Pages that were completed on one day.
pub data Filming { date: Date, pages: Eighths, is_reshoot: Bool = false }

pub fn Scene.pages_due(self, day: Date) -> Int {
  claim result >= 0

  @schedule.sum(slot => if slot.date <= day { slot.pages } else { 0 })
}

// Pages that are logged beyond the scene's length don't count, and nor do reshoots.
pub fn Scene.pages_filmed(self, day: Date) -> Int {
  claim 0 <= result <= @pages

  logged =
    @filming.sum(each => if each.date <= day and not each.is_reshoot { each.pages } else { 0 })
  min(logged, @pages)
}

// Returns the part of `budget` that `done` eighths of this scene are worth. The plan and the
// finished work are both valued here, so filming to schedule leaves no gap, even of a cent.
pub fn Scene.value_of(self, done: Int, budget: Allowance) -> Allowance {
  require done >= 0

  // A scene never earns more than its budget, and earns all of it once it's finished.
  claim result <= budget
  claim if done >= @pages { result == budget }

  // Until then it earns in proportion to its pages, rounded down to the cent.
  claim if done < @pages {
    result.units * @pages <= budget.units * done < (result.units + 1) * @pages
  }

  budget.mul_div(min(done, @pages), @pages, :floor) else never
}

pub proof fn a_reshoot_films_nothing_new(before: Scene, after: Scene, reshoot: Filming, day: Date) {
  require reshoot.is_reshoot, after.pages == before.pages
  require after.filming == before.filming + [reshoot]
  claim after.pages_filmed(day) == before.pages_filmed(day)
}
