// A whole production: its scenes, and the rentals that they share.
import time { Date }
import ./figures { Figures }
import ./money { Money }
import ./rental { Rental }
import ./scene { Scene }

pub data Production { scenes: List<Scene>, rentals: List<Rental> = [] }

// Returns each scene's figures on `day`, with its shares of the rentals.
pub fn Production.by_scene(self, day: Date) -> List<Figures> {
  claim result.size == @scenes.size

  // The scenes carry every budget and every cost exactly once.
  claim result.sum(each => each.budget)
    == @scenes.sum(scene => scene.budget) + @rentals.sum(rental => rental.budget)
  claim result.sum(each => each.cost)
    == @scenes.sum(scene => scene.costs.cost(day)) + @rentals.sum(rental => rental.costs.cost(day))

  var totals = List<Figures>()
  for scene in @scenes { totals.push(scene.own_figures(day)) }
  for rental in @rentals {
    add_shares(edit totals, rental.serves, rental.shares(@scenes, day))
  }

  totals
}

fn add_shares(edit totals: List<Figures>, serves: [Size], shares: [Figures]) {
  require shares.size == serves.size
  claim totals.size == old totals.size
  claim totals.sum(each => each.budget)
    == (old totals).sum(each => each.budget) + shares.sum(each => each.budget)
  claim totals.sum(each => each.cost)
    == (old totals).sum(each => each.cost) + shares.sum(each => each.cost)

  // A scene that a rental doesn't serve pays nothing for it.
  claim every at in 0..totals.size { serves.has(at) or totals[at] == (old totals)[at] }

  for index, at in serves { totals[at] = totals[at].plus(shares[index]) }
}

// Returns the part of the whole real cost that hasn't been invoiced by `day`.
pub fn Production.on_order(self, day: Date) -> Money {
  @scenes.sum(scene => scene.costs.on_order(day))
    + @rentals.sum(rental => rental.costs.on_order(day))
}

// Returns the shooting days of the original schedule, in order.
pub fn Production.scheduled_dates(self) -> List<Date> {
  Set.of(@scenes.flat_map(scene => scene.schedule.map(slot => slot.date))).keys().sorted()
}

// Returns the days on which anything was filmed, ordered, invoiced or closed, in order.
pub fn Production.recorded_dates(self) -> List<Date> {
  var dates = Set<Date>()
  for rental in @rentals { rental.costs.add_dates(edit dates) }
  for scene in @scenes {
    scene.costs.add_dates(edit dates)
    for each in scene.filming { dates.add(each.date) }
  }

  dates.keys().sorted()
}

pub fn Production.is_all_filmed(self, day: Date) -> Bool {
  @scenes.all(scene => scene.pages_filmed(day) == scene.pages)
}
