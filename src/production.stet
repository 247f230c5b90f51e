// A whole production: its scenes, and the rentals that they share.
import time { Date }
import ./figures { Figures }
import ./money { Money }
import ./rental { Rental }
import ./scene { Scene }

part proofs/production

pub data Production { scenes: List<Scene>, rentals: List<Rental> = [] }

// The rules, as the claims state them. They call none of the code below.
pub spec fn Production.real_cost(self, day: Date) -> Money {
  @scenes.sum(scene => scene.costs.booked(day))
    + @rentals.sum(rental => rental.real_cost(@scenes, day))
}

// Returns what's invoiced or on order, which leaves out what rentals with days have accrued.
pub spec fn Production.booked(self, day: Date) -> Money {
  @scenes.sum(scene => scene.costs.booked(day)) + @rentals.sum(rental => rental.costs.booked(day))
}

pub spec fn Production.invoiced(self, day: Date) -> Money {
  @scenes.sum(scene => scene.costs.invoiced(day))
    + @rentals.sum(rental => rental.costs.invoiced(day))
}

pub spec fn Production.overspent(self, day: Date) -> Money {
  @scenes.sum(scene => scene.overspent(day))
    + @rentals.sum(rental => rental.overspent(@scenes, day))
}

// Returns whether anything was filmed, ordered or invoiced on `day`.
pub spec fn Production.has_entry_on(self, day: Date) -> Bool {
  @scenes.any(scene => scene.costs.has_entry_on(day) or scene.filming.any(each => each.date == day))
    or @rentals.any(rental => rental.costs.has_entry_on(day))
}

// Returns whether a scene, or a rental that serves it, was refunded more than it has cost.
pub spec fn Production.has_net_refund(self, at: Int, day: Date) -> Bool {
  scene = @scenes.get(at) else return false
  scene.costs.booked(day) < 0
    or any rental in @rentals { rental.payers.has(at) and rental.real_cost(@scenes, day) < 0 }
}

// Returns whether a scene has cost more than its whole budget, or a rental that serves it has
// overrun.
pub spec fn Production.has_overrun(self, at: Int, day: Date) -> Bool {
  scene = @scenes.get(at) else return false
  scene.costs.booked(day) > scene.budget()
    or any rental in @rentals { rental.payers.has(at) and rental.has_overrun(@scenes, day) }
}

// Returns what `eighths` of a scene are worth, at its own budget and its shares of `rentals`.
pub spec fn Production.worth(self, at: Int, eighths: Int, rentals: [Rental]) -> Money {
  scene = @scenes.get(at) else return 0
  scene.worth(eighths, scene.budget())
    + rentals.sum(rental => scene.worth(eighths, rental.budget_for(@scenes, at)))
}

pub spec fn Production.planned(self, day: Date) -> Money {
  range_list(0, @scenes.size).sum(at => @worth(at, @scenes[at].due_by(day), @rentals))
}

pub spec fn Production.earned(self, day: Date) -> Money {
  range_list(0, @scenes.size).sum(at => @worth(at, @scenes[at].done_by(day), @rentals))
}

// Returns whether these are the whole film's figures on `day`.
pub spec fn Production.comes_to(self, totals: Figures, day: Date) -> Bool {
  totals.budget == @scenes.sum(scene => scene.budget()) + @rentals.sum(rental => rental.budget())
    and totals.planned == @planned(day)
    and totals.earned == @earned(day)
    and totals.cost == @real_cost(day)
    and totals.excess() == @overspent(day)
}

// Returns each scene's figures on `day`, with its shares of the rentals.
pub fn Production.by_scene(self, day: Date) -> List<Figures> {
  claim result.size == @scenes.size

  // What's planned comes from the pages due, and what's earned from the pages filmed.
  claim every at, scene in @scenes { result[at].budget == @worth(at, scene.pages, @rentals) }
  claim every at, scene in @scenes {
    result[at].planned == @worth(at, scene.due_by(day), @rentals)
  }

  claim every at, scene in @scenes {
    result[at].earned == @worth(at, scene.done_by(day), @rentals)
  }

  // The scenes carry every budget and every cost exactly once.
  claim result.sum(each => each.budget)
    == @scenes.sum(scene => scene.budget()) + @rentals.sum(rental => rental.budget())
  claim result.sum(each => each.cost) == @real_cost(day)

  // A scene pays its own costs, and its shares of only those rentals that serve it.
  claim every at, scene in @scenes {
    result[at].cost
      == scene.costs.booked(day) + @rentals.sum(rental => {
        if rental.payers.find(at) is some(index) {
          rental.shares(@scenes, day)[index].cost
        } else {
          0
        }
      })
  }

  claim result.sum(each => each.excess()) == @overspent(day)

  // A postponed scene never shows a saving, and isn't over budget just for being late.
  claim every at, scene in @scenes {
    if scene.done_by(day) == 0 and result[at].excess() < 0 { @has_net_refund(at, day) }
  }

  claim every at, scene in @scenes {
    if scene.done_by(day) == 0 and result[at].excess() > 0 { @has_overrun(at, day) }
  }

  // An omitted scene is never behind or ahead, whatever rentals serve it.
  claim every at, scene in @scenes {
    if scene.is_omitted { result[at].planned == 0 and result[at].earned == 0 }
  }

  // Nor does it save anything that wasn't refunded.
  claim every at, scene in @scenes {
    if scene.is_omitted and result[at].excess() < 0 { @has_net_refund(at, day) }
  }

  var totals = List<Figures>()
  for scene in @scenes { totals.push(scene.own_figures(day)) }
  for done, rental in @rentals {
    invariant totals.size == @scenes.size
    invariant every at, scene in @scenes {
      totals[at].budget == @worth(at, scene.pages, @rentals[..done])
    }

    // What's planned goes by the pages due, as what's earned goes by the pages filmed.
    invariant every at, scene in @scenes {
      totals[at].planned == @worth(at, scene.due_by(day), @rentals[..done])
    }

    invariant every at, scene in @scenes {
      totals[at].earned == @worth(at, scene.done_by(day), @rentals[..done])
    }

    invariant totals.sum(each => each.budget)
      == @scenes.sum(scene => scene.budget()) + @rentals[..done].sum(each => each.budget())
    invariant every at, scene in @scenes {
      totals[at].cost
        == scene.costs.booked(day) + @rentals[..done].sum(each => {
          if each.payers.find(at) is some(index) {
            each.shares(@scenes, day)[index].cost
          } else {
            0
          }
        })
    }

    spec before = totals
    add_shares(edit totals, rental.payers, rental.shares(@scenes, day))

    // Each scene gains what its pages are worth of its share. Saying so keeps the proof quick.
    prove every at, scene in @scenes {
      share = rental.budget_for(@scenes, at)
      totals[at].budget == before[at].budget + scene.worth(scene.pages, share)
        and totals[at].planned == before[at].planned + scene.worth(scene.due_by(day), share)
        and totals[at].earned == before[at].earned + scene.worth(scene.done_by(day), share)
    }
  }

  totals
}

fn add_shares(edit totals: List<Figures>, payers: [Size], shares: [Figures]) {
  require shares.size == payers.size
  proved require every at in 1..payers.size { payers[at - 1] < payers[at] }
  claim totals.size == old totals.size
  claim totals.sum(each => each.budget)
    == (old totals).sum(each => each.budget) + shares.sum(each => each.budget)
  claim totals.sum(each => each.cost)
    == (old totals).sum(each => each.cost) + shares.sum(each => each.cost)
  claim totals.sum(each => each.excess())
    == (old totals).sum(each => each.excess()) + shares.sum(each => each.excess())

  // A scene that a rental doesn't serve pays nothing for it.
  claim every at in 0..totals.size { payers.has(at) or totals[at] == (old totals)[at] }
  claim every index, at in payers {
    at < totals.size and totals[at].is_sum_of((old totals)[at], shares[index])
  }

  for index, at in payers {
    invariant every done in 0..index {
      payers[done] < totals.size
        and totals[payers[done]].is_sum_of((old totals)[payers[done]], shares[done])
    }

    invariant every other in 0..totals.size {
      payers[..index].has(other) or totals[other] == (old totals)[other]
    }

    prove every done in 0..index { payers[done] < at }
    totals[at] = totals[at].plus(shares[index])
  }
}

// Returns the part of all that's booked that hasn't been invoiced by `day`.
pub fn Production.on_order(self, day: Date) -> Money {
  claim result == @booked(day) - @invoiced(day)

  @scenes.sum(scene => scene.costs.on_order(day))
    + @rentals.sum(rental => rental.costs.on_order(day))
}

// Returns the part of the whole real cost that's neither invoiced nor on order by `day`.
pub fn Production.accrued(self, day: Date) -> Money {
  claim result == @real_cost(day) - @booked(day)

  @rentals.sum(rental => rental.statement(@scenes, day).accrued)
}

// Returns the days that the schedule gives to scenes that aren't omitted, in order.
pub fn Production.scheduled_dates(self) -> List<Date> {
  Set.of(@scenes.flat_map(scene => scene.schedule().map(slot => slot.date))).keys().sorted()
}

// Returns the date of everything that was filmed, ordered or invoiced, in no order.
pub fn Production.entry_dates(self) -> List<Date> {
  claim every day: Date { result.has(day) == @has_entry_on(day) }

  @scenes.flat_map(scene => scene.filming.map(each => each.date))
    + @scenes.flat_map(scene => scene.costs.entry_dates())
    + @rentals.flat_map(rental => rental.costs.entry_dates())
}

// Returns the dates on which orders close, which may have been entered ahead of time.
pub fn Production.closing_dates(self) -> List<Date> {
  @scenes.flat_map(scene => scene.costs.closing_dates())
    + @rentals.flat_map(rental => rental.costs.closing_dates())
}

pub fn Production.is_all_filmed(self, day: Date) -> Bool {
  // The wrap waits for every scene that remains, and for no other.
  claim result == every scene in @scenes { scene.is_omitted or scene.done_by(day) == scene.pages }

  @scenes.all(scene => scene.pages_filmed(day) == scene.pages_to_film())
}
