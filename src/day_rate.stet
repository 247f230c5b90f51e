// Rentals that are paid by the day.
part of rental

// The rules, as the claims state them. They call none of the code below.
spec fn was_filmed_on(scenes: [Scene], at: Int, date: Date) -> Bool {
  scenes.get(at) is some(scene) and any each in scene.filming { each.date == date }
}

spec fn dates_filmed(payers: [Size], scenes: [Scene], day: Date) -> SpecSet<Date> {
  opaque

  claim every date: Date {
    result.has(date) == (date <= day and any at in payers { was_filmed_on(scenes, at, date) })
  }

  last = payers.last() else return SpecSet<Date>()
  filming = if last < scenes.size { scenes[last].filming[..] } else { [] }
  dates = SpecSet.of(filming.map(each => each.date)).filter(date => date <= day)
  dates_filmed(payers[..payers.size - 1], scenes, day).union(dates)
}

pub spec fn Rental.dates_used(self, scenes: [Scene], day: Date) -> SpecSet<Date> {
  dates_filmed(@payers, scenes, day)
}

spec fn Rental.is_finished(self, scenes: [Scene], day: Date) -> Bool {
  every at in @payers {
    at < scenes.size and scenes[at].done_by(day) == scenes[at].pages
  }
}

spec fn Rental.days_needed(self, scenes: [Scene], day: Date) -> Int {
  used = @dates_used(scenes, day).size()
  if @is_finished(scenes, day) { used } else { max(used, @days else 0) }
}

spec fn Rental.worth(self, count: Int) -> Money {
  if @days is some(days) { Money.units(@budget().units * count / days) } else { 0 }
}

spec fn Rental.worth_billed(self, day: Date) -> Money { @worth(max(@costs.net_days(day), 0)) }

spec fn Rental.cost_of(self, count: Int, day: Date) -> Money {
  booked = @costs.booked(day)
  cover = max(booked - @costs.invoiced_with_days(day), 0)
  booked + max(@worth(count) - @worth_billed(day) - cover, 0)
}

// Returns on how many dates a scene that it serves was filmed, reshoots included.
pub fn Rental.days_used(self, scenes: [Scene], day: Date) -> Size {
  claim result == @dates_used(scenes, day).size()

  var dates = Set<Date>()
  for index, at in @payers {
    invariant every date: Date {
      dates.has(date) == dates_filmed(@payers[..index], scenes, day).has(date)
    }

    spec before = dates
    for row, each in scenes[at].filming {
      invariant every date: Date {
        dates.has(date)
          == (before.has(date)
            or (date <= day and any done in scenes[at].filming[..row] { done.date == date }))
      }

      if each.date <= day { dates.add(each.date) }
    }
  }

  dates.size
}

// Returns the part of the real cost that's neither invoiced nor on order.
pub fn Rental.accrued(self, scenes: [Scene], day: Date) -> Money {
  claim result == @real_cost(scenes, day) - @costs.booked(day)

  figures.total(@shares(scenes, day)).cost - @costs.booked_by(day)
}

// Returns the real cost of a rental that has `earned` this much, and the part of it that's
// committed ahead.
fn Rental.cost_by_day(self, scenes: [Scene], earned: Money, day: Date) -> (Money, Money) {
  proved require @days is not none and earned == @earned(scenes, day)
  claim result.0 == @real_cost(scenes, day)
  claim result.1 == result.0 - earned - @overspent(scenes, day)

  used = @days_used(scenes, day)
  is_finished = @payers.all(at => scenes[at].pages_filmed(day) == scenes[at].pages)
  needed = if is_finished { used } else { max(used, @days else never) }

  // A low rate isn't counted as a saving before the work that it pays for is filmed.
  so_far = @cost_of_days(used, day)
  overspend = max(@cost_of_days(needed, day) - @budget(), min(so_far - earned, 0))
  cost = max(so_far, earned + overspend)
  (cost, cost - earned - overspend)
}

// Returns what's booked, plus the worth of those of `count` days that no invoice has billed, and no
// advance or order covers.
fn Rental.cost_of_days(self, count: Int, day: Date) -> Money {
  proved require @days is not none
  claim result == @cost_of(count, day)

  (booked, billed) = (@costs.booked_by(day), @costs.days_billed(day))
  if count <= billed { return booked }  // Their worth isn't needed, and may be too much to count.
  cover = max(booked - @costs.charged_for_days(day), 0)
  booked + max(@value_of(count) - @value_of(billed) - cover, 0)
}

fn Rental.value_of(self, count: Int) -> Money {
  proved require @days is not none and count >= 0
  claim result == @worth(count)

  @budget().mul_div(count, @days else never, :floor)
    else panic("the worth of the days used was counted as the rental was read")
}
