// The days that a rental has used and will need, and what they cost. This is the one place where a
// rental's cost depends on whether it has days. One that has none costs just what's booked.
part of rental

// The rules, as the claims state them. They call none of the code below.
spec fn was_filmed_on(scenes: [Scene], at: Int, date: Date) -> Bool {
  scenes.get(at) is some(scene) and any each in scene.filming { each.date == date }
}

spec fn dates_filmed(payers: [Size], scenes: [Scene], day: Date) -> SpecSet<Date> {
  opaque

  claim every date: Date {
    result.has(date) == (date <= day and any at in payers { was_filmed_on(scenes, at, date) })
  }

  last = payers.last() else return SpecSet<Date>()
  filming = if last < scenes.size { scenes[last].filming[..] } else { [] }
  dates = SpecSet.of(filming.map(each => each.date)).filter(date => date <= day)
  dates_filmed(payers[..payers.size - 1], scenes, day).union(dates)
}

pub spec fn Rental.dates_used(self, scenes: [Scene], day: Date) -> SpecSet<Date> {
  dates_filmed(@payers, scenes, day)
}

spec fn Rental.is_finished(self, scenes: [Scene], day: Date) -> Bool {
  every at in @payers {
    at < scenes.size and scenes[at].done_by(day) == scenes[at].pages
  }
}

spec fn Rental.day_rate(self) -> DayRate? { DayRate { budget: @budget(), days: try @days } }

spec fn Rental.days_needed(self, rate: DayRate, scenes: [Scene], day: Date) -> Int {
  used = @dates_used(scenes, day).size()
  if @is_finished(scenes, day) { used } else { max(used, rate.days) }
}

spec data Charges {
  so_far: Money,  // For the days used.
  in_all: Money,  // For the days needed.
  is_dear: Bool,  // Whether it's billed above its daily rate.
}

spec fn Rental.charges(self, scenes: [Scene], day: Date) -> Charges {
  booked = @costs.booked(day)
  rate = @day_rate() else return Charges { so_far: booked, in_all: booked, is_dear: false }
  Charges {
    so_far: rate.cost_of(@dates_used(scenes, day).size(), @costs, day),
    in_all: rate.cost_of(@days_needed(rate, scenes, day), @costs, day),
    is_dear: @costs.invoiced_with_days(day) > rate.worth_billed(@costs, day),
  }
}

// Returns on how many dates a scene that it serves was filmed, reshoots included.
pub fn Rental.days_used(self, scenes: [Scene], day: Date) -> Size {
  claim result == @dates_used(scenes, day).size()

  var dates = Set<Date>()
  for index, at in @payers {
    invariant every date: Date {
      dates.has(date) == dates_filmed(@payers[..index], scenes, day).has(date)
    }

    spec before = dates
    for row, each in scenes[at].filming {
      invariant every date: Date {
        dates.has(date)
          == (before.has(date)
            or (date <= day and any done in scenes[at].filming[..row] { done.date == date }))
      }

      if each.date <= day { dates.add(each.date) }
    }
  }

  dates.size
}

// Returns the cost of the days used, and that of the days needed.
fn Rental.charges_by(self, scenes: [Scene], day: Date) -> (Money, Money) {
  claim result.0 == @charges(scenes, day).so_far and result.1 == @charges(scenes, day).in_all

  days = @days else {
    booked = @costs.booked_by(day)
    return (booked, booked)
  }

  rate = DayRate { budget: @budget(), days }
  used = @days_used(scenes, day)
  is_finished = @payers.all(at => scenes[at].pages_filmed(day) == scenes[at].pages)
  needed = if is_finished { used } else { max(used, days) }
  (rate.cost_of_days(used, @costs, day), rate.cost_of_days(needed, @costs, day))
}
