// The gap in days: how far through the original schedule the finished work has got.
import time { Date }
import ./calendar { Calendar }
import ./curves { Curves }
import ./money { Money }
import ./production { Production }

pub type Days = Decimal(1)

pub data Pace {
  scheduled: Size,  // Shooting days in the original schedule.
  elapsed: Size,    // Shooting days so far. They stop adding up at the wrap.
  done: Days,       // How many days the schedule gave to as much work as has been filmed.
  wrap: Date,       // When the last page was filmed, or will be if the rest takes its planned time.
  is_wrapped: Bool,
}

// It's negative when filming is early.
pub fn Pace.days_behind(self) -> Days { Days(@elapsed) - @done }

// Returns the days behind that still have to be made up. Any more than the work that's left have
// been lived through already, and paid for.
pub fn Pace.days_to_make_up(self) -> Days {
  claim result >= 0
  claim result.units == max(min(@elapsed, @scheduled) * 10 - @done.units, 0)

  max(min(@days_behind(), Days(@scheduled) - @done), 0)
}

pub fn of(production: Production, curves: Curves, calendar: Calendar) -> Pace {
  latest = curves.latest()
  plan = curves.plan.map(milestone => milestone.planned)
  wrapped = curves.history.first_where(point => production.is_all_filmed(point.date))
  elapsed = calendar.days_by(wrapped?.date else latest.date)
  done = days_done(plan, latest.figures.earned, elapsed)
  if wrapped is some(point) {
    return Pace { scheduled: plan.size, elapsed, done, wrap: point.date, is_wrapped: true }
  }

  days_left = max(plan.size - done.to_int(:floor), 1)
  Pace {
    scheduled: plan.size,
    elapsed,
    done,
    wrap: calendar.days_after(latest.date, days_left),
    is_wrapped: false,
  }
}

// `plan` has the running total at the end of each scheduled day. A part of a day is rounded away
// from `elapsed`, so that a gap in money is never reported as no gap in days.
fn days_done(plan: [Money], earned: Money, elapsed: Size) -> Days {
  claim if elapsed <= plan.size {
    (result < Days(elapsed)) == (earned < planned_after(plan, elapsed))
  }

  claim if elapsed <= plan.size {
    (result > Days(elapsed)) == (earned > planned_after(plan, elapsed))
  }

  // Once the schedule has run out, the production is behind whatever it has earned.
  claim if elapsed > plan.size { result < Days(elapsed) }

  var day = min(elapsed, plan.size)
  if earned == planned_after(plan, day) { return Days(day) }
  if earned < planned_after(plan, day) {
    while earned < planned_after(plan, day - 1) { day -= 1 }
    return Days(day - 1) + part_of_day(plan, day, earned, :floor)
  }

  day += 1
  while earned > planned_after(plan, day) { day += 1 }
  Days(day - 1) + part_of_day(plan, day, earned, :ceiling)
}

fn planned_after(plan: [Money], days: Int) -> Money {
  if days == 0 { 0 } else { plan[days - 1] }
}

fn part_of_day(plan: [Money], day: Int, earned: Money, rounding: Round) -> Days {
  (start, end) = (planned_after(plan, day - 1), planned_after(plan, day))
  Days.from_ratio((earned - start).units, (end - start).units, rounding)
    else panic("the plan passes the earned value on this day")
}
