// The gap in days, which goes by the value of the finished work, and the time that the rest will
// take, which goes by its pages.
import big { Integer }
import time { Date }
import ./calendar { Calendar }
import ./curves { Curves }
import ./money { Money }
import ./production { Production }

pub type Days = Decimal(1)

pub data Pace {
  scheduled: Size,  // The days that the schedule gives to scenes that aren't omitted.
  elapsed: Size,    // Shooting days so far. They stop adding up at the wrap.
  done: Days,       // How many days the schedule gave to as much work as has been filmed.
  work_left: Days,  // How many days it gave to the pages that haven't been.
  wrap: Date,       // When the last page was filmed, or will be if the rest takes its planned time.
  is_wrapped: Bool,
}

// It's negative when filming is early.
pub fn Pace.days_behind(self) -> Days { Days(@elapsed) - @done }

// Returns the work that won't fit in the scheduled days that are still to come.
pub fn Pace.days_to_make_up(self) -> Days {
  claim result.units == max(@work_left.units - max(@scheduled - @elapsed, 0) * 10, 0)

  // No day is charged for that has no work to fill it.
  claim result == 0 or result <= @work_left

  to_come = max(@scheduled - @elapsed, 0)
  max(@work_left - Days(to_come), 0)
}

pub fn of(production: Production, curves: Curves, calendar: Calendar) -> Pace {
  latest = curves.latest()
  plan = curves.plan.map(milestone => milestone.planned)
  wrapped = curves.history.first_where(point => production.is_all_filmed(point.date))
  elapsed = calendar.days_by(wrapped?.date else latest.date)
  done = days_done(plan, latest.figures.earned, elapsed)
  left = work_left(production, latest.date)
  Pace {
    scheduled: plan.size,
    elapsed,
    done,
    work_left: left,
    wrap: wrapped?.date else calendar.days_after(latest.date, left.to_int(:ceiling)),
    is_wrapped: wrapped is not none,
  }
}

// The eighths of a page that the schedule gives to one day, and how many of them aren't filmed.
type Load { scheduled: Int = 0, unfilmed: Int = 0 }

// Each scheduled day is shared equally among its pages, and a scene's filmed pages use up its
// earliest days first.
fn work_left(production: Production, as_of: Date) -> Days {
  var loads = Map<Date, Load>()
  for scene in production.scenes {
    var filmed = scene.pages_filmed(as_of)
    for slot in scene.schedule().sorted_by(each => each.date) {
      used = min(filmed, slot.pages)
      filmed -= used
      edit load = loads.get_or_insert(slot.date, Load {})
      load.scheduled += slot.pages
      load.unfilmed += slot.pages - used
    }
  }

  unfilmed_days(loads.values())
}

// Adds up the unfilmed part of each day, and rounds up to a tenth. The sum is an exact fraction,
// since the least error could move the wrap by a day.
fn unfilmed_days(loads: [Load]) -> Days {
  var top = Integer.from_int(0), bottom = Integer.from_int(1)
  for load in loads {
    top = top.mul_int(load.scheduled).add(bottom.mul_int(load.unfilmed))
    bottom = bottom.mul_int(load.scheduled)
  }

  tenths = top.mul_int(10).div_rounded(bottom, :ceiling) else panic("a scheduled day has pages")
  Days.units(tenths.to_int() else panic("it's no more than the days in the schedule"))
}

// `plan` has the running total at the end of each scheduled day. A part of a day is rounded away
// from `elapsed`, so that a gap in money is never reported as no gap in days.
fn days_done(plan: [Money], earned: Money, elapsed: Size) -> Days {
  claim if elapsed <= plan.size {
    (result < Days(elapsed)) == (earned < planned_after(plan, elapsed))
  }

  claim if elapsed <= plan.size {
    (result > Days(elapsed)) == (earned > planned_after(plan, elapsed))
  }

  // Once the schedule has run out, the production is behind whatever it has earned.
  claim if elapsed > plan.size { result < Days(elapsed) }

  var day = min(elapsed, plan.size)
  if earned == planned_after(plan, day) { return Days(day) }
  if earned < planned_after(plan, day) {
    while earned < planned_after(plan, day - 1) { day -= 1 }
    return Days(day - 1) + part_of_day(plan, day, earned, :floor)
  }

  day += 1
  while earned > planned_after(plan, day) { day += 1 }
  Days(day - 1) + part_of_day(plan, day, earned, :ceiling)
}

fn planned_after(plan: [Money], days: Int) -> Money {
  if days == 0 { 0 } else { plan[days - 1] }
}

fn part_of_day(plan: [Money], day: Int, earned: Money, rounding: Round) -> Days {
  (start, end) = (planned_after(plan, day - 1), planned_after(plan, day))
  Days.from_ratio((earned - start).units, (end - start).units, rounding)
    else panic("the plan passes the earned value on this day")
}
