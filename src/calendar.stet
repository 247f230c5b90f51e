// Which days count as shooting days, both during the original schedule and after it has run out.
import time { Date }
import ./production { Production }

pub type Calendar {
  first: Date,
  last: Date,  // The schedule's last day, even if that was an omitted scene's.
  scheduled: Set<Date>,  // The shooting days up to then.
  filmed: Set<Date>,  // Reshoots are left out, since they add only cost, and never a day of delay.
  rest_weekdays: Set<Int>,  // Those that the schedule passes over, and a weekend it doesn't use.
}

const weekend = [6, 7]

// The shoot would run past the last date that can be written.
pub data OutOfDates {}

// A date is a shooting day only if it would be one whichever of the omitted scenes kept their rows,
// so omitting one more never makes one. It's enough to put each back alone, since a day that
// several would make a day off is made one by the earliest or the latest of them.
pub fn of(production: Production, as_of: Date) -> Calendar {
  dates = production.scheduled_dates()
  filming = production.scenes.flat_map(scene => scene.filming.filter(each => not each.is_reshoot))
  filmed = Set.of(filming.map(each => each.date).filter(date => date <= as_of))
  var calendar = of_schedule(dates, filmed)
  for scene in production.scenes {
    if scene.is_omitted {
      put_back = scene.listed_schedule.map(slot => slot.date)
      calendar.intersect(of_schedule(put_back + copy dates, filmed))
    }
  }

  calendar
}

fn of_schedule(dates: [Date], filmed: Set<Date>) -> Calendar {
  first = dates.min() else panic("a production has a schedule")
  last = dates.max() else never
  worked = Set.of(dates.map(date => date.weekday()))
  first_week = first.through(min(first.plus_days(6) else last, last))
  spanned = Set.of(first_week.map(date => date.weekday()))
  Calendar {
    first,
    last,
    scheduled: Set.of(dates),
    filmed,
    rest_weekdays: spanned.union(Set.of(weekend)).difference(worked),
  }
}

// Keeps only the shooting days that `other` has too.
fn Calendar.intersect(edit self, other: Calendar) {
  claim if @filmed == other.filmed {
    every date: Date {
      @is_shooting_day(date) == ((old self).is_shooting_day(date) and other.is_shooting_day(date))
    }
  }

  scheduled = (copy @scheduled).union(other.scheduled)
  @scheduled = scheduled.filter(date => @is_shooting_day(date) and other.is_shooting_day(date))
  @last = max(@last, other.last)
  @rest_weekdays.add_all(other.rest_weekdays)
}

// Past its end, the schedule keeps its working week. A rest day that was filmed on counts there
// too, or a Saturday wrap would pass for a Friday one. Within the schedule, it's time made up.
pub fn Calendar.is_shooting_day(self, date: Date) -> Bool {
  if date <= @last { return @scheduled.has(date) }
  @filmed.has(date) or not @rest_weekdays.has(date.weekday())
}

// Returns how many shooting days have ended by the end of `date`.
pub fn Calendar.days_by(self, date: Date) -> Size {
  @first.through(date).count(day => @is_shooting_day(day))
}

// Returns the day on which `count` more shooting days after `from` will have ended.
pub fn Calendar.days_after(self, from: Date, count: Int) -> Date {
  var date = from, left = count
  while left > 0 {
    date = date.plus_days(1) else fail OutOfDates {}
    if @is_shooting_day(date) { left -= 1 }
  }

  date
}
