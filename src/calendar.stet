// Which days count as shooting days, both during the original schedule and after it has run out.
import time { Date }
import ./production { Production }

pub type Calendar {
  first: Date,
  last: Date,
  scheduled: Set<Date>,
  filmed: Set<Date>,  // Reshoots are left out, since they add only cost, and never a day of delay.
  rest_weekdays: Set<Int>,  // Those that the schedule passes over, and a weekend it doesn't use.
}

const weekend = [6, 7]

// The shoot would run past the last date that can be written.
pub data OutOfDates {}

pub fn of(production: Production, as_of: Date) -> Calendar {
  dates = production.scheduled_dates()
  (first, last) = (dates[0], dates[dates.size - 1])
  worked = Set.of(dates.map(date => date.weekday()))
  spanned = Set.of(first.through(last).map(date => date.weekday()))
  filming = production.scenes.flat_map(scene => scene.filming.filter(each => not each.is_reshoot))
  filmed = filming.map(each => each.date)
  Calendar {
    first,
    last,
    scheduled: Set.of(dates),
    filmed: Set.of(filmed.filter(date => date <= as_of)),
    rest_weekdays: spanned.union(Set.of(weekend)).difference(worked),
  }
}

// Past its end, the schedule keeps its working week. A rest day that was filmed on counts there
// too, or a Saturday wrap would pass for a Friday one. Within the schedule, it's time made up.
pub fn Calendar.is_shooting_day(self, date: Date) -> Bool {
  if date <= @last { return @scheduled.has(date) }
  @filmed.has(date) or not @rest_weekdays.has(date.weekday())
}

// Returns how many shooting days have ended by the end of `date`.
pub fn Calendar.days_by(self, date: Date) -> Size {
  @first.through(date).count(day => @is_shooting_day(day))
}

// Returns the day on which `count` more shooting days after `from` will have ended.
pub fn Calendar.days_after(self, from: Date, count: Int) -> Date {
  var date = from, left = count
  while left > 0 {
    date = date.plus_days(1) else fail OutOfDates {}
    if @is_shooting_day(date) { left -= 1 }
  }

  date
}
