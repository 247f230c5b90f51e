// The plot's scales and axes. Time is in calendar days, and each day has a width, so a figure for
// the end of a day is drawn at that day's right edge.
import markup
import time { Date }
import zone
import ./calendar { Calendar }
import ./money { Money }
import ./report { Report }
import ./svg { Area, Font, Spot }

pub data Frame { area: Area, first: Date, last: Date, low: F64, high: F64 }

const most_date_labels = 14
const most_shaded_days = 250  // Beyond this, days off are too narrow to make out.

pub fn around(report: Report, area: Area) -> Frame {
  (plan, history) = (report.curves.plan, report.curves.history)
  var low = Money(0), high = max(max(report.now.budget, report.forecast.high()), 1)
  for point in history {
    low = min(low, point.figures.cost - point.figures.ahead)
    high = max(high, point.figures.cost)
  }

  Frame {
    area,
    first: min(plan[0].date, history[0].date),
    last: [plan[plan.size - 1].date, report.as_of, report.pace.wrap].max() else never,
    low: F64(low),
    high: F64(high) + (F64(high) - F64(low)) * 0.05,
  }
}

fn Frame.days(self) -> Int { time.days_between(@first, @last) + 1 }
pub fn Frame.day_width(self) -> F64 { (@area.right - @area.left) / F64(@days()) }

pub fn Frame.start_of(self, date: Date) -> F64 {
  @area.left + F64(time.days_between(@first, date)) * @day_width()
}

pub fn Frame.end_of(self, date: Date) -> F64 { @start_of(date) + @day_width() }
pub fn Frame.middle_of(self, date: Date) -> F64 { @start_of(date) + @day_width() / 2.0 }
pub fn Frame.y(self, amount: Money) -> F64 { @y_of(F64(amount)) }

fn Frame.y_of(self, value: F64) -> F64 {
  @area.bottom - (value - @low) / (@high - @low) * (@area.bottom - @area.top)
}

// Returns a line across the plot at height `y`.
pub fn Frame.level(self, y: F64) -> List<Spot> {
  [Spot { x: @area.left, y }, Spot { x: @area.right, y }]
}

// Returns a running total's line. It rises during each day that's listed, and is level between.
pub fn Frame.curve(self, totals: [(Date, Money)]) -> List<Spot> {
  var spots: List<Spot> = [Spot { x: @area.left, y: @y(0) }]
  for (date, total) in totals {
    spots.push(Spot { x: @start_of(date), y: spots[spots.size - 1].y })
    spots.push(Spot { x: @end_of(date), y: @y(total) })
  }

  spots
}

pub fn Frame.days_off(self, calendar: Calendar) -> List<Html> {
  if @days() > most_shaded_days { return [] }
  runs = @first.through(@last).split_where(date => calendar.is_shooting_day(date))
  runs.filter(run => not run.is_empty()).map(run => {
    svg.rectangle(
      Area { ..@area, left: @start_of(run[0]), right: @end_of(run[run.size - 1]) },
      :shade,
    )
  })
}

// Draws and labels a line at each round amount that's within the frame.
pub fn Frame.money_axis(self, currency: Str) -> List<Html> {
  step = round_step((@high - @low) / 9.0)
  var shapes = List<Html>(), value = (@low / step).ceil() * step
  while value <= @high {
    y = @y_of(value)
    label = short_amount(value, currency)
    font = Font { size: 12.0, color: :muted, anchor: :end }.fitting(label, @area.left - 16.0)
    shapes.push(svg.line(@level(y), if value == 0.0 { :muted } else { :grid }))
    shapes.push(svg.text(@area.left - 10.0, y + 4.0, label, font))
    value += step
  }

  shapes
}

// Returns the first of 1, 2, 5, 10, 20, 50 and so on that's at least `least`.
fn round_step(least: F64) -> F64 {
  var power = 1.0
  while power * 5.0 < least { power *= 10.0 }
  if power >= least { power } else if power * 2.0 >= least { power * 2.0 } else { power * 5.0 }
}

fn short_amount(value: F64, currency: Str) -> Text {
  sign = if value < 0.0 { "−" } else { "" }
  for (unit, letter) in [(1e9, "B"), (1e6, "M"), (1e3, "k")] {
    if value.abs() >= unit { return "{sign}{currency}{value.abs() / unit}{letter}" }
  }

  "{sign}{currency}{value.abs()}"
}

// Labels every day if there's room, and otherwise Mondays, as many weeks apart as it takes.
pub fn Frame.date_axis(self) -> List<Html> {
  is_daily = @days() <= most_date_labels
  step = if is_daily { 1 } else { @days().ceil_div(7 * (most_date_labels - 3)) * 7 }
  pattern = if @days() > 365 { "%-d %b %Y" } else if step <= 7 { "%a %-d %b" } else { "%-d %b" }
  skipped = if is_daily { 0 } else { (8 - @first.weekday()) % 7 }

  var shapes = List<Html>()
  for offset in skipped..@days() by step {
    date = @first.plus_days(offset) else panic("it's no later than the last day")
    (x, y) = (@middle_of(date), @area.bottom)
    label = zone.format(pattern, date.start_of_day())
    shapes.push(svg.line([Spot { x, y }, Spot { x, y: y + 5.0 }], :muted))
    shapes.push(svg.text(x, y + 20.0, label, Font { size: 12.0, color: :muted, anchor: :middle }))
  }

  shapes
}
