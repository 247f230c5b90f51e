// The plan, the finished work and the real cost, added up through time.
import time { Date }
import ./figures { Figures }
import ./money { Money }
import ./production { Production }

pub data Curves {
  plan: List<Milestone>,  // One for each scheduled day, including those still to come.
  history: List<Point>,   // One for each day on which anything happened, and for the report's date.
} where not plan.is_empty() and not history.is_empty()

pub data Milestone { date: Date, planned: Money }
pub data Point { date: Date, figures: Figures }

// Whatever is recorded after `as_of` is left out, so an earlier report can be made again.
pub fn of(production: Production, as_of: Date) -> Curves {
  claim every point in result.history { production.comes_to(point.figures, point.date) }
  claim every milestone in result.plan { milestone.planned == production.planned(milestone.date) }
  claim result.history[result.history.size - 1].date == as_of

  scheduled = production.scheduled_dates()
  plan =
    scheduled.map(date => Milestone { date, planned: point_on(production, date).figures.planned })

  recorded = production.entry_dates() + production.closing_dates()
  var dates = (scheduled + recorded).filter(date => date < as_of).sorted()
  dates.dedup()
  dates.push(as_of)
  Curves { plan, history: dates.map(date => point_on(production, date)) }
}

fn point_on(production: Production, date: Date) -> Point {
  claim result.date == date and production.comes_to(result.figures, date)

  Point { date, figures: figures.total(production.by_scene(date)) }
}

pub fn Curves.latest(self) -> read Point { @history[@history.size - 1] }

// Returns the latest day on which anything was filmed, ordered or invoiced, or the eve of the shoot
// if there's none. Once every page is filmed, closing dates count too, so that the last report
// releases what wasn't spent.
pub fn default_date(production: Production) -> Date {
  // Nothing that was filmed, ordered or invoiced is left out of the report.
  claim every day: Date {
    if production.has_entry_on(day) { day <= result }
  }

  // While pages are left to film, it never runs on past those entries.
  claim if any scene in production.scenes {
    not scene.is_omitted and scene.done_by(result) < scene.pages
  } {
    every day: Date {
      if production.has_entry_on(day) { production.has_entry_on(result) }
    }
  }

  if production.entry_dates().max() is some(latest) {
    if not production.is_all_filmed(latest) { return latest }
    return max(latest, production.closing_dates().max() else latest)
  }

  first = production.scheduled_dates().first() else panic("a production has a schedule")
  first.plus_days(-1) else first
}
