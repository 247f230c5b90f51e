import ./money { Allowance }
import ./samples { march }
import ./scene { Filming, Scene, Slot }

// Each scene is given as its budget, the day it's scheduled for, and the day it's filmed.
fn pace_on(day: Int, scenes: [(Size, Int, Int)]) -> Pace {
  production = Production {
    scenes: scenes.map(((budget, due, filmed)) => Scene {
      name: "",
      pages: 8,
      listed_budget: Allowance(budget),
      listed_schedule: [Slot { date: march(due), pages: 8 }],
      filming: [Filming { date: march(filmed), pages: 8 }],
    }),
  }

  of(production, curves.of(production, march(day)), calendar.of(production, march(day)))
}

const later = 99

test "filming to schedule leaves no gap, on any day" {
  pace = pace_on(each(0..12), [(100, 4, 4), (0, 5, 5), (700, 8, 8)])
  expect pace.days_behind() == 0
  expect pace.wrap == march(8)
}

test "swapping a costly scene for a cheap one falls behind, though the pages are on time" {
  pace = pace_on(2, [(100, 1, 1), (1000, 2, later), (250, 3, 2)])
  expect pace.days_behind() == 0.8
  expect pace.wrap == march(3) and pace.days_to_make_up() == 0
}

test "a weekend isn't counted as days behind" {
  expect pace_on(each(5, 6, 7), [(100, 4, 4), (100, 5, later), (100, 8, later)]).days_behind() == 1
}

test "filming early is ahead" {
  expect pace_on(1, [(100, 1, 1), (100, 2, 1), (100, 3, later)]).days_behind() == -1
  expect pace_on(0, [(100, 1, 0), (100, 2, later)]).days_behind() == -1
}

test "past the schedule's end, its working week goes on" {
  pace = pace_on(16, [(100, 5, 5), (100, 8, later)])
  expect pace.days_behind() == 7  // The 8th to the 12th, the 15th and the 16th.
  expect pace.days_to_make_up() == 1
  expect pace_on(12, [(100, 5, 5), (100, 8, later)]).wrap == march(15)
  expect pace_on(5, [(100, 4, 4), (100, 5, later)]).wrap == march(8)
  expect pace_on(12, [(100, 6, 6), (100, 8, later)]).wrap == march(13)
}

test "the gap stops growing at the wrap, even one on a rest day" {
  late = pace_on(30, [(100, 5, 5), (100, 8, 13)])
  expect (late.is_wrapped, late.wrap) == (true, march(13))
  expect late.days_behind() == 5
  expect pace_on(30, [(100, 1, 1), (100, 2, 1)]).days_behind() == -1
}

test "a scene with no budget still has to be filmed before the wrap" {
  pace = pace_on(3, [(100, 1, 1), (0, 2, later)])
  expect not pace.is_wrapped
  expect pace.days_behind() == 1
}

// Each day is given as its unfilmed eighths, and all its eighths.
fn days_in(days: [(Int, Int)]) -> Days {
  unfilmed_days(days.map(((unfilmed, scheduled)) => Load { scheduled, unfilmed }))
}

test "the work left is added up exactly, and only then rounded up" {
  expect days_in([(1, 3), (1, 3), (1, 3)]) == 1
  expect days_in([(1, 10), (2, 10)]) == 0.3
  expect days_in([(1, 1), (1, 1 << 62)]) == 1.1

  // No 128-bit number is a multiple of all these days' lengths.
  lengths = List.filled_by(200, at => at + 2)
  expect days_in(lengths.map(all => (1, all)) + lengths.map(all => (all - 1, all))) == 200
}
