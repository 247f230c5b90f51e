// Helpers that the tests share.
import time { Date }

// Returns a day of March 2027, whose 1st is a Monday. Other numbers run into the nearby months.
pub fn march(day: Int) -> Date {
  Date { year: 2027, month: 3, day: 1 }.plus_days(day - 1) else panic("the tests stay near 2027")
}
