// Dates for tests. A scene starts on Monday, March 1, 2027, just after 09:00 UTC.
import time { Date }
import server/scenarios { move_clock }

pub fn march(day: Int) -> Date { Date.of(2027, 3, day) else panic("March has 31 days") }
pub fn april(day: Int) -> Date { Date.of(2027, 4, day) else panic("April has 30 days") }

// Sets the clock, in UTC.
pub fn go_to(date: Date, time_of_day: Duration = 12h) {
  move_clock(date.start_of_day() + time_of_day - Clock.now())
}
