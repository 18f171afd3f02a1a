// How much notice a change to the house rules needs.
import time { Date }

// Returns the first day that a change can start on if it's announced today. Today is partly gone,
// so it isn't one of the seven days.
pub fn earliest_start(today: Date) -> Date {
  today.plus_days(8) else panic("the calendar runs until the year 9999")
}

// Even a change that's announced just before midnight leaves seven whole days to read it.
pub proof fn notice_is_a_full_week(today: Date, starts_on: Date) {
  require today.year < 9999
  claim (starts_on >= earliest_start(today)) == (time.days_between(today, starts_on) > 7)
}
