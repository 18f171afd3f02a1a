// How much notice a change to the house rules needs.
import time { Date }

// Returns the first day that a change can start on if it's announced today. Today is partly gone,
// so it isn't one of the seven days.
pub fn earliest_start(today: Date) -> Date {
  today.plus_days(8) else panic("the calendar runs until the year 9999")
}

// Returns the last day on which notice can be given of something that starts on `starts_on`.
pub fn last_day(starts_on: Date) -> Date {
  starts_on.plus_days(-8) else panic("no change starts in the calendar's first week")
}

// Whether it's too late to call off or correct a change. One that replaces no wording starts its
// rule, and is never fixed, since going without it catches nobody.
pub fn is_fixed(starts_on: Date, replaces_wording: Bool, today: Date) -> Bool {
  replaces_wording and starts_on < earliest_start(today)
}

// Given any change that comes next after one that's called off, returns its day if it's a repeal
// that has to go too. It would have nothing left to repeal, and since it's fixed the owner can't
// call it off first. Dropping both changes no day's rules.
pub fn repeal_that_goes_too(next_starts_on: Date?, is_repeal: Bool, today: Date) -> Date? {
  day = try next_starts_on
  if is_repeal and is_fixed(day, replaces_wording: true, today: today) { day } else { none }
}

// Even a change that's announced just before midnight leaves seven whole days to read it.
pub proof fn notice_is_a_full_week(today: Date, starts_on: Date) {
  require today.year < 9999
  claim (starts_on >= earliest_start(today)) == (time.days_between(today, starts_on) > 7)
}

// The day that the owner is told is the last on which they can change their mind.
pub proof fn a_change_is_fixed_after_its_last_day(today: Date, starts_on: Date) {
  require today.year < 9999 and starts_on.year > 0
  claim is_fixed(starts_on, replaces_wording: true, today: today) == (today > last_day(starts_on))
}
