import ./helpers/calendar { march }

test "a wording is in force from its first day until the next revision's" {
  db = sample_state()
  starts = [1, 9, 10, 11, 31].map(day => db.start_in_force(1, march(day))?.day)
  expect starts == [some(1), some(1), some(10), none, none]
  expect db.start_in_force(1, Date { year: 2027, month: 2, day: 28 }) is none
  expect db.start_in_force(2, march(10)) is none
}
