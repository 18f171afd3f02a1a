// Which wording of a rule is in force on a given day.
part of state

// A wording is in force from its first day until the rule is next reworded or repealed.
pub spec fn State.is_in_force(self, rule: Int, starts_on: Date, day: Date) -> Bool {
  @revisions.row((rule, starts_on)) is some(revision)
    and revision.wording is not none
    and starts_on <= day
    and every later: Date {
      if starts_on < later <= day { @revisions.row((rule, later)) is none }
    }
}

// Returns the first day of the wording that `rule` has on `day`, or none if it has no wording then.
pub fn State.start_in_force(self, rule: Int, day: Date) -> Date? {
  claim every starts_on: Date { (result == starts_on) == @is_in_force(rule, starts_on, day) }

  started = @revisions.all().under(rule).keys().filter(key => key.1 <= day)
  latest = try started.max_by(key => key.1)
  prove latest.0 == rule and latest.1 <= day
  prove every other: Date {
    if other <= day and @revisions.row((rule, other)) is not none { started.has((rule, other)) }
  }

  revision = try @revisions.get(latest)
  if revision.wording is none { none } else { latest.1 }
}

pub proof fn at_most_one_wording_is_in_force(db: State, rule: Int, day: Date, a: Date, b: Date) {
  claim if db.is_in_force(rule, a, day) and db.is_in_force(rule, b, day) { a == b }
}

// Whether a day has come, by the clock or by a post that was written before the clock was set back.
// A post from over a week ahead is put down to a clock that was fast, so it can't freeze the rules.
pub fn State.has_reached(self, day: Date, today: Date) -> Bool {
  claim result
    == (day <= today or any key: PostKey {
      @posts.row(key) is some(post) and day <= post.judged_on < notice.earliest_start(today)
    })

  if day <= today { return true }
  too_far = notice.earliest_start(today)
  @posts.all().any(row => day <= row.value().judged_on < too_far)
}
