// Which wording of a rule is in force on a given day.
part of state

// A wording is in force from its first day until the rule is next reworded or repealed.
pub spec fn State.is_in_force(self, rule: Int, starts_on: Date, day: Date) -> Bool {
  @revisions.row((rule, starts_on)) is some(revision)
    and revision.wording is not none
    and starts_on <= day
    and every later: Date {
      if starts_on < later <= day { @revisions.row((rule, later)) is none }
    }
}

// Returns the first day of the wording that `rule` has on `day`, or none if it has no wording then.
pub fn State.start_in_force(self, rule: Int, day: Date) -> Date? {
  claim every starts_on: Date { (result == starts_on) == @is_in_force(rule, starts_on, day) }

  started = @revisions.all().under(rule).keys().filter(key => key.1 <= day)
  latest = try started.max_by(key => key.1)
  prove latest.0 == rule and latest.1 <= day
  prove every other: Date {
    if other <= day and @revisions.row((rule, other)) is not none { started.has((rule, other)) }
  }

  revision = try @revisions.get(latest)
  if revision.wording is none { none } else { latest.1 }
}

pub proof fn at_most_one_wording_is_in_force(db: State, rule: Int, day: Date, a: Date, b: Date) {
  claim if db.is_in_force(rule, a, day) and db.is_in_force(rule, b, day) { a == b }
}

// Whether a day has come, by the clock or by a post that was written before the clock was set back.
// A post from over a week ahead is put down to a clock that was fast, so it can't freeze the rules.
pub fn State.has_reached(self, day: Date, today: Date) -> Bool {
  claim result
    == (day <= today or any key: PostKey {
      @posts.row(key) is some(post) and day <= post.judged_on < notice.earliest_start(today)
    })

  if day <= today { return true }
  too_far = notice.earliest_start(today)
  @posts.all().any(row => day <= row.value().judged_on < too_far)
}

// Every revision that has started by `today` is the same in both, and none has been added.
spec fn has_same_past(before: State, after: State, today: Date) -> Bool {
  every key: RevisionKey {
    if key.1 <= today { after.revisions.row(key) == before.revisions.row(key) }
  }
}

// No post has the rules of its day changed, even if the clock has been set back by up to a week.
spec fn posts_keep_their_rules(before: State, after: State, today: Date) -> Bool {
  every key: PostKey {
    if before.posts.row(key) is some(post) and post.judged_on < notice.earliest_start(today) {
      has_same_past(before, after, post.judged_on)
    }
  }
}

// Any wording that's in force on one of the next seven days, or earlier, was already due to be.
spec fn has_only_due_wordings(before: State, after: State, today: Date) -> Bool {
  every key: RevisionKey {
    every day: Date {
      if day < notice.earliest_start(today) and after.is_in_force(key.0, key.1, day) {
        before.is_in_force(key.0, key.1, day)
          and before.revisions.row(key) == after.revisions.row(key)
      }
    }
  }
}

// So a wording that was rightly cited stays the one that was in force, whatever is scheduled later.
pub proof fn past_days_keep_their_wordings(
  before: State,
  after: State,
  today: Date,
  key: RevisionKey,
  day: Date,
) {
  require has_same_past(before, after, today) and day <= today
  claim after.is_in_force(key.0, key.1, day) == before.is_in_force(key.0, key.1, day)
}
