// What the claims in rulebook.stet hold the rulebook to. None of this runs.
part of rulebook

spec fn matches_the_record(db: State, rule: Int, version: Version) -> Bool {
  key = (rule, version.starts_on)
  db.revisions.row(key) is some(saved)
    and version.wording == saved.wording
    and version.announced_on == saved.announced_on
    and version.removals == count_citing(db, key, is_overturned: false)
    and version.overturned == count_citing(db, key, is_overturned: true)
    and version.appealed == count_appealed(db, key)
    and version.appeals_won == count_won(db, key)
}

// A wording's dates cover just the days that it's in force, and it's current if today is one.
spec fn has_true_dates(db: State, rule: Int, version: Version, today: Date) -> Bool {
  if version.wording is none { return true }
  (version.standing is :current) == db.is_in_force(rule, version.starts_on, today)
    and (version.standing is :coming) == (version.starts_on > today)
    and every day: Date {
      db.is_in_force(rule, version.starts_on, day)
        == (version.starts_on <= day <= (version.last_day else day))
    }
}

// `next_start` is the first day of the rule's next revision, or none if there isn't one.
spec fn is_next_start(db: State, rule: Int, starts_on: Date, next_start: Date?) -> Bool {
  (if next_start is some(next) {
    starts_on < next and db.revisions.row((rule, next)) is not none
  })
    and every later: Date {
      if starts_on < later and db.revisions.row((rule, later)) is not none {
        next_start is some(next) and next <= later
      }
    }
}

// This goes through every removal, so it doesn't rest on the index that the code uses.
spec fn count_citing(db: State, cited: RevisionKey, is_overturned: Bool) -> Int {
  db.removals.entries().count(((_, removal)) => {
    removal.cites == cited and (removal.overturned is not none) == is_overturned
  })
}

spec fn count_appealed(db: State, cited: RevisionKey) -> Int {
  db.removals.entries()
    .count(((id, removal)) => { removal.cites == cited and db.appeals.row(id) is not none })
}

spec fn count_won(db: State, cited: RevisionKey) -> Int {
  db.removals.entries().count(((id, removal)) => {
    removal.cites == cited
      and db.appeals.row(id)?.closing?.outcome is some(:allowed | :rule_changed | :conceded)
  })
}
