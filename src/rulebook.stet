// Reading the house rules, as they've changed over time or as they stood on one day.
import time { Date }
import server/backend { Now, User }
import ./state { RevisionKey, State }

pub type Wording = state.Wording
pub type Standing = past | current | coming

// One stretch of a rule's history. It has no wording if the rule was repealed for that time, and no
// last day if nothing is to follow it.
pub data Version {
  key starts_on: Date,
  last_day: Date?,
  announced_on: Date,
  wording: Wording?,
  standing: Standing,
  removals: Int,  // This leaves out those that were overturned.
  overturned: Int,
}

// The oldest version comes first.
pub data Rule { key number: Int, versions: List<Version> }

// A rule as it was worded on some day.
pub data Citation { key rule: Int, starts_on: Date, wording: Wording }

export query history(_user: User, db: State, now: Now) -> List<Rule> {
  claim succeeds
  claim if succeeds {
    every key: RevisionKey {
      if db.revisions.row(key) is not none {
        result.any(rule => rule.number == key.0 and rule.versions.any(it => it.starts_on == key.1))
      }
    }
  }

  claim if succeeds {
    every rule in result {
      every version in rule.versions { is_true_of(db, rule.number, version) }
    }
  }

  today = db.day_at(now)
  rule_numbers(db).map(number => Rule { number, versions: versions_of(db, number, today) })
}

// This is what a moderator chooses from.
export query on_day(_user: User, db: State, day: Date) -> List<Citation> {
  claim succeeds and result == in_force_on(db, day)

  in_force_on(db, day)
}

// Returns every wording that's in force on `day` and no other, in the order of the rules' numbers.
fn in_force_on(db: State, day: Date) -> List<Citation> {
  claim every cited in result {
    db.start_in_force(cited.rule, day) == cited.starts_on
      and db.revisions.row((cited.rule, cited.starts_on))?.wording == cited.wording
  }

  claim every rule: Int {
    if db.start_in_force(rule, day) is not none { result.any(cited => cited.rule == rule) }
  }

  rule_numbers(db).filter_map(rule => some(citation(db, rule, try db.start_in_force(rule, day))))
}

pub fn citation(db: State, rule: Int, starts_on: Date) -> Citation {
  wording = db.revisions.get((rule, starts_on))?.wording else panic("only a wording can be cited")
  Citation { rule, starts_on, wording }
}

fn rule_numbers(db: State) -> List<Int> {
  claim every key: RevisionKey {
    if db.revisions.row(key) is not none { result.has(key.0) }
  }

  var numbers = List<Int>()
  for (rule, _) in db.revisions.all().keys() {
    if numbers.last() != rule { numbers.push(rule) }
  }

  numbers
}

fn versions_of(db: State, rule: Int, today: Date) -> List<Version> {
  claim every starts_on: Date {
    if db.revisions.row((rule, starts_on)) is not none {
      result.any(it => it.starts_on == starts_on)
    }
  }

  claim every version in result { is_true_of(db, rule, version) }

  rows = db.revisions.all().under(rule).to_list()
  var versions = List<Version>()
  for index, ((_, starts_on), revision) in rows {
    last_day = rows.get(index + 1)?.0.1.plus_days(-1)
    (removals, overturned) = tally(db, (rule, starts_on))
    versions.push(Version {
      starts_on,
      last_day,
      announced_on: revision.announced_on,
      wording: revision.wording,
      standing: standing_on(today, starts_on, last_day),
      removals,
      overturned,
    })
  }

  versions
}

// Returns how many of the removals that cite a wording still stand, and how many were overturned.
fn tally(db: State, cited: RevisionKey) -> (Int, Int) {
  claim result.0 == count_citing(db, cited, is_overturned: false)
  claim result.1 == count_citing(db, cited, is_overturned: true)

  rows = db.removals.all_with_key(it => it.cites, cited).to_list()
  spec citing = db.removals.entries().filter(row => row.1.cites == cited)
  prove every row in rows { citing.has(row) }
  prove every row in citing { rows.has(row) }
  prove every i in 0..rows.size {
    every j in 0..i { rows[i].0 != rows[j].0 }
  }

  prove every i in 0..citing.size {
    every j in 0..i { citing[i].0 != citing[j].0 }
  }

  prove is_permutation(rows, citing)
  (rows.count(row => row.1.overturned is none), rows.count(row => row.1.overturned is not none))
}

fn standing_on(today: Date, starts_on: Date, last_day: Date?) -> Standing {
  if starts_on > today { return :coming }
  if last_day is some(day) and day < today { :past } else { :current }
}

// ## What the rulebook has to show

spec fn is_true_of(db: State, rule: Int, version: Version) -> Bool {
  key = (rule, version.starts_on)
  db.revisions.row(key) is some(saved)
    and version.wording == saved.wording
    and version.announced_on == saved.announced_on
    and version.removals == count_citing(db, key, is_overturned: false)
    and version.overturned == count_citing(db, key, is_overturned: true)
}

// This goes through every removal, so it doesn't rest on the index that the code uses.
spec fn count_citing(db: State, cited: RevisionKey, is_overturned: Bool) -> Int {
  db.removals.entries().count(((_, removal)) => {
    removal.cites == cited and (removal.overturned is not none) == is_overturned
  })
}
