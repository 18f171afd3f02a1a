// Reading the house rules, as they've changed over time or as they stood on one day.
part rulebook_spec

import time { Date }
import server/backend { Now, User }
import ./state { Revision, RevisionKey, State }

pub type Wording = state.Wording
pub type Standing = past | current | coming

// One stretch of a rule's history. It has no wording if the rule was repealed for that time, and no
// last day if nothing is to follow it.
pub data Version {
  key starts_on: Date,
  last_day: Date?,
  announced_on: Date,
  wording: Wording?,
  standing: Standing,
  removals: Int,  // This leaves out those that were overturned.
  overturned: Int,
  appealed: Int,
  appeals_won: Int,
}

// The oldest version comes first.
pub data Rule { key number: Int, versions: List<Version> }

// A rule as it was worded on some day.
pub data Citation { key rule: Int, starts_on: Date, wording: Wording }

// Gives every wording and repeal, with its dates and its counts of removals and appeals.
export query history(_user: User, db: State, now: Now) -> List<Rule> {
  claim succeeds
  claim if succeeds {
    every key: RevisionKey {
      if db.revisions.row(key) is not none {
        result.any(rule => rule.number == key.0 and rule.versions.any(it => it.starts_on == key.1))
      }
    }
  }

  claim if succeeds {
    every rule in result {
      every version in rule.versions {
        matches_the_record(db, rule.number, version)
          and has_true_dates(db, rule.number, version, db.day_at(now))
      }
    }
  }

  today = db.day_at(now)
  rule_numbers(db).map(number => Rule { number, versions: versions_of(db, number, today) })
}

// This is what a moderator chooses from.
export query on_day(_user: User, db: State, day: Date) -> List<Citation> {
  claim succeeds and result == in_force_on(db, day)

  in_force_on(db, day)
}

// Returns every wording that's in force on `day` and no other, in the order of the rules' numbers.
fn in_force_on(db: State, day: Date) -> List<Citation> {
  claim every cited in result {
    db.is_in_force(cited.rule, cited.starts_on, day)
      and db.revisions.row((cited.rule, cited.starts_on))?.wording == cited.wording
  }

  claim every key: RevisionKey {
    if db.is_in_force(key.0, key.1, day) {
      result.any(cited => (cited.rule, cited.starts_on) == key)
    }
  }

  rule_numbers(db).filter_map(rule => some(citation(db, rule, try db.start_in_force(rule, day))))
}

pub fn citation(db: State, rule: Int, starts_on: Date) -> Citation {
  wording = db.revisions.get((rule, starts_on))?.wording else panic("only a wording can be cited")
  Citation { rule, starts_on, wording }
}

fn rule_numbers(db: State) -> List<Int> {
  claim every key: RevisionKey {
    if db.revisions.row(key) is not none { result.has(key.0) }
  }

  var numbers = List<Int>()
  for (rule, _) in db.revisions.all().keys() {
    if numbers.last() != rule { numbers.push(rule) }
  }

  numbers
}

fn versions_of(db: State, rule: Int, today: Date) -> List<Version> {
  claim every starts_on: Date {
    if db.revisions.row((rule, starts_on)) is not none {
      result.any(it => it.starts_on == starts_on)
    }
  }

  claim every version in result { matches_the_record(db, rule, version) }
  claim every version in result { has_true_dates(db, rule, version, today) }

  rows = db.revisions.all().under(rule).to_list()
  prove every i in 0..rows.size {
    every j in 0..i { rows[j].0.1 < rows[i].0.1 }
  }

  var versions = List<Version>()
  for index, (key, revision) in rows {
    versions.push(version_of(db, key, revision, rows.get(index + 1)?.0.1, today))
  }

  versions
}

fn version_of(
  db: State,
  key: RevisionKey,
  revision: Revision,
  next_start: Date?,
  today: Date,
) -> Version {
  proved require db.revisions.row(key) == revision and is_next_start(db, key.0, key.1, next_start)
  claim result.starts_on == key.1
  claim matches_the_record(db, key.0, result) and has_true_dates(db, key.0, result, today)

  starts_on = key.1
  last_day = if next_start is some(next) { some(day_before(next)) } else { none }
  Tally { removals, overturned, appealed, appeals_won } = tally(db, key)
  Version {
    starts_on,
    last_day,
    announced_on: revision.announced_on,
    wording: revision.wording,
    standing: standing_on(today, starts_on, last_day),
    removals,
    overturned,
    appealed,
    appeals_won,
  }
}

data Tally { removals: Int, overturned: Int, appealed: Int, appeals_won: Int }

// Counts the removals that cite a wording.
fn tally(db: State, cited: RevisionKey) -> Tally {
  claim result.removals == count_citing(db, cited, is_overturned: false)
  claim result.overturned == count_citing(db, cited, is_overturned: true)
  claim result.appealed == count_appealed(db, cited)
  claim result.appeals_won == count_won(db, cited)

  rows = db.removals.all_with_key(it => it.cites, cited).to_list()

  // The index gives the same removals as a search through all of them would, and each just once.
  spec citing = db.removals.entries().filter(row => row.1.cites == cited)
  prove every row in rows { citing.has(row) }
  prove every row in citing { rows.has(row) }
  prove every i in 0..rows.size {
    every j in 0..i { rows[i].0 != rows[j].0 }
  }

  prove every i in 0..citing.size {
    every j in 0..i { citing[i].0 != citing[j].0 }
  }

  prove is_permutation(rows, citing)
  Tally {
    removals: rows.count(row => row.1.overturned is none),
    overturned: rows.count(row => row.1.overturned is not none),
    appealed: rows.count(row => db.appeals.has(row.0)),
    appeals_won: rows.count(row => db.appeals.get(row.0)?.is_won() == true),
  }
}

fn day_before(date: Date) -> Date {
  claim every day: Date { (day <= result) == (day < date) }

  before = date.plus_days(-1) else panic("a revision that follows another has a day before it")
  proof time.date_round_trip_from_day(time.epoch_day(date) - 1)
  prove every day: Date { (day <= before) == (day < date) } by {
    time.epoch_day_is_monotonic(before, day)
  }

  before
}

fn standing_on(today: Date, starts_on: Date, last_day: Date?) -> Standing {
  if starts_on > today { return :coming }
  if last_day is some(day) and day < today { :past } else { :current }
}
