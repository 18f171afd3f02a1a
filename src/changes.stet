// Changes to the house rules, from when they're announced until they take effect.
import calls { Seen }
import time { Date }
import zone
import server/backend { Now, Tx, User }
import ../share/notice
import ./access
import ./characters
import ./club
import ./state { Revision, RevisionKey, State, Wording }

// A new rule has no wording `before`, and a repealed one has none `after`.
pub data Change { rule: Int, starts_on: Date, before: Wording?, after: Wording? }

// Gives the soonest first. This is how members get their notice, so it can't leave one out.
export query coming(_user: User, db: State, now: Now) -> List<Change> {
  claim succeeds
  claim if succeeds {
    every key: RevisionKey {
      has_change(result, key) == (db.revisions.row(key) is not none and key.1 > db.day_at(now))
    }
  }

  claim if succeeds {
    every change in result { has_saved_wording(db, change) }
  }

  today = db.day_at(now)
  all_changes(db).filter(change => change.starts_on > today).sorted_by(change => change.starts_on)
}

spec fn has_change(changes: [Change], key: RevisionKey) -> Bool {
  any change in changes { (change.rule, change.starts_on) == key }
}

spec fn has_saved_wording(db: State, change: Change) -> Bool {
  db.revisions.row((change.rule, change.starts_on)) is some(saved) and saved.wording == change.after
}

fn all_changes(db: State) -> List<Change> {
  claim every key: RevisionKey {
    if db.revisions.row(key) is not none { has_change(result, key) }
  }

  claim every change in result { has_saved_wording(db, change) }

  var changes = List<Change>()
  for ((rule, starts_on), revision) in db.revisions.all().to_list() {
    before = if changes.last() is some(last) and last.rule == rule { last.after } else { none }
    changes.push(Change { rule, starts_on, before, after: revision.wording })
  }

  changes
}

export mutation add_rule(
  user: User,
  edit db: State,
  edit tx: Tx,
  wording: Wording,
  starts_on: Date,
) {
  access.check_owner(user)
  club.check_open(db)
  last_rule = db.revisions.all().keys().last()?.0 else 0
  schedule(edit db, db.day_at(tx.now), last_rule + 1, wording, starts_on)
}

// With no wording, this repeals the rule.
export mutation revise(
  user: User,
  edit db: State,
  edit tx: Tx,
  rule: Int,
  wording: Wording?,
  starts_on: Date,
) {
  access.check_owner(user)
  if db.revisions.count_under(rule) == 0 { fail calls.not_found("There's no rule {rule}.") }
  schedule(edit db, db.day_at(tx.now), rule, wording, starts_on)
}

// Members haven't seen the corrected change, so its week's notice starts over.
export mutation correct(
  user: User,
  edit db: State,
  edit tx: Tx,
  seen: Seen<Change>,
  wording: Wording?,
  starts_on: Date,
) {
  spec corrected = (seen.value.rule, seen.value.starts_on)

  // No other change is touched, and a repeal stays a repeal.
  claim if succeeds {
    every key: RevisionKey {
      if (old db).revisions.row(key) is some(other) and key != corrected {
        db.revisions.row(key) == other
      }
    }
  }

  claim if succeeds and is_repeal(old db, corrected) { is_repeal(db, (corrected.0, starts_on)) }

  // A wording that came before a repeal still does, whichever of them is moved.
  claim if succeeds {
    every day: Date {
      if is_repeal(old db, (corrected.0, day)) {
        if wording is not none and corrected.1 < day { starts_on < day }
      } else if (old db).revisions.has((corrected.0, day)) {
        if is_repeal(old db, corrected) and day < corrected.1 { day < starts_on }
      }
    }
  }

  access.check_owner(user)
  today = db.day_at(tx.now)
  unschedule(edit db, today, seen)
  was = seen.value
  if was.after is none {
    check_repeal_is_only_moved(db, was, wording, starts_on)
  } else {
    if wording is not none { check_passes_no_repeal(db, was, starts_on) }

    // With the rule's start gone, a fixed repeal would have to go too, as it does in calling off.
    if fixed_repeal_after(db, today, was) is some(day) { fail undoes_repeal(day) }
  }

  schedule(edit db, today, was.rule, wording, starts_on)
}

// A repeal can't become a wording, or be moved ahead of one that it was to end.
fn check_repeal_is_only_moved(db: State, was: Change, wording: Wording?, starts_on: Date) {
  claim succeeds
    == (wording is none and every day: Date {
      if starts_on < day < was.starts_on { db.revisions.row((was.rule, day))?.wording is none }
    })

  passes_wording = db.revisions.all().under(was.rule).to_list().any((((_, day), other)) => {
    other.wording is not none and starts_on < day < was.starts_on
  })

  if wording is not none or passes_wording { fail undoes_repeal(was.starts_on) }
}

// A wording can't be put off until after a repeal that was to end it.
fn check_passes_no_repeal(db: State, was: Change, starts_on: Date) {
  claim succeeds == every day: Date {
    if was.starts_on < day < starts_on { not is_repeal(db, (was.rule, day)) }
  }

  passed = db.revisions.all().under(was.rule).to_list().first_where((((_, day), other)) => {
    other.wording is none and was.starts_on < day < starts_on
  })

  if passed is some(((_, day), _)) { fail undoes_repeal(day) }
}

fn undoes_repeal(day: Date) -> calls.CallError {
  calls.invalid(
    "This correction would undo the repeal on {in_words(day)}. Call the change off and schedule it afresh."
  )
}

spec fn is_repeal(db: State, key: RevisionKey) -> Bool {
  db.revisions.row(key) is some(revision) and revision.wording is none
}

// `with_repeal_on` is the day of the repeal that the owner was told would go too, if any.
export mutation call_off(
  user: User,
  edit db: State,
  edit tx: Tx,
  seen: Seen<Change>,
  with_repeal_on: Date? = none,
) {
  // Nothing goes that the owner wasn't told of.
  claim if succeeds {
    every key: RevisionKey {
      if db.revisions.row(key) != (old db).revisions.row(key) {
        key.0 == seen.value.rule and (key.1 == seen.value.starts_on or key.1 == with_repeal_on)
      }
    }
  }

  access.check_owner(user)
  today = db.day_at(tx.now)
  unschedule(edit db, today, seen)

  if fixed_repeal_after(db, today, seen.value) is some(day) {
    if with_repeal_on != day {
      fail calls.invalid(
        "Nothing was called off, since the repeal on {in_words(day)} would now go too. If you mean it to, press Call off again."
      )
    }

    remove_revision(edit db, today, seen.value.rule, day)
  }

  check_each_change_matters(db, seen.value.starts_on)
}

// Returns the day of the rule's next change after this one, if that's a repeal and is fixed.
fn fixed_repeal_after(db: State, today: Date, change: Change) -> Date? {
  next = try all_changes(db)
    .first_where(it => it.rule == change.rule and it.starts_on > change.starts_on)
  notice.repeal_that_goes_too(next.starts_on, is_repeal: next.after is none, today: today)
}

fn schedule(edit db: State, today: Date, rule: Int, wording: Wording?, starts_on: Date) {
  earliest = notice.earliest_start(today)
  if starts_on < earliest {
    message = "Members need a full week's notice, so choose {in_words(earliest)} or later."
    fail calls.invalid(message, field: "starts_on")
  }

  if db.revisions.has((rule, starts_on)) {
    message = "Rule {rule} already changes on that day. Correct that change, or choose another day."
    fail calls.invalid(message, field: "starts_on")
  }

  if wording is some(worded) {
    characters.check(worded.title, field: "wording.title")
    characters.check(worded.text, field: "wording.text")
  }

  db.revisions.insert((rule, starts_on), Revision { wording, announced_on: today })
  check_each_change_matters(db, starts_on)
}

fn unschedule(edit db: State, today: Date, seen: Seen<Change>) {
  Change { rule, starts_on, .. } = seen.value
  saved = all_changes(db)
      .first_where(change => change.rule == rule and change.starts_on == starts_on)
    else fail calls.not_found("That change has been moved or called off.")

  remove_revision(edit db, today, rule, starts_on)
  seen.check_unchanged(saved)
}

fn remove_revision(edit db: State, today: Date, rule: Int, starts_on: Date) {
  // A wording that's been cited can only seem to be waiting if the clock has been set back.
  if db.has_reached(starts_on, today) or db.is_cited((rule, starts_on)) {
    fail calls.invalid("That change has taken effect, so it can't be altered. Schedule a new one.")
  }

  // What a change replaces is whatever would be in force without it, so its row goes first. If it
  // turns out to be fixed, the refusal saves nothing, and the row stays.
  db.revisions.remove((rule, starts_on))
  replaces_wording = db.start_in_force(rule, starts_on) is not none
  if notice.is_fixed(starts_on, replaces_wording, today) {
    last_day = in_words(notice.last_day(starts_on))
    fail calls.invalid(
      "That change is fixed, since it's too late to give members a week's notice. The last day to call it off or correct it was {last_day}."
    )
  }
}

// A revision that leaves its rule as it was would announce nothing. That can be the one on the day
// that the owner is working on, or a later one that has just lost its point.
fn check_each_change_matters(db: State, edited_day: Date) {
  idle = all_changes(db).first_where(change => change.before == change.after) else return
  day = in_words(idle.starts_on)
  fail calls.invalid(
    if idle.starts_on != edited_day {
      "The change on {day} would have nothing left to change. Call that one off first."
    } else if idle.after is none {
      "Rule {idle.rule} won't be in force on {day}, so there's nothing to repeal."
    } else {
      "That's what rule {idle.rule} will already say on {day}."
    }
  )
}

fn in_words(day: Date) -> Text { zone.format("%B %-d, %Y", day.start_of_day()) }
