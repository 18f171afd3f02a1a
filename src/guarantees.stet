// What every change to the saved data has to keep true, whichever mutation makes it. Each guarantee
// is proved for all of them, and is tested again as a change is saved.
part of state

pub State is saved_state.Stored {
  keeps_members = true
  keeps_jobs = true
  staff_role = Role.moderator.rank()  // The lowest rank for an export that takes `Staff`.

  fn rules(before: State, after: State, edit tx: saved_state.Tx) {
    // A new table won't compile until it's listed here.
    State { club, names, revisions } = after
    today = after.day_at(tx.now)
    is_moderator = tx.role >= Role.moderator.rank()
    is_owner = tx.role >= Role.owner.rank()

    only_own_name = names.all_changes(before.names, (member_id, _, _) => member_id == tx.user_id)
    tx.guard_rule("only a moderator can set someone else's name", only_own_name or is_moderator)

    kept_owner = tx.keeps_rule(
      "only an owner changes the club or its rules",
      is_owner
        or (club == before.club and revisions.all_changes(before.revisions, (_, _, _) => false)),
    )
    proved require kept_owner

    kept_calendar =
      tx.keeps_rule("the club's calendar never changes", keeps_calendar(before, after))
    proved require kept_calendar

    kept_wordings = tx.keeps_rule(
      "a wording that has taken effect is never altered",
      keeps_settled_revisions(before, after, today),
    )
    proved require kept_wordings

    kept_notice =
      tx.keeps_rule("a rule only changes with a week's notice", gives_notice(before, after, today))
    proved require kept_notice
  }
}

fn keeps_calendar(before: State, after: State) -> Bool {
  was = before.club else return true
  after.club is some(club) and club.time_zone == was.time_zone and club.opened_on == was.opened_on
}

fn keeps_settled_revisions(before: State, after: State, today: Date) -> Bool {
  after.revisions.all_changes(before.revisions, ((_, starts_on), old_revision, _) => {
    old_revision is none or starts_on > today
  })
}

// A scheduled revision that's edited counts as a new one. Only the founding rules are let off.
fn gives_notice(before: State, after: State, today: Date) -> Bool {
  is_opening = before.club is none and after.club is not none
  earliest = if is_opening { today } else { notice.earliest_start(today) }
  after.revisions.all_changes(before.revisions, ((_, starts_on), _, new_revision) => {
    revision = new_revision else return true
    revision.announced_on == today and starts_on >= earliest
  })
}
