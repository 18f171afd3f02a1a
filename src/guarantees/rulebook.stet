// The guarantees about the club and its house rules.
part of state

fn guard_rulebook(
  before: State,
  after: State,
  edit tx: saved_state.Tx,
  today: Date,
  is_owner: Bool,
) {
  kept_rules_to_owners = tx.keeps_rule(
    "only an owner changes the club or its rules",
    is_owner or leaves_club_and_rules(before, after),
  )
  proved require kept_rules_to_owners

  kept_calendar = tx.keeps_rule("the club's calendar never changes", keeps_calendar(before, after))
  proved require kept_calendar

  kept_wordings = tx.keeps_rule(
    "a wording that has taken effect is never altered",
    keeps_settled_revisions(before, after, today),
  )
  proved require kept_wordings

  kept_notice =
    tx.keeps_rule("a rule only changes with a week's notice", gives_notice(before, after, today))
  proved require kept_notice

  // Nobody is caught by a rule that was made after they wrote, or in the week before. This can't
  // be checked as a change is saved, since it's about every row, so it's only proved.
  if not tx.skips_proof {
    proved require before.club is none or has_same_past(before, after, today)
    proved require before.club is none or posts_keep_their_rules(before, after, today)
    proved require before.club is none or has_only_due_wordings(before, after, today)
  }

  kept_notice_in_calling_off = tx.keeps_rule(
    "calling off a change brings no wording back without a week's notice",
    before.club is none or brings_nothing_back(before, after, today),
  )
  proved require kept_notice_in_calling_off

  kept_repeals = tx.keeps_rule("scheduling a wording drops no repeal", keeps_repeals(before, after))
  proved require kept_repeals
}

fn leaves_club_and_rules(before: State, after: State) -> Bool {
  after.club == before.club and after.revisions.all_changes(before.revisions, (_, _, _) => false)
}

fn keeps_calendar(before: State, after: State) -> Bool {
  was = before.club else return true
  after.club is some(club) and club.time_zone == was.time_zone and club.opened_on == was.opened_on
}

fn keeps_settled_revisions(before: State, after: State, today: Date) -> Bool {
  only_waiting = after.revisions.all_changes(
    before.revisions,
    ((_, starts_on), old_revision, _) => {
      old_revision is none or not before.has_reached(starts_on, today)
    },
  )

  // This holds even if the clock is set back.
  never_cited = after.revisions.all_changes(before.revisions, (key, old_revision, _) => {
    old_revision is none or not before.is_cited(key)
  })

  only_waiting and never_cited
}

// A scheduled revision that's edited counts as a new one. Only the founding rules are let off.
fn gives_notice(before: State, after: State, today: Date) -> Bool {
  is_opening = before.club is none and after.club is not none
  earliest = if is_opening { today } else { notice.earliest_start(today) }
  after.revisions.all_changes(before.revisions, ((_, starts_on), _, new_revision) => {
    revision = new_revision else return true
    revision.announced_on == today and starts_on >= earliest
  })
}

// Deleting a revision lets the wording before it, if there is one, carry on through its days.
fn brings_nothing_back(before: State, after: State, today: Date) -> Bool {
  claim if has_only_due_wordings(before, after, today) { result }

  after.revisions.all_changes(before.revisions, ((rule, starts_on), _, new_revision) => {
    new_revision is not none
      or starts_on >= notice.earliest_start(today)
      or after.start_in_force(rule, starts_on) is none
  })
}

// A repeal can be moved or called off, but never along with scheduling a wording.
fn keeps_repeals(before: State, after: State) -> Bool {
  drops_none = after.revisions.all_changes(before.revisions, (_, old_revision, _) => {
    old_revision is none or old_revision?.wording is not none
  })

  drops_none
    or after.revisions.all_changes(before.revisions, (_, _, revision) => revision?.wording is none)
}

// ## What's only proved

// Every revision that has started by `today` is the same in both, and none has been added.
spec fn has_same_past(before: State, after: State, today: Date) -> Bool {
  every key: RevisionKey {
    if key.1 <= today { after.revisions.row(key) == before.revisions.row(key) }
  }
}

// No post has the rules of its day changed, even if the clock has been set back by up to a week.
spec fn posts_keep_their_rules(before: State, after: State, today: Date) -> Bool {
  every key: PostKey {
    if before.posts.row(key) is some(post) and post.judged_on < notice.earliest_start(today) {
      has_same_past(before, after, post.judged_on)
    }
  }
}

// Any wording that's in force on one of the next seven days, or earlier, was already due to be.
spec fn has_only_due_wordings(before: State, after: State, today: Date) -> Bool {
  every key: RevisionKey {
    every day: Date {
      if day < notice.earliest_start(today) and after.is_in_force(key.0, key.1, day) {
        before.is_in_force(key.0, key.1, day)
          and before.revisions.row(key) == after.revisions.row(key)
      }
    }
  }
}

// So a wording that was rightly cited stays the one that was in force, whatever is scheduled later.
pub proof fn past_days_keep_their_wordings(
  before: State,
  after: State,
  today: Date,
  key: RevisionKey,
  day: Date,
) {
  require has_same_past(before, after, today) and day <= today
  claim after.is_in_force(key.0, key.1, day) == before.is_in_force(key.0, key.1, day)
}
