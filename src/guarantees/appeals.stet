// The guarantees about appeals.
part of state

fn guard_appeals(before: State, after: State, edit tx: saved_state.Tx, is_moderator: Bool) {
  kept_appellants = tx.keeps_rule(
    "only a post's author appeals, in time, against someone else's standing removal",
    admits_appeals(before, after, tx.user_id, tx.now),
  )
  proved require kept_appellants

  kept_time_to_appeal = tx.keeps_rule(
    "time to appeal is never cut short or revived, and only a moderator renews it",
    extends_fairly(before, after, is_moderator, tx.now),
  )
  proved require kept_time_to_appeal

  kept_appeals = tx.keeps_rule(
    "an appeal is closed at most once, and is never otherwise altered",
    keeps_appeals(before, after),
  )
  proved require kept_appeals

  kept_deciders = tx.keeps_rule(
    "an appeal is closed by a moderator who may, in their own name",
    closes_appeals_fairly(before, after, tx.user_id, is_moderator, tx.now),
  )
  proved require kept_deciders

  kept_outcomes = tx.keeps_rule(
    "an appeal's outcome is what happens to its removal",
    carries_out_outcomes(before, after),
  )
  proved require kept_outcomes

  kept_wins = tx.keeps_rule(
    "a post that has won an appeal isn't removed under that rule until it's edited",
    respects_wins(before, after),
  )
  proved require kept_wins

  // This is about every row, so it's only proved.
  if not tx.skips_proof {
    proved require only_edits_end_protection(before, after)
  }
}

fn admits_appeals(before: State, after: State, user_id: Str, now: Moment) -> Bool {
  after.appeals.all_changes(before.appeals, (id, old_appeal, new_appeal) => {
    (none, some(appeal)) = (old_appeal, new_appeal) else return true
    removal = before.removals.get(id) else return false
    before.posts.get(removal.post)?.author_id == user_id
      and removal.moderator_id != user_id
      and removal.overturned is none
      and before.day_at(now) <= before.last_day_to_appeal(id, removal)
      and appeal.grounds.owner == user_id
      and appeal.made_at == now
      and appeal.closing is none
  })
}

fn extends_fairly(before: State, after: State, is_moderator: Bool, now: Moment) -> Bool {
  extended = after.extensions.all_changes(before.extensions, (id, _, new_extension) => {
    (some(extension), some(removal)) = (new_extension, before.removals.get(id)) else return false
    is_moderator
      and before.posts.get(removal.post)?.author_id == extension.author_id
      and extension.last_day == last_day_from(before.day_at(now))
      and extension.last_day > before.last_day_to_appeal(id, removal)
      and not before.ran_out_before_disabling(extension.author_id, id, removal)
  })

  dated = after.disabled_at.all_changes(before.disabled_at, (_, _, at) => {
    is_moderator and (at is none or at == now)
  })

  extended and dated
}

fn keeps_appeals(before: State, after: State) -> Bool {
  after.appeals.all_changes(before.appeals, (_, old_appeal, new_appeal) => {
    appeal = new_appeal else return false
    old_appeal is none or old_appeal == Appeal { ..appeal, closing: none }
  })
}

fn closes_appeals_fairly(
  before: State,
  after: State,
  user_id: Str,
  is_moderator: Bool,
  now: Moment,
) -> Bool {
  after.appeals.all_changes(before.appeals, (id, _, new_appeal) => {
    closing = new_appeal?.closing else return true
    removal = before.removals.get(id) else return false
    if not is_moderator or closing.moderator_id != user_id or closing.at != now { return false }
    if closing.outcome is :conceded {
      removal.moderator_id == user_id and closing.reason is none
    } else {
      before.is_impartial(user_id, removal.post) and closing.reason?.owner == user_id
    }
  })
}

fn carries_out_outcomes(before: State, after: State) -> Bool {
  carried_out = after.appeals.all_changes(before.appeals, (id, _, new_appeal) => {
    closing = new_appeal?.closing else return true
    removal = after.removals.get(id) else return false
    match closing.outcome {
      :upheld => removal.overturned is none
      :allowed | :conceded => not after.is_removed(removal.post)
      :rule_changed => removal.overturned is not none and after.is_removed(removal.post)
    }
  })

  stands_meanwhile = after.removals.all_changes(before.removals, (id, _, new_removal) => {
    new_removal?.overturned is none or not after.has_waiting_appeal(id)
  })

  carried_out and stands_meanwhile
}

fn respects_wins(before: State, after: State) -> Bool {
  starts_protection = after.appeals.all_changes(before.appeals, (id, _, new_appeal) => {
    closing = new_appeal?.closing else return true
    removal = after.removals.get(id) else return false
    closing.post_edited_at == after.posts.get(removal.post)?.edited_at
  })

  spares_winners = after.removals.all_changes(before.removals, (_, old_removal, new_removal) => {
    (none, some(removal)) = (old_removal, new_removal) else return true
    not after.ruled_out(removal.post).has(removal.cites.0)
  })

  starts_protection and spares_winners
}

spec fn only_edits_end_protection(before: State, after: State) -> Bool {
  every post: PostKey {
    every rule: Int {
      if before.is_protected(post, rule) and after.contents.row(post) == before.contents.row(post) {
        after.is_protected(post, rule)
      }
    }
  }
}
