// The guarantees about appeals, which guarantees.stet holds every change to.
part of state

fn admits_appeals(before: State, after: State, user_id: Str, now: Moment) -> Bool {
  after.appeals.all_changes(before.appeals, (id, old_appeal, new_appeal) => {
    (none, some(appeal)) = (old_appeal, new_appeal) else return true
    removal = before.removals.get(id) else return false
    before.posts.get(removal.post)?.author_id == user_id
      and removal.moderator_id != user_id
      and removal.overturned is none
      and before.day_at(now) <= before.last_day_to_appeal(removal)
      and appeal.grounds.owner == user_id
      and appeal.made_at == now
      and appeal.closing is none
  })
}

fn keeps_appeals(before: State, after: State) -> Bool {
  after.appeals.all_changes(before.appeals, (_, old_appeal, new_appeal) => {
    appeal = new_appeal else return false
    old_appeal is none or old_appeal == Appeal { ..appeal, closing: none }
  })
}

fn closes_appeals_fairly(
  before: State,
  after: State,
  user_id: Str,
  is_moderator: Bool,
  now: Moment,
) -> Bool {
  after.appeals.all_changes(before.appeals, (id, _, new_appeal) => {
    closing = new_appeal?.closing else return true
    removal = before.removals.get(id) else return false
    if not is_moderator or closing.moderator_id != user_id or closing.at != now { return false }
    if closing.outcome is :conceded {
      removal.moderator_id == user_id and closing.reason is none
    } else {
      before.is_impartial(user_id, removal.post) and closing.reason?.owner == user_id
    }
  })
}

fn carries_out_outcomes(before: State, after: State) -> Bool {
  carried_out = after.appeals.all_changes(before.appeals, (id, _, new_appeal) => {
    closing = new_appeal?.closing else return true
    removal = after.removals.get(id) else return false
    match closing.outcome {
      :upheld => removal.overturned is none
      :allowed | :conceded => not after.is_removed(removal.post)
    }
  })

  stands_meanwhile = after.removals.all_changes(before.removals, (id, _, new_removal) => {
    new_removal?.overturned is none or not after.has_waiting_appeal(id)
  })

  carried_out and stands_meanwhile
}
