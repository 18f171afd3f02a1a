// The guarantees about appeals, which guarantees.stet holds every change to.
part of state

fn admits_appeals(before: State, after: State, user_id: Str, now: Moment) -> Bool {
  after.appeals.all_changes(before.appeals, (id, old_appeal, new_appeal) => {
    (none, some(appeal)) = (old_appeal, new_appeal) else return true
    removal = before.removals.get(id) else return false
    before.posts.get(removal.post)?.author_id == user_id
      and removal.moderator_id != user_id
      and removal.overturned is none
      and before.day_at(now) <= before.last_day_to_appeal(removal)
      and appeal.grounds.owner == user_id
      and appeal.made_at == now
  })
}

fn keeps_appeals(before: State, after: State) -> Bool {
  after.appeals.all_old_rows(before.appeals, _ => false)
}
