// The guarantees about removals.
part of state

fn guard_removals(before: State, after: State, edit tx: saved_state.Tx, is_moderator: Bool) {
  kept_citations = tx.keeps_rule(
    "a removal cites a wording that was in force on its post's day",
    cites_rules_at_the_time(before, after),
  )
  proved require kept_citations

  kept_removals_on_record = tx.keeps_rule(
    "only a moderator makes or overturns a removal, which stays on the record",
    keeps_removals(before, after, tx.user_id, is_moderator),
  )
  proved require kept_removals_on_record

  kept_removal_times = tx.keeps_rule(
    "a removal shows when it was really made and overturned",
    dates_removals(before, after, tx.now),
  )
  proved require kept_removal_times

  kept_removed_posts =
    tx.keeps_rule("a removed post isn't edited", keeps_removed_posts(before, after))
  proved require kept_removed_posts
}

fn cites_rules_at_the_time(before: State, after: State) -> Bool {
  after.removals.all_changes(before.removals, (_, old_removal, new_removal) => {
    (none, some(removal)) = (old_removal, new_removal) else return true
    (rule, starts_on) = removal.cites
    before.posts.get(removal.post)?.judged_on == removal.judged_on
      and before.start_in_force(rule, removal.judged_on) == starts_on
  })
}

// All that can happen to a removal is that a moderator other than the post's author overturns it.
fn keeps_removals(before: State, after: State, user_id: Str, is_moderator: Bool) -> Bool {
  after.removals.all_changes(before.removals, (_, old_removal, new_removal) => {
    removal = new_removal else return false
    if not is_moderator { return false }
    if old_removal is none {
      return removal.moderator_id == user_id and removal.overturned is none
    }

    old_removal == Removal { ..removal, overturned: none }
      and removal.overturned?.moderator_id == user_id
      and before.posts.get(removal.post)?.author_id != user_id
  })
}

fn dates_removals(before: State, after: State, now: Moment) -> Bool {
  after.removals.all_new_values(before.removals, removal => removal.removed_at, at => at == now)
    and after.removals.all_new_values(
      before.removals,
      removal => removal.overturned?.at,
      at => at is none or at == now,
    )
}

fn keeps_removed_posts(before: State, after: State) -> Bool {
  after.posts.all_changes(
    before.posts,
    (key, old_post, _) => old_post is none or not after.is_removed(key),
  )
    and after.contents.all_changes(
      before.contents,
      (key, old_content, _) => old_content is none or not after.is_removed(key),
    )
}
