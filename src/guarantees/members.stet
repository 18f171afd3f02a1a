// The guarantees about each member's share, name and unread marks.
part of state

fn guard_members(before: State, after: State, edit tx: saved_state.Tx, is_moderator: Bool) {
  kept_to_share = tx.keeps_rule(
    "nobody adds more than their share of posts or reports",
    keeps_to_share(before, after),
  )
  proved require kept_to_share

  kept_names = tx.keeps_rule(
    "only a moderator can set someone else's name",
    is_moderator or sets_only_own_name(before, after, tx.user_id),
  )
  proved require kept_names

  kept_names_distinct = tx.keeps_rule(
    "a new name can be told from everyone else's",
    keeps_names_distinct(before, after),
  )
  proved require kept_names_distinct

  kept_bookmarks = tx.keeps_rule(
    "nobody marks a thread as read for someone else",
    moves_only_own_bookmarks(before, after, tx.user_id),
  )
  proved require kept_bookmarks
}

fn keeps_to_share(before: State, after: State) -> Bool {
  few_posts = after.posts.all_changes(before.posts, (_, old_post, new_post) => {
    (none, some(post)) = (old_post, new_post) else return true
    after.posts_by(post.author_id, post.judged_on) <= most_posts_a_day
  })

  few_reports = after.reports.all_changes(before.reports, ((_, _, maker_id), old_report, _) => {
    old_report is not none or after.reports_by(maker_id) <= most_reports_waiting
  })

  few_posts and few_reports
}

fn sets_only_own_name(before: State, after: State, user_id: Str) -> Bool {
  after.names.all_changes(before.names, (member_id, _, _) => member_id == user_id)
}

fn keeps_names_distinct(before: State, after: State) -> Bool {
  after.names.all_changes(before.names, (member_id, _, new_name) => {
    name = new_name else return true
    after.name_problem(member_id, name) is none
  })
}

fn moves_only_own_bookmarks(before: State, after: State, user_id: Str) -> Bool {
  after.bookmarks.all_changes(before.bookmarks, (key, _, _) => key.0 == user_id)
}
