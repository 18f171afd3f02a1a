// What every change to the saved data has to keep true, whichever mutation makes it. The folder
// guarantees/ has a file for each subject. There, each `keeps_rule` is checked as a change is
// saved, and the `proved require` after it is proved for every mutation.
part of state

pub State is saved_state.Stored {
  keeps_members = true
  keeps_jobs = true
  staff_role = Role.moderator.rank()  // The lowest rank for an export that takes `Staff`.

  fn rules(before: State, after: State, edit tx: saved_state.Tx) {
    // A new table won't compile until it's listed here, so give it its guarantees then.
    State {
      club: _,
      names: _,
      revisions: _,
      threads: _,
      posts: _,
      contents: _,
      quotes: _,
      removals: _,
      appeals: _,
      extensions: _,
      disabled_at: _,
      bookmarks: _,
      reports: _,
      report_copies: _,
    } = after

    today = after.day_at(tx.now)
    is_moderator = tx.role >= Role.moderator.rank()
    is_owner = tx.role >= Role.owner.rank()

    // If a change breaks several, the first is the one that's logged.
    guard_rulebook(before, after, edit tx, today, is_owner)
    guard_posts(before, after, edit tx, today)
    guard_quotes(before, after, edit tx)
    guard_removals(before, after, edit tx, is_moderator)
    guard_appeals(before, after, edit tx, is_moderator)
    guard_reports(before, after, edit tx, is_moderator)
    guard_text(before, after, edit tx)
    guard_members(before, after, edit tx, is_moderator)

    // Without such a line of its own, this function would have to prove those above for any change
    // at all. With one, it passes them on to the mutations.
    proved require true
  }

  // These are also checked against every saved row when a release with new ones starts.
  fn invariants(before: State, after: State, edit checks: saved_state.Checks) {
    kept_in_sight = checks.keeps_rule(
      "every post has its text, and a place in a thread",
      keeps_posts_in_sight(before, after),
    )
    proved require kept_in_sight
  }
}

// This is the one way in which a guarantee looks inside a private row.
fn opened<T: Copy + Owned + Equal>(row: Private<T>?) -> T? {
  claim every value: T {
    if row is some(saved) and saved == Private(saved.owner, value) { result == value }
  }

  stored = try row
  stored.read(private_rows.read_as(stored.owner))
}
