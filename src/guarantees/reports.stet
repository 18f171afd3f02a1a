// The guarantees about reports and their copies.
part of state

fn guard_reports(before: State, after: State, edit tx: saved_state.Tx, is_moderator: Bool) {
  kept_reports = tx.keeps_rule(
    "a report is in its maker's name, and only a moderator clears it",
    keeps_reports(before, after, tx.user_id, is_moderator),
  )
  proved require kept_reports

  kept_reports_from_authors = tx.keeps_rule(
    "a report is about someone else's post, whose author can't dismiss it",
    keeps_authors_from_reports(before, after, tx.user_id),
  )
  proved require kept_reports_from_authors

  kept_copies = tx.keeps_rule(
    "a report has a copy of its post for as long as it waits",
    keeps_copies_with_reports(before, after),
  )
  proved require kept_copies

  kept_copies_true = tx.keeps_rule(
    "a copy is what was reported, and its post's author can't alter or clear it",
    keeps_copies_true(before, after, tx.user_id),
  )
  proved require kept_copies_true
}

// A report's key has its maker's id too, so one member's can't take the place of another's.
fn keeps_reports(before: State, after: State, user_id: Str, is_moderator: Bool) -> Bool {
  after.reports.all_changes(before.reports, ((_, _, reporter_id), _, new_report) => {
    report = new_report else return is_moderator
    reporter_id == user_id and report.owner == user_id
  })
}

fn keeps_authors_from_reports(before: State, after: State, user_id: Str) -> Bool {
  after.reports.all_changes(before.reports, ((thread_id, number, _), _, new_report) => {
    author_id = after.posts.get((thread_id, number))?.author_id
    author_id != user_id and (new_report is none or author_id is not none)
  })
}

// A post's reports share its copies, so they're all cleared together.
fn keeps_copies_with_reports(before: State, after: State) -> Bool {
  follow_reports = after.reports.all_changes(before.reports, (key, old_report, new_report) => {
    if new_report is none { return after.report_copies.count_under((key.0, key.1)) == 0 }
    old_report is not none or after.has_current_copy((key.0, key.1))
  })

  outlast_reports = after.report_copies.all_changes(before.report_copies, (key, _, new_copy) => {
    new_copy is not none or after.reports.count_under((key.0, key.1)) == 0
  })

  follow_reports and outlast_reports
}

// Only a new report adds a copy, and only of a text that has none yet.
fn keeps_copies_true(before: State, after: State, user_id: Text) -> Bool {
  after.report_copies.all_changes(before.report_copies, (key, old_copy, new_copy) => {
    post = (key.0, key.1)
    report = (key.0, key.1, user_id)
    if after.posts.get(post)?.author_id == user_id { return false }
    if new_copy is none { return true }
    old_copy is none
      and new_copy == before.contents.get(post)
      and not before.has_current_copy(post)
      and after.reports.has(report)
      and not before.reports.has(report)
  })
}
