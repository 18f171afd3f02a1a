// The guarantee about what people write.
part of state

fn guard_text(before: State, after: State, edit tx: saved_state.Tx) {
  kept_text_drawable = tx.keeps_rule(
    "no new text has a character that's made of more than 32",
    adds_only_drawable_text(before, after),
  )
  proved require kept_text_drawable
}

fn adds_only_drawable_text(before: State, after: State) -> Bool {
  // A new table won't compile until it's listed here.
  State {
    club,
    names,
    revisions,
    contents,
    removals,
    appeals,
    reports,

    // These only repeat a post's text, which may be older than the limit.
    quotes: _,
    report_copies: _,

    // These have no text.
    threads: _,
    posts: _,
    extensions: _,
    disabled_at: _,
    bookmarks: _,
  } = after

  in_names = names.all_changes(before.names, (_, was, name) => is_kept_or_drawable(was, name))
  in_rules = revisions.all_changes(before.revisions, (_, _, revision) => {
    wording = revision?.wording else return true
    characters.are_drawable(wording.title) and characters.are_drawable(wording.text)
  })

  in_posts = contents.all_changes(before.contents, (_, old_content, new_content) => {
    (was, content) = (opened(old_content), opened(new_content))
    is_kept_or_drawable(was?.title, content?.title)
      and is_kept_or_drawable(was?.body, content?.body)
  })

  in_notes = removals.all_changes(before.removals, (_, was, removal) => {
    is_kept_or_drawable(was?.note, removal?.note)
  })

  in_appeals = appeals.all_changes(before.appeals, (_, was, appeal) => {
    is_kept_or_drawable(opened(was?.grounds), opened(appeal?.grounds))
      and is_kept_or_drawable(opened(was?.closing?.reason), opened(appeal?.closing?.reason))
  })

  in_reports = reports.all_changes(before.reports, (_, was, report) => {
    is_kept_or_drawable(opened(was)?.reason, opened(report)?.reason)
  })

  is_kept_or_drawable(before.club?.name, club?.name)
    and in_names
    and in_rules
    and in_posts
    and in_notes
    and in_appeals
    and in_reports
}

fn is_kept_or_drawable(old_text: Str?, new_text: Str?) -> Bool {
  text = new_text else return true
  old_text == text or characters.are_drawable(text)
}
