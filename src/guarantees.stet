// What every change to the saved data has to keep true, whichever mutation makes it. Each
// `keeps_rule` is checked as a change is saved, and the `proved require` after it is proved for
// every mutation.
part of state

pub State is saved_state.Stored {
  keeps_members = true
  keeps_jobs = true
  staff_role = Role.moderator.rank()  // The lowest rank for an export that takes `Staff`.

  fn rules(before: State, after: State, edit tx: saved_state.Tx) {
    // A new table won't compile until it's listed here.
    State {
      club,
      names,
      revisions,
      threads: _,
      posts: _,
      contents,
      quotes: _,
      removals: _,
      appeals: _,
      extensions: _,
      disabled_at: _,
      bookmarks,
      reports: _,
      report_copies: _,
    } = after

    today = after.day_at(tx.now)
    is_moderator = tx.role >= Role.moderator.rank()
    is_owner = tx.role >= Role.owner.rank()

    kept_owner = tx.keeps_rule(
      "only an owner changes the club or its rules",
      is_owner
        or (club == before.club and revisions.all_changes(before.revisions, (_, _, _) => false)),
    )
    proved require kept_owner

    kept_calendar =
      tx.keeps_rule("the club's calendar never changes", keeps_calendar(before, after))
    proved require kept_calendar

    kept_wordings = tx.keeps_rule(
      "a wording that has taken effect is never altered",
      keeps_settled_revisions(before, after, today),
    )
    proved require kept_wordings

    kept_notice =
      tx.keeps_rule("a rule only changes with a week's notice", gives_notice(before, after, today))
    proved require kept_notice

    // Nobody is caught by a rule that was made after they wrote, or in the week before. This can't
    // be checked as a change is saved, since it's about every row, so it's only proved.
    if not tx.skips_proof {
      proved require before.club is none or has_same_past(before, after, today)
      proved require before.club is none or posts_keep_their_rules(before, after, today)
      proved require before.club is none or has_only_due_wordings(before, after, today)
    }

    kept_week = tx.keeps_rule(
      "calling off a change brings no wording back without a week's notice",
      before.club is none or brings_nothing_back(before, after, today),
    )
    proved require kept_week

    kept_repeals =
      tx.keeps_rule("scheduling a wording drops no repeal", keeps_repeals(before, after))
    proved require kept_repeals

    kept_authors = tx.keeps_rule(
      "only its author writes a post, and nobody deletes it",
      keeps_authors(before, after, tx.user_id),
    )
    proved require kept_authors

    kept_threads = tx.keeps_rule(
      "a thread is never deleted, and only a new post moves it in the list",
      keeps_threads(before, after, tx.now),
    )
    proved require kept_threads

    // Only this and the guarantees about a quote's words and new text look inside a private row.
    kept_titles = tx.keeps_rule(
      "a thread's first post has a title, and no other post has one",
      contents.all_changes(before.contents, ((_, number), _, new_content) => {
        stored = new_content else return true
        (stored.read(private_rows.read_as(stored.owner))?.title is not none) == (number == 1)
      }),
    )
    proved require kept_titles

    kept_days = tx.keeps_rule(
      "a post is judged by the day it was last written",
      dates_posts(before, after, today),
    )
    proved require kept_days

    kept_times = tx.keeps_rule(
      "a post shows when it was really written and last edited",
      keeps_post_times(before, after, tx.now),
    )
    proved require kept_times

    kept_quotes = tx.keeps_rule(
      "a quote is saved with its reply, and is never altered or dropped",
      keeps_quotes(before, after),
    )
    proved require kept_quotes

    kept_quotes_true = tx.keeps_rule(
      "a quote is its author's words, from a post that every member could read",
      quotes_truly(before, after),
    )
    proved require kept_quotes_true

    kept_quoted =
      tx.keeps_rule("being quoted doesn't change a post", spares_quoted_posts(before, after))
    proved require kept_quoted

    kept_citations = tx.keeps_rule(
      "a removal cites a wording that was in force on its post's day",
      cites_rules_at_the_time(before, after),
    )
    proved require kept_citations

    kept_record = tx.keeps_rule(
      "only a moderator makes or overturns a removal, which stays on the record",
      keeps_removals(before, after, tx.user_id, is_moderator),
    )
    proved require kept_record

    kept_removal_times = tx.keeps_rule(
      "a removal shows when it was really made and overturned",
      dates_removals(before, after, tx.now),
    )
    proved require kept_removal_times

    kept_evidence = tx.keeps_rule("a removed post isn't edited", keeps_removed_posts(before, after))
    proved require kept_evidence

    kept_appellants = tx.keeps_rule(
      "only a post's author appeals, in time, against someone else's standing removal",
      admits_appeals(before, after, tx.user_id, tx.now),
    )
    proved require kept_appellants

    kept_time = tx.keeps_rule(
      "time to appeal is never cut short or revived, and only a moderator renews it",
      extends_fairly(before, after, is_moderator, tx.now),
    )
    proved require kept_time

    kept_appeals = tx.keeps_rule(
      "an appeal is closed at most once, and is never otherwise altered",
      keeps_appeals(before, after),
    )
    proved require kept_appeals

    kept_deciders = tx.keeps_rule(
      "an appeal is closed by a moderator who may, in their own name",
      closes_appeals_fairly(before, after, tx.user_id, is_moderator, tx.now),
    )
    proved require kept_deciders

    kept_outcomes = tx.keeps_rule(
      "an appeal's outcome is what happens to its removal",
      carries_out_outcomes(before, after),
    )
    proved require kept_outcomes

    kept_wins = tx.keeps_rule(
      "a post that has won an appeal isn't removed under that rule until it's edited",
      respects_wins(before, after),
    )
    proved require kept_wins

    // This is about every row too.
    if not tx.skips_proof {
      proved require only_edits_end_protection(before, after)
    }

    kept_reports = tx.keeps_rule(
      "a report is in its maker's name, and only a moderator clears it",
      keeps_reports(before, after, tx.user_id, is_moderator),
    )
    proved require kept_reports

    kept_impartial = tx.keeps_rule(
      "a report is about someone else's post, whose author can't dismiss it",
      keeps_authors_from_reports(before, after, tx.user_id),
    )
    proved require kept_impartial

    kept_copies = tx.keeps_rule(
      "a report has a copy of its post for as long as it waits",
      keeps_copies_with_reports(before, after),
    )
    proved require kept_copies

    kept_copies_true = tx.keeps_rule(
      "a copy is what was reported, and its post's author can't alter or clear it",
      keeps_copies_true(before, after, tx.user_id),
    )
    proved require kept_copies_true

    kept_share = tx.keeps_rule(
      "nobody adds more than their share of posts or reports",
      keeps_to_share(before, after),
    )
    proved require kept_share

    kept_drawable = tx.keeps_rule(
      "no new text has a character that's made of more than 32",
      adds_only_drawable_text(before, after),
    )
    proved require kept_drawable

    kept_names = tx.keeps_rule(
      "only a moderator can set someone else's name",
      is_moderator or names.all_changes(before.names, (member_id, _, _) => member_id == tx.user_id),
    )
    proved require kept_names

    kept_distinct = tx.keeps_rule(
      "a new name can be told from everyone else's",
      names.all_changes(before.names, (member_id, _, new_name) => {
        name = new_name else return true
        after.name_problem(member_id, name) is none
      }),
    )
    proved require kept_distinct

    kept_bookmarks = tx.keeps_rule(
      "nobody marks a thread as read for someone else",
      bookmarks.all_changes(before.bookmarks, (key, _, _) => key.0 == tx.user_id),
    )
    proved require kept_bookmarks
  }

  // These are also checked against every saved row when a release with new ones starts.
  fn invariants(before: State, after: State, edit checks: saved_state.Checks) {
    kept_in_sight = checks.keeps_rule(
      "every post has its text, and a place in a thread",
      keeps_posts_in_sight(before, after),
    )
    proved require kept_in_sight
  }
}

// ## The rulebook

fn keeps_calendar(before: State, after: State) -> Bool {
  was = before.club else return true
  after.club is some(club) and club.time_zone == was.time_zone and club.opened_on == was.opened_on
}

fn keeps_settled_revisions(before: State, after: State, today: Date) -> Bool {
  only_waiting = after.revisions.all_changes(
    before.revisions,
    ((_, starts_on), old_revision, _) => {
      old_revision is none or not before.has_reached(starts_on, today)
    },
  )

  // This holds even if the clock is set back.
  never_cited = after.revisions.all_changes(before.revisions, (key, old_revision, _) => {
    old_revision is none or not before.is_cited(key)
  })

  only_waiting and never_cited
}

// A scheduled revision that's edited counts as a new one. Only the founding rules are let off.
fn gives_notice(before: State, after: State, today: Date) -> Bool {
  is_opening = before.club is none and after.club is not none
  earliest = if is_opening { today } else { notice.earliest_start(today) }
  after.revisions.all_changes(before.revisions, ((_, starts_on), _, new_revision) => {
    revision = new_revision else return true
    revision.announced_on == today and starts_on >= earliest
  })
}

// Deleting a revision lets the wording before it, if there is one, carry on through its days.
fn brings_nothing_back(before: State, after: State, today: Date) -> Bool {
  claim if has_only_due_wordings(before, after, today) { result }

  after.revisions.all_changes(before.revisions, ((rule, starts_on), _, new_revision) => {
    new_revision is not none
      or starts_on >= notice.earliest_start(today)
      or after.start_in_force(rule, starts_on) is none
  })
}

// A repeal can be moved or called off, but never along with scheduling a wording.
fn keeps_repeals(before: State, after: State) -> Bool {
  drops_none = after.revisions.all_changes(before.revisions, (_, old_revision, _) => {
    old_revision is none or old_revision?.wording is not none
  })

  drops_none
    or after.revisions.all_changes(before.revisions, (_, _, revision) => revision?.wording is none)
}

// ## Threads

// Posts are only reached through their thread, so deleting it would remove them under no rule.
fn keeps_threads(before: State, after: State, now: Moment) -> Bool {
  after.threads.all_changes(before.threads, (id, _, new_thread) => {
    new_thread?.last_post_at == now and after.posts.count_under(id) > before.posts.count_under(id)
  })
}

// A thread's pages only show the numbers from 1 to its count of posts, so there can be no gaps.
fn keeps_posts_in_sight(before: State, after: State) -> Bool {
  after.posts.all_changes(before.posts, (key, old_post, _) => {
    if old_post is not none { return true }
    (thread_id, number) = key
    after.threads.has(thread_id)
      and after.contents.has(key)
      and 1 <= number <= after.posts.count_under(thread_id)
  })
}

// ## Posts

fn keeps_authors(before: State, after: State, user_id: Str) -> Bool {
  own_posts = after.posts.all_changes(before.posts, (_, old_post, new_post) => {
    new_post?.author_id == user_id and (old_post is none or old_post?.author_id == user_id)
  })

  own_contents = after.contents.all_changes(before.contents, (key, _, new_content) => {
    new_content?.owner == user_id and after.posts.get(key)?.author_id == user_id
  })

  own_posts and own_contents
}

// No post can come before the forum opens, so the founding rules never catch one unawares.
fn dates_posts(before: State, after: State, today: Date) -> Bool {
  only_today = after.posts.all_new_values(
    before.posts,
    post => post.judged_on,
    day => day == today and before.club is not none,
  )

  // Otherwise a post could be brought under newer rules without an edit.
  needs_new_text = after.posts.all_changes(before.posts, (key, old_post, new_post) => {
    was = old_post else return true
    (new_post?.judged_on == was.judged_on and new_post?.edited_at == was.edited_at)
      or after.contents.get(key) != before.contents.get(key)
  })

  follows_edits = after.contents.all_changes(before.contents, (key, _, _) => {
    after.posts.get(key)?.judged_on == today
  })

  only_today and needs_new_text and follows_edits
}

// Members see these times, so they have to agree with the day that the post is judged by.
fn keeps_post_times(before: State, after: State, now: Moment) -> Bool {
  only_now = after.posts.all_changes(before.posts, (_, old_post, new_post) => {
    post = new_post else return true
    was = old_post else return post.written_at == now and post.edited_at is none
    post.written_at == was.written_at
  })

  marks_edits = after.contents.all_changes(before.contents, (key, old_content, _) => {
    old_content is none or after.posts.get(key)?.edited_at == now
  })

  only_now and marks_edits
}

// ## Removals

fn cites_rules_at_the_time(before: State, after: State) -> Bool {
  after.removals.all_changes(before.removals, (_, old_removal, new_removal) => {
    (none, some(removal)) = (old_removal, new_removal) else return true
    (rule, starts_on) = removal.cites
    before.posts.get(removal.post)?.judged_on == removal.judged_on
      and before.start_in_force(rule, removal.judged_on) == starts_on
  })
}

// All that can happen to a removal is that a moderator other than the post's author overturns it.
fn keeps_removals(before: State, after: State, user_id: Str, is_moderator: Bool) -> Bool {
  after.removals.all_changes(before.removals, (_, old_removal, new_removal) => {
    removal = new_removal else return false
    if not is_moderator { return false }
    if old_removal is none {
      return removal.moderator_id == user_id and removal.overturned is none
    }

    old_removal == Removal { ..removal, overturned: none }
      and removal.overturned?.moderator_id == user_id
      and before.posts.get(removal.post)?.author_id != user_id
  })
}

fn dates_removals(before: State, after: State, now: Moment) -> Bool {
  after.removals.all_new_values(before.removals, removal => removal.removed_at, at => at == now)
    and after.removals.all_new_values(
      before.removals,
      removal => removal.overturned?.at,
      at => at is none or at == now,
    )
}

fn keeps_removed_posts(before: State, after: State) -> Bool {
  after.posts.all_changes(
    before.posts,
    (key, old_post, _) => old_post is none or not after.is_removed(key),
  )
    and after.contents.all_changes(
      before.contents,
      (key, old_content, _) => old_content is none or not after.is_removed(key),
    )
}

// ## Reports

// A report's key has its maker's id too, so one member's can't take the place of another's.
fn keeps_reports(before: State, after: State, user_id: Str, is_moderator: Bool) -> Bool {
  after.reports.all_changes(before.reports, ((_, _, reporter_id), _, new_report) => {
    report = new_report else return is_moderator
    reporter_id == user_id and report.owner == user_id
  })
}

fn keeps_authors_from_reports(before: State, after: State, user_id: Str) -> Bool {
  after.reports.all_changes(before.reports, ((thread_id, number, _), _, new_report) => {
    author_id = after.posts.get((thread_id, number))?.author_id
    author_id != user_id and (new_report is none or author_id is not none)
  })
}

// A post's reports share its copies, so they're all cleared together.
fn keeps_copies_with_reports(before: State, after: State) -> Bool {
  follow_reports = after.reports.all_changes(before.reports, (key, old_report, new_report) => {
    if new_report is none { return after.report_copies.count_under((key.0, key.1)) == 0 }
    old_report is not none or after.has_current_copy((key.0, key.1))
  })

  outlast_reports = after.report_copies.all_changes(before.report_copies, (key, _, new_copy) => {
    new_copy is not none or after.reports.count_under((key.0, key.1)) == 0
  })

  follow_reports and outlast_reports
}

// Only a new report adds a copy, and only of a text that has none yet.
fn keeps_copies_true(before: State, after: State, user_id: Text) -> Bool {
  after.report_copies.all_changes(before.report_copies, (key, old_copy, new_copy) => {
    post = (key.0, key.1)
    report = (key.0, key.1, user_id)
    if after.posts.get(post)?.author_id == user_id { return false }
    if new_copy is none { return true }
    old_copy is none
      and new_copy == before.contents.get(post)
      and not before.has_current_copy(post)
      and after.reports.has(report)
      and not before.reports.has(report)
  })
}

// ## Limits

fn keeps_to_share(before: State, after: State) -> Bool {
  few_posts = after.posts.all_changes(before.posts, (_, old_post, new_post) => {
    (none, some(post)) = (old_post, new_post) else return true
    after.posts_by(post.author_id, post.judged_on) <= most_posts_a_day
  })

  few_reports = after.reports.all_changes(before.reports, ((_, _, maker_id), old_report, _) => {
    old_report is not none or after.reports_by(maker_id) <= most_reports_waiting
  })

  few_posts and few_reports
}
