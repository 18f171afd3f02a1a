// The record of every removal, which any member may read.
import calls
import fields
import time { Date }
import server/backend { Now, User }
import ../share/appeal_status { AppealStatus }
import ./access
import ./account
import ./roles { Role }
import ./rulebook
import ./shown_appeals
import ./state { Removal, State }
import ./threads { ShownRemoval }

pub type Outcome = stands | overturned

pub data LogEntry {
  key id: Text,
  removed_on: Date,
  moderator: Text,
  author: Text,
  thread_id: Text,
  thread_title: Text,
  number: Int,
  judged_on: Date,
  rule: Int,
  rule_title: Text,
  worded_from: Date,
  outcome: Outcome,
  overturned_by: Text?,
  appeal: AppealStatus?,
  may_read_appeal: Bool,
}

pub LogEntry is fields.Fields

const week = 168h

// Gives the newest first.
export query all(user: User, db: State) -> List<LogEntry> {
  db.removals.all().reversed().to_list().map(((id, removal)) => entry(db, user, id, removal))
}

pub data AppealRecord { entry: LogEntry, removal: ShownRemoval }

// Gives a removal with its appeal's grounds and reason, even if the post has returned.
export query appeal_against(user: User, db: State, id: Text) -> AppealRecord {
  claim succeeds
    == (db.appeals.row(id) is not none
      and db.removals.row(id) is some(saved)
      and (user.role >= Role.moderator.rank() or db.posts.row(saved.post)?.author_id == user.id))

  removal = access.saved_removal(db, id)
  if not db.appeals.has(id) { fail calls.not_found("That removal hasn't been appealed.") }
  if not access.may_read_appeals(db, user, removal.post) {
    fail calls.forbidden("Only the post's author and the moderators can read an appeal.")
  }

  AppealRecord {
    entry: entry(db, user, id, removal),
    removal: threads.notice_of(db, user, id, removal),
  }
}

pub data OwnRemoval {
  entry: LogEntry,
  last_day_to_appeal: Date?,
  reason: Text?,
  involved_ids: List<Text>,
}

// Gives the removals that belong on the user's first screen, with the newest first.
export query recent_own(user: User, db: State, now: Now) -> List<OwnRemoval> {
  appealed = db.appeals.all_with_key(it => it.author, user.id).keys()

  // The time to appeal is over a week, so this also has every removal that's still news.
  ids = Set.of(appealed + db.recent_or_extended_removals(user.id, now))
  ids.into_list().sorted().reversed().filter_map(id => own_removal(db, user, id, now))
}

// Returns none once a removal has had its time on the first screen.
fn own_removal(db: State, user: User, id: Text, now: Moment) -> OwnRemoval? {
  removal = db.removals.get(id) else panic("no removal is ever deleted")
  last_day_to_appeal = access.may_appeal_until(db, user, id, removal)
  var reason: Text? = none
  if db.appeals.get(id) is some(appeal) {
    if appeal.closing is some(closing) and now - closing.at > week { return none }
    reason = shown_appeals.reason_given(db, user, removal.post, appeal)
  } else {
    can_appeal = last_day_to_appeal is some(last_day) and db.day_at(now) <= last_day
    is_news = removal.overturned is none and now - removal.removed_at <= week
    if not can_appeal and not is_news { return none }
  }

  involved_ids = db.involved_in(removal.post)
  OwnRemoval { entry: entry(db, user, id, removal), last_day_to_appeal, reason, involved_ids }
}

fn entry(db: State, user: User, id: Text, removal: Removal) -> LogEntry {
  (thread_id, number) = removal.post
  post = db.existing_post(removal.post)
  cited = rulebook.citation(db, removal.cites.0, removal.cites.1)
  appeal = db.appeals.get(id).map(it => shown_appeals.status(db, it))
  LogEntry {
    id,
    removed_on: db.day_at(removal.removed_at),
    moderator: account.name_of(db, removal.moderator_id),
    author: account.name_of(db, post.author_id),
    thread_id,
    thread_title: threads.title_of(db, user, thread_id),
    number,
    judged_on: removal.judged_on,
    rule: cited.rule,
    rule_title: cited.wording.title,
    worded_from: cited.starts_on,
    outcome: if removal.overturned is none { :stands } else { :overturned },
    overturned_by: removal.overturned.map(it => account.name_of(db, it.moderator_id)),
    appeal,
    may_read_appeal: appeal is not none and access.may_read_appeals(db, user, removal.post),
  }
}
