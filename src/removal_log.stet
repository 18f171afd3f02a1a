// The record of every removal, which any member may read.
import calls
import fields
import time { Date }
import server/backend { Now, User }
import ./access
import ./account
import ./roles { Role }
import ./rulebook
import ./shown_appeals { AppealStatus }
import ./state { Removal, State }
import ./threads { ShownRemoval }

pub type Outcome = stands | overturned

pub data LogEntry {
  key id: Text,
  removed_on: Date,
  moderator: Text,
  author: Text,
  thread_id: Text,
  thread_title: Text,
  number: Int,
  judged_on: Date,
  rule: Int,
  rule_title: Text,
  worded_from: Date,
  outcome: Outcome,
  overturned_by: Text?,
  appeal: AppealStatus?,
  may_read_appeal: Bool,
}

pub LogEntry is fields.Fields

const week = 168h

// Gives the newest first.
export query all(user: User, db: State) -> List<LogEntry> {
  db.removals.all().reversed().to_list().map(((id, removal)) => entry(db, user, id, removal))
}

pub data AppealRecord { entry: LogEntry, removal: ShownRemoval }

// Gives a removal with its appeal's grounds and reason, even if the post has returned.
export query appeal_against(user: User, db: State, id: Text) -> AppealRecord {
  claim succeeds
    == (db.appeals.row(id) is not none
      and db.removals.row(id) is some(saved)
      and (user.role >= Role.moderator.rank() or db.posts.row(saved.post)?.author_id == user.id))

  removal = access.saved_removal(db, id)
  if not db.appeals.has(id) { fail calls.not_found("That removal hasn't been appealed.") }
  if not access.may_read_appeals(db, user, removal.post) {
    fail calls.forbidden("Only the post's author and the moderators can read an appeal.")
  }

  AppealRecord {
    entry: entry(db, user, id, removal),
    removal: threads.notice_of(db, user, id, removal),
  }
}

// Gives the removals of the user's own posts in the past week, unless they've been overturned.
export query recent_own(user: User, db: State, now: Now) -> List<LogEntry> {
  var entries = List<LogEntry>()
  for row in db.removals.all().reversed() {
    removal = row.value()
    if now - removal.removed_at > week { break }
    if removal.overturned is none and access.is_author(db, user, removal.post) {
      entries.push(entry(db, user, row.key(), removal))
    }
  }

  entries
}

fn entry(db: State, user: User, id: Text, removal: Removal) -> LogEntry {
  (thread_id, number) = removal.post
  post = db.posts.get(removal.post) else panic("no post is ever deleted")
  cited = rulebook.citation(db, removal.cites.0, removal.cites.1)
  appeal = db.appeals.get(id).map(it => shown_appeals.status(db, it))
  LogEntry {
    id,
    removed_on: db.day_at(removal.removed_at),
    moderator: account.name_of(db, removal.moderator_id),
    author: account.name_of(db, post.author_id),
    thread_id,
    thread_title: threads.title_of(db, user, thread_id),
    number,
    judged_on: removal.judged_on,
    rule: cited.rule,
    rule_title: cited.wording.title,
    worded_from: cited.starts_on,
    outcome: if removal.overturned is none { :stands } else { :overturned },
    overturned_by: removal.overturned.map(it => account.name_of(db, it.moderator_id)),
    appeal,
    may_read_appeal: appeal is not none and access.may_read_appeals(db, user, removal.post),
  }
}
