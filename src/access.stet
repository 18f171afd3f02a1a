// Who may see and do what. Queries and mutations ask these functions, and don't test the user
// themselves.
import calls
import time { Date }
import server/backend { User }
import server/private_rows { Private }
import ../share/quoting { Excerpt }
import ./roles { Role }
import ./state { Content, CopyKey, Note, Post, PostKey, Removal, Report, State }

// ## Roles

// An owner is a moderator too.
pub fn is_moderator(user: User) -> Bool { user.role >= Role.moderator.rank() }
pub fn is_owner(user: User) -> Bool { user.role >= Role.owner.rank() }

const only_moderators = "Only a moderator can do that."

pub fn check_moderator(user: User) {
  if not is_moderator(user) { fail calls.forbidden(only_moderators) }
}

pub fn check_owner(user: User) {
  if not is_owner(user) { fail calls.forbidden("Only the club's owner can do that.") }
}

// ## Reading

// Every member may read and reply to every thread.
pub fn check_thread(db: State, id: Str) {
  if not db.threads.has(id) { fail calls.not_found("There's no such thread.") }
}

// Every member may know who wrote a post and when, even if it has been removed.
pub fn saved_post(db: State, key: PostKey) -> Post {
  db.posts.get(key) else fail calls.not_found("There's no such post.")
}

// Every member may know of every removal.
pub fn saved_removal(db: State, id: Str) -> Removal {
  db.removals.get(id) else fail calls.not_found("There's no such removal.")
}

pub fn posts_read(db: State, user: User, thread_id: Text) -> Int {
  db.bookmarks.get((user.id, thread_id)) else 0
}

// Returns what a post says, or none if the user may not read it.
pub fn content(db: State, user: User, key: PostKey) -> Content? {
  claim (result is not none)
    == (db.contents.row(key) is some(row)
      and (not db.has_standing_removal(key)
        or row.owner == user.id
        or user.role >= Role.moderator.rank()))
  claim if result is some(text) {
    db.contents.row(key) is some(row) and row == Private(row.owner, text)
  }

  stored = try db.contents.get(key)
  if db.is_removed(key) and stored.owner != user.id and not is_moderator(user) { return none }
  stored.read(private_rows.read_as(stored.owner))
}

// Returns the words that a reply quotes, or none if the user may not read both posts.
pub fn quoted_words(db: State, user: User, reply: PostKey) -> Excerpt? {
  claim (result is not none)
    == (db.quotes.row(reply) is some(saved)
      and is_readable(db, user, reply)
      and is_readable(db, user, (reply.0, saved.number)))
  claim if result is some(excerpt) {
    db.quotes.row(reply) is some(saved) and saved.excerpt == Private(saved.excerpt.owner, excerpt)
  }

  quote = try db.quotes.get(reply)
  if not may_read(db, user, reply) or not may_read(db, user, (reply.0, quote.number)) {
    return none
  }

  quote.excerpt.read(private_rows.read_as(quote.excerpt.owner))
}

pub fn may_read(db: State, user: User, key: PostKey) -> Bool {
  not db.is_removed(key) or is_author_or_moderator(db, user, key)
}

pub spec fn is_readable(db: State, user: User, key: PostKey) -> Bool {
  not db.has_standing_removal(key)
    or db.posts.row(key)?.author_id == user.id
    or user.role >= Role.moderator.rank()
}

// A moderator's note may quote the post, so it's blank for anyone who can't read that.
pub fn note(db: State, user: User, removal: Removal) -> Note {
  if is_author_or_moderator(db, user, removal.post) { removal.note } else { "" }
}

// Returns a report about a post, or none if the user may not read it.
pub fn report(db: State, user: User, key: PostKey, stored: Private<Report>) -> Report? {
  claim (result is not none)
    == (user.role >= Role.moderator.rank() and db.posts.row(key)?.author_id != user.id)

  if not is_moderator(user) or is_author(db, user, key) { return none }
  stored.read(private_rows.read_as(stored.owner))
}

// Returns what a post said when it was reported, or none if the user may not read its reports.
pub fn report_copy(db: State, user: User, key: CopyKey) -> Content? {
  claim (result is not none)
    == (db.report_copies.row(key) is not none
      and user.role >= Role.moderator.rank()
      and db.posts.row((key.0, key.1))?.author_id != user.id)
  claim if result is some(text) {
    db.report_copies.row(key) is some(row) and row == Private(row.owner, text)
  }

  if not is_moderator(user) or is_author(db, user, (key.0, key.1)) { return none }
  stored = try db.report_copies.get(key)
  stored.read(private_rows.read_as(stored.owner))
}

pub fn check_handles_reports(db: State, user: User, key: PostKey) {
  check_moderator(user)
  if is_author(db, user, key) {
    fail calls.forbidden("Only another moderator can judge your own post.")
  }
}

pub fn is_author(db: State, user: User, key: PostKey) -> Bool {
  db.posts.get(key)?.author_id == user.id
}

// These are the people who may read what's private about a post's removal.
fn is_author_or_moderator(db: State, user: User, key: PostKey) -> Bool {
  is_moderator(user) or is_author(db, user, key)
}

// ## Acting on a post

pub type PostAction = update | report | remove | restore

// Returns the post if the user may do `action` to it. Otherwise the page shows why they may not.
pub fn post(db: State, user: User, key: PostKey, action: PostAction) -> Post {
  saved = saved_post(db, key)
  if refusal(db, user, key, action) is some(reason) { fail calls.forbidden(reason) }
  saved
}

// Any member may quote any post in a thread, but not one that's removed, even if they can read it.
pub fn post_to_quote(db: State, key: PostKey) -> Post {
  saved = saved_post(db, key)
  if db.is_removed(key) {
    fail calls.forbidden("That post has been removed, so it can't be quoted. Drop the quote first.")
  }

  saved
}

const already_overturned = "That removal has already been overturned."

pub fn removal_to_overturn(db: State, user: User, id: Str) -> Removal {
  check_moderator(user)
  removal = saved_removal(db, id)
  if removal.overturned is not none { fail calls.invalid(already_overturned) }
  _ = post(db, user, removal.post, :restore)
  removal
}

// The page offers just these, so it never has a button that the server would refuse.
pub fn allowed_actions(db: State, user: User, key: PostKey) -> List<PostAction> {
  PostAction.all.filter(action => refusal(db, user, key, action) is none)
}

fn refusal(db: State, user: User, key: PostKey, action: PostAction) -> Str? {
  reason =
    reason_to_refuse(action, is_moderator(user), is_author(db, user, key), db.is_removed(key))
  if reason is none and action is :restore { bar_to_conceding(db, user, key) } else { reason }
}

fn bar_to_conceding(db: State, user: User, key: PostKey) -> Str? {
  (id, removal) = try db.removals.find(it => it.standing, key)
  if removal.moderator_id == user.id or not db.has_waiting_appeal(id) { return none }
  "While an appeal waits, only the moderator who removed the post can restore it."
}

// The first row that matches wins.
table reason_to_refuse(
  action: PostAction,
  moderates: Bool,
  wrote_it: Bool,
  is_removed: Bool,
) -> Str? {
  :update             | _     | false | _     => "That isn't your post."
  :update             | _     | _     | true  => "This post has been removed, so it can't be edited."
  :remove or :restore | false | _     | _     => only_moderators
  :report             | _     | true  | _     => "You can't report your own post, but you can edit it."
  :remove or :report  | _     | _     | true  => "This post has already been removed."
  :restore            | _     | _     | false => "This post hasn't been removed."
  :restore            | _     | true  | _     => "Only another moderator can restore your own post."
  _                   | _     | _     | _     => none
}

// ## Appeals

pub fn may_read_appeals(db: State, user: User, key: PostKey) -> Bool {
  is_author_or_moderator(db, user, key)
}

// Returns what was written in an appeal about a post, or none if the user may not read it.
pub fn appeal_text<T: Copy + Owned>(db: State, user: User, key: PostKey, stored: Private<T>) -> T? {
  claim (result is not none)
    == (user.role >= Role.moderator.rank() or db.posts.row(key)?.author_id == user.id)

  if not may_read_appeals(db, user, key) { return none }
  stored.read(private_rows.read_as(stored.owner))
}

// Returns the user's last day to appeal, which may have passed, or none if something else bars
// them.
pub fn may_appeal_until(db: State, user: User, id: Str, removal: Removal) -> Date? {
  if bar_to_appeal(db, user, id, removal) is none {
    db.last_day_to_appeal(id, removal)
  } else {
    none
  }
}

pub fn check_may_appeal(db: State, user: User, id: Str, today: Date) {
  removal = saved_removal(db, id)
  if bar_to_appeal(db, user, id, removal) is some(reason) { fail calls.forbidden(reason) }
  if today > db.last_day_to_appeal(id, removal) {
    fail calls.invalid("The last day to appeal this removal has passed.")
  }
}

fn bar_to_appeal(db: State, user: User, id: Str, removal: Removal) -> Str? {
  if not is_author(db, user, removal.post) { return "Only a post's author can appeal its removal." }
  if removal.moderator_id == user.id { return "You can't appeal a removal that you made." }
  if db.appeals.has(id) { return "You've already appealed this removal." }
  if removal.overturned is not none { return already_overturned }
  none
}

pub fn may_decide(db: State, user: User, key: PostKey) -> Bool {
  is_moderator(user) and db.is_impartial(user.id, key)
}

// Returns the removal if the user may decide an appeal against it.
pub fn removal_to_review(db: State, user: User, id: Str) -> Removal {
  check_moderator(user)
  removal = saved_removal(db, id)
  if not may_decide(db, user, removal.post) {
    fail calls.forbidden("You can't decide an appeal about a post that you wrote or have removed.")
  }

  removal
}
