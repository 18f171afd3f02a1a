// What the server saves. Rows are held in memory, and each change is synced to a log on disk before
// the reply is sent. guarantees.stet has what every change has to keep true.
part appeal_facts
part appeal_time
part in_force
part names
part guarantees
part guarantees/rulebook
part guarantees/posts
part guarantees/quotes
part guarantees/removals
part guarantees/appeals
part guarantees/reports
part guarantees/text
part guarantees/members

import error
import json { Json }
import time { Date }
import tzdata
import unicode
import server/members
import server/private_rows { Private }
import server/saved_state
import server/store
import ../share/appeal_status { AppealOutcome }
import ../share/notice
import ../share/quoting { Excerpt }
import ./characters
import ./roles { Role }

// A form shows the message that follows each `where`.
pub type UserName = Text
  where not it.is_blank() and it.char_count() <= 100, "Enter a name of up to 100 characters."

// ## The club

pub type ClubName = Text
  where not it.is_blank() and it.char_count() <= 40, "Enter a name of up to 40 characters."

pub data Club { name: ClubName, time_zone: Text, opened_on: Date }

// ## House rules

pub type RuleTitle = Text
  where not it.is_blank() and it.char_count() <= 60, "Enter a title of up to 60 characters."

pub type RuleText = Text
  where not it.is_blank() and it.char_count() <= 1_000, "Word the rule in up to 1,000 characters."

pub data Wording { title: RuleTitle, text: RuleText }

// A rule's number, and the day that one of its revisions starts on.
pub type RevisionKey = (Int, Date)

// What a rule says from one day until its next revision starts. A repeal has no wording. No last
// day is saved, so two wordings can't overlap, and adding one doesn't touch the one before it.
pub data Revision { wording: Wording?, announced_on: Date }

// ## Threads

pub type ThreadTitle = Text
  where not it.is_blank() and it.char_count() <= 120, "Enter a title of up to 120 characters."

pub type PostBody = Text
  where not it.is_blank() and it.char_count() <= 10_000, "Write a post of up to 10,000 characters."

pub data Thread { last_post_at: Moment }
pub data ThreadIndexes { activity: store.Index<Moment> }

pub ThreadIndexes is store.Indexes<Text, Thread> {
  fn add_keys(edit self, _id: Text, thread: Thread) { @activity.add(thread.last_post_at) }
}

// A thread's id, and the number of a post in it, counted from 1.
pub type PostKey = (Text, Int)

// `judged_on` is the club's date when the post was written or last edited.
pub data Post { author_id: Text, written_at: Moment, edited_at: Moment? = none, judged_on: Date }

// No post is ever deleted, so without a limit one member could fill the server for good.
pub const most_posts_a_day = 200

pub data PostIndexes { author_and_day: store.Index<(Text, Date)> }

pub PostIndexes is store.Indexes<PostKey, Post> {
  fn add_keys(edit self, _key: PostKey, post: Post) {
    @author_and_day.add((post.author_id, post.judged_on))
  }
}

// A thread's title is part of its first post, so it's edited and judged along with that.
pub data Content { title: ThreadTitle?, body: PostBody }

pub Content is Json

// What a reply quotes. `number` is that of the quoted post, which is in the reply's own thread. The
// excerpt belongs to that post's author, and `post_edited_at` is its `edited_at` when it was
// quoted.
pub data Quote { number: Int, excerpt: Private<Excerpt>, post_edited_at: Moment? }

// ## Removals

pub type Note = Text where it.char_count() <= 500, "Keep the note to 500 characters."

pub data Overturning { moderator_id: Text, at: Moment }

// `judged_on` is the post's day when it was removed. A restored post can be edited, which moves its
// own.
pub data Removal {
  post: PostKey,
  judged_on: Date,
  cites: RevisionKey,
  note: Note,
  moderator_id: Text,
  removed_at: Moment,
  overturned: Overturning? = none,
}

pub data RemovalIndexes {
  post: store.Index<PostKey>,
  standing: store.Index<PostKey>,
  cites: store.Index<RevisionKey>,
}

pub RemovalIndexes is store.Indexes<Text, Removal> {
  fn add_keys(edit self, _id: Text, removal: Removal) {
    @post.add(removal.post)
    if removal.overturned is none { @standing.add_unique(removal.post) }
    @cites.add(removal.cites)
  }
}

// ## Appeals

pub type Grounds = Text
  where not it.is_blank() and it.char_count() <= 1_000, "Give grounds of up to 1,000 characters."

pub data Closing {
  outcome: AppealOutcome,
  reason: Private<Reason>?,  // Only a concession has none.
  moderator_id: Text,
  at: Moment,

  // The post's `edited_at` then, which a later edit changes unless it's saved with the same time.
  // That can happen if the clock is set back by under a minute, since the store's time then stands
  // still until it has caught up.
  post_edited_at: Moment?,
}

// The grounds and the reason each belong to whoever wrote them. Only access.appeal_text can look
// inside them. An appeal waits for as long as it has no closing.
pub data Appeal { grounds: Private<Grounds>, made_at: Moment, closing: Closing? = none }

pub data AppealIndexes { author: store.Index<Text>, waiting_since: store.Index<Moment> }

pub AppealIndexes is store.Indexes<Text, Appeal> {
  fn add_keys(edit self, _id: Text, appeal: Appeal) {
    @author.add(appeal.grounds.owner)
    if appeal.closing is none { @waiting_since.add(appeal.made_at) }
  }
}

// A later last day to appeal a removal, which its post's author was given on being enabled.
pub data Extension { author_id: Text, last_day: Date }
pub data ExtensionIndexes { author: store.Index<Text> }

pub ExtensionIndexes is store.Indexes<Text, Extension> {
  fn add_keys(edit self, _id: Text, extension: Extension) { @author.add(extension.author_id) }
}

// ## Reports

pub type Reason = Text
  where not it.is_blank() and it.char_count() <= 500, "Give a reason of up to 500 characters."

// A post's key, and the id of the member who reported it.
pub type ReportKey = (Text, Int, Text)

pub data Report { reason: Reason, at: Moment }

// This keeps one member from burying everyone else's reports.
pub const most_reports_waiting = 100

pub data ReportIndexes { maker: store.Index<Text> }

pub ReportIndexes is store.Indexes<ReportKey, Private<Report>> {
  fn add_keys(edit self, key: ReportKey, _report: Private<Report>) { @maker.add(key.2) }
}

// A post's key, and the number of one of its copies, counted from 1 in the order they were made.
pub type CopyKey = (Text, Int, Int)

// ## The store

pub type State {
  // This is none until an owner opens the forum.
  pub club: Club? = none,

  // By user id. Others are shown these, and not email addresses.
  pub names: store.Table<Text, UserName> = store.Table(),
  pub revisions: store.Table<RevisionKey, Revision> = store.Table(),
  pub threads: store.Table<Text, Thread, store.InMemory, ThreadIndexes> = store.Table(),
  pub posts: store.Table<PostKey, Post, store.InMemory, PostIndexes> = store.Table(),
  pub removals: store.Table<Text, Removal, store.InMemory, RemovalIndexes> = store.Table(),

  // By the id of the removal, so that each can only be appealed once.
  pub appeals: store.Table<Text, Appeal, store.InMemory, AppealIndexes> = store.Table(),

  // By the id of the removal.
  pub extensions: store.Table<Text, Extension, store.InMemory, ExtensionIndexes> = store.Table(),

  // By user id, for those who are disabled now. Anyone who was disabled before there was this table
  // has no row, and counts as disabled since the forum opened.
  pub disabled_at: store.Table<Text, Moment> = store.Table(),

  // By user id and thread id, the number of the last post that they've been shown.
  pub bookmarks: store.Table<(Text, Text), Int> = store.Table(),

  // Each belongs to its post's author. Only access.content can look inside one.
  pub contents: store.Table<PostKey, Private<Content>> = store.Table(),

  // By the key of the reply. These are apart from its Content, all of which its author may edit.
  // Only access.quoted_words can look inside an excerpt.
  pub quotes: store.Table<PostKey, Quote> = store.Table(),

  // Each belongs to whoever made it. Only access.report can look inside one.
  pub reports: store.Table<ReportKey, Private<Report>, store.InMemory, ReportIndexes> =
    store.Table(),

  // What each post said when it was reported. Reports of the same title and text share one copy.
  // Only access.report_copy can look inside one, and never for its post's author.
  pub report_copies: store.Table<CopyKey, Private<Content>> = store.Table(),
}

pub State is store.Tables

// This is for a key that came from another row. One from a caller goes through access.stet.
pub fn State.existing_post(self, key: PostKey) -> Post {
  @posts.get(key) else panic("no post is ever deleted")
}

// A post is removed for as long as it has a removal that hasn't been overturned.
pub spec fn State.has_standing_removal(self, post: PostKey) -> Bool {
  any id: Text {
    @removals.row(id) is some(removal) and removal.post == post and removal.overturned is none
  }
}

pub fn State.is_removed(self, post: PostKey) -> Bool {
  claim result == @has_standing_removal(post)

  @removals.count_by(it => it.standing, post) > 0
}

pub fn State.is_cited(self, revision: RevisionKey) -> Bool {
  claim result == any id: Text { @removals.row(id)?.cites == revision }

  @removals.count_by(it => it.cites, revision) > 0
}

// Counts the posts that a member wrote or last edited on that day.
pub fn State.posts_by(self, user_id: Text, day: Date) -> Int {
  @posts.count_by(it => it.author_and_day, (user_id, day))
}

pub fn State.reports_by(self, user_id: Str) -> Int { @reports.count_by(it => it.maker, user_id) }

// Whether a post's reports have a copy of it as it is now.
pub fn State.has_current_copy(self, post: PostKey) -> Bool {
  claim result == any number: Int {
    @report_copies.row((post.0, post.1, number)) is some(kept) and @contents.row(post) == kept
  }

  current = @contents.get(post) else return false
  @report_copies.all().under(post).any(row => row.value() == current)
}

// Returns the date on the club's calendar, which is the same for every member wherever they are.
pub fn State.day_at(self, at: Moment) -> Date { date_in_zone(@club?.time_zone else "UTC", at) }

fn date_in_zone(time_zone: Str, at: Moment) -> Date {
  zone = tzdata.load(time_zone) else panic("the time zone was checked when the forum opened")
  zone.to_local(at).date
}

pub const database = saved_state.Database<State>.new()

// Users sign in with an email address that they've shown is theirs. Their session is in a cookie.
pub const store_options: saved_state.Options = saved_state.Options {
  members: members.Options {
    token_transport: :cookie,
    names: :confirmed_emails,
    top_role: Role.owner.rank(),  // This lets an owner who leaves be removed by another.
  },
}
