// Members' reports, which wait until a moderator other than the post's author has decided on them.
import calls { Seen }
import server/backend { Tx, User }
import server/private_rows { Private }
import ../share/paging
import ./access
import ./account
import ./characters
import ./roles { Role }
import ./state { Content, CopyKey, PostKey, Report, State, most_reports_waiting }
import ./threads { ShownPost }

pub type Reason = state.Reason

pub data ShownReport { reporter: Text, reason: Text, at: Moment }

// All that a moderator goes by in deciding to keep a post.
pub data Complaint { thread_id: Text, number: Int, content: Content?, reports: List<ShownReport> }

// What a post said when it was reported, where that differs from what it says now.
pub data CopyPage { contents: List<Content>, page_count: Size }

// A post can have a long copy for each member, so one reply can't hold them all.
const copies_per_page = 3

// This has the first page of copies. They aren't in the complaint, which the page has to send back.
pub data ReportedPost {
  thread_title: Text,
  post: ShownPost,
  complaint: Complaint,
  copies: CopyPage,
}

// Gives the post that has waited longest first. A page that's out of range gives the nearest one.
export query waiting(user: User, db: State, page: Int) -> List<ReportedPost> {
  claim succeeds == (user.role >= Role.moderator.rank())
  claim if succeeds { result.size <= paging.posts_per_page }
  claim if succeeds {
    every item in result {
      may_hear_of(db, user, (item.complaint.thread_id, item.complaint.number))
        and item.copies.contents.size <= copies_per_page
    }
  }

  access.check_moderator(user)
  queue = reported_posts(db, user).map(key => (reports_about(db, user, key)[0].at, key)).sorted()
  paging.nearest(page, queue.size).cut(queue).map(((_, key)) => {
    post = threads.shown_post(db, user, key, db.existing_post(key))
    complaint = complaint_about(db, user, key)
    ReportedPost {
      thread_title: threads.title_of(db, user, key.0),
      post,
      complaint,
      copies: copies_of(db, user, key, 1),
    }
  })
}

export query waiting_count(user: User, db: State) -> Int {
  claim succeeds and result == reported_posts(db, user).size

  reported_posts(db, user).size
}

// Every open page runs this after each save, so it doesn't read the reports or the posts' texts.
fn reported_posts(db: State, user: User) -> List<PostKey> {
  claim every key in result { may_hear_of(db, user, key) }

  var keys = List<PostKey>()
  if not access.is_moderator(user) { return keys }
  for (thread_id, number, _) in db.reports.all().keys() {
    if keys.last() != (thread_id, number) { keys.push((thread_id, number)) }
  }

  keys.filter(key => not access.is_author(db, user, key))
}

spec fn may_hear_of(db: State, user: User, key: PostKey) -> Bool {
  user.role >= Role.moderator.rank() and db.posts.row(key)?.author_id != user.id
}

fn complaint_about(db: State, user: User, key: PostKey) -> Complaint {
  Complaint {
    thread_id: key.0,
    number: key.1,
    content: access.content(db, user, key),
    reports: reports_about(db, user, key),
  }
}

// Returns the oldest first.
fn reports_about(db: State, user: User, key: PostKey) -> List<ShownReport> {
  reports = db.reports.all().under(key).values().filter_map(stored => {
    Report { reason, at } = try access.report(db, user, key, stored)
    some(ShownReport { reporter: account.name_of(db, stored.owner), reason, at })
  })

  reports.sorted_by(report => report.at)
}

// Gives the oldest first. A page that's out of range gives the nearest one.
export query copies(user: User, db: State, thread_id: Text, number: Int, page: Int) -> CopyPage {
  claim succeeds == may_hear_of(db, user, (thread_id, number))
  claim if succeeds { result.contents.size <= copies_per_page }

  access.check_handles_reports(db, user, (thread_id, number))
  copies_of(db, user, (thread_id, number), page)
}

fn copies_of(db: State, user: User, post: PostKey, page: Int) -> CopyPage {
  claim result.contents.size <= copies_per_page

  current = db.contents.get(post)
  var differing = List<CopyKey>()
  for row in db.report_copies.all().under(post) {
    if current != row.value() { differing.push(row.key()) }
  }

  shown = paging.nearest(page, differing.size, per_page: copies_per_page)
  contents = shown.cut(differing).filter_map(key => access.report_copy(db, user, key))
  CopyPage { contents, page_count: shown.count }
}

// A member's second report of a post replaces their first, but keeps its copy.
export mutation add(
  user: User,
  edit db: State,
  edit tx: Tx,
  thread_id: Text,
  number: Int,
  reason: Reason,
) {
  _ = access.post(db, user, (thread_id, number), :report)
  characters.check(reason, field: "reason")
  key = (thread_id, number, user.id)
  is_new = not db.reports.has(key)
  if is_new and db.reports_by(user.id) >= most_reports_waiting {
    fail calls.invalid(
      "You have {most_reports_waiting} reports waiting. Let the moderators catch up first."
    )
  }

  db.reports.put(key, Private(user.id, Report { reason, at: tx.now }))
  if is_new { keep_copy(edit db, (thread_id, number)) }
}

fn keep_copy(edit db: State, post: PostKey) {
  if db.has_current_copy(post) { return }
  content = db.contents.get(post) else panic("every post has its text")
  db.report_copies.insert((post.0, post.1, db.report_copies.count_under(post) + 1), content)
}

pub const edited_since =
  "This post has been edited since you saw it. Read it again before you decide."

// allow(mass-assignment): the Content is only compared.
export mutation dismiss(user: User, edit db: State, seen: Seen<Complaint>) {
  key = (seen.value.thread_id, seen.value.number)
  access.check_handles_reports(db, user, key)
  complaint = complaint_about(db, user, key)
  if complaint.reports.is_empty() {
    fail calls.invalid("Another moderator has already dealt with this.")
  }

  message = if complaint.content == seen.value.content {
    "There's a new report about this post. Read it first."
  } else {
    edited_since
  }

  seen.check_unchanged(complaint, message: message)
  clear(edit db, key)
}

pub fn clear(edit db: State, key: PostKey) {
  _ = db.reports.remove_range(:under(key))
  _ = db.report_copies.remove_range(:under(key))
}
