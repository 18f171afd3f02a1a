// Members' reports, which wait until a moderator other than the post's author has decided on them.
import calls { Seen }
import server/backend { Tx, User }
import server/private_rows { Private }
import ../share/paging
import ./access
import ./account
import ./roles { Role }
import ./state { Content, PostKey, Report, State }
import ./threads { ShownPost }

pub type Reason = state.Reason

pub data ShownReport { reporter: Text, reason: Text, at: Moment }

// All that a moderator goes by in deciding to keep a post.
pub data Complaint { thread_id: Text, number: Int, content: Content?, reports: List<ShownReport> }

pub data ReportedPost { thread_title: Text, post: ShownPost, complaint: Complaint }

// Gives the post that has waited longest first.
export query waiting(user: User, db: State) -> List<ReportedPost> {
  claim succeeds == (user.role >= Role.moderator.rank())
  claim if succeeds { result.size <= paging.posts_per_page }
  claim if succeeds {
    every item in result { may_hear_of(db, user, item.complaint) }
  }

  access.check_moderator(user)
  reported = complaints(db, user).map(complaint => {
    key = (complaint.thread_id, complaint.number)
    post =
      threads.shown_post(db, user, key, db.posts.get(key) else panic("no post is ever deleted"))
    ReportedPost { thread_title: threads.title_of(db, user, key.0), post, complaint }
  })

  reported.sorted_by(it => it.complaint.reports[0].at)
}

export query waiting_count(user: User, db: State) -> Int {
  claim succeeds and result == complaints(db, user).size

  complaints(db, user).size
}

// Each has at least one report that the user may read.
fn complaints(db: State, user: User) -> List<Complaint> {
  claim every complaint in result { may_hear_of(db, user, complaint) }

  posts = Set.of(db.reports.all().keys().map(((thread_id, number, _)) => (thread_id, number)))
  var found = List<Complaint>()
  for key in posts { found.push(complaint_about(db, user, key)) }
  found.filter(complaint => not complaint.reports.is_empty())
}

spec fn may_hear_of(db: State, user: User, complaint: Complaint) -> Bool {
  user.role >= Role.moderator.rank()
    and db.posts.row((complaint.thread_id, complaint.number))?.author_id != user.id
}

fn complaint_about(db: State, user: User, key: PostKey) -> Complaint {
  claim result.reports.is_empty() or may_hear_of(db, user, result)

  reports = db.reports.all().under(key).values().filter_map(stored => {
    Report { reason, at } = try access.report(db, user, key, stored)
    some(ShownReport { reporter: account.name_of(db, stored.owner), reason, at })
  })

  Complaint {
    thread_id: key.0,
    number: key.1,
    content: access.content(db, user, key),
    reports: reports.sorted_by(report => report.at),
  }
}

// A member's second report of a post replaces their first.
export mutation add(
  user: User,
  edit db: State,
  edit tx: Tx,
  thread_id: Text,
  number: Int,
  reason: Reason,
) {
  _ = access.post(db, user, (thread_id, number), :report)
  db.reports.put((thread_id, number, user.id), Private(user.id, Report { reason, at: tx.now }))
}

pub const edited_since =
  "This post has been edited since you saw it. Read it again before you decide."

// allow(mass-assignment): the Content is only compared.
export mutation dismiss(user: User, edit db: State, seen: Seen<Complaint>) {
  key = (seen.value.thread_id, seen.value.number)
  access.check_handles_reports(db, user, key)
  complaint = complaint_about(db, user, key)
  if complaint.reports.is_empty() {
    fail calls.invalid("Another moderator has already dealt with this.")
  }

  message = if complaint.content == seen.value.content {
    "There's a new report about this post. Read it first."
  } else {
    edited_since
  }

  seen.check_unchanged(complaint, message: message)
  clear(edit db, key)
}

pub fn clear(edit db: State, key: PostKey) { _ = db.reports.remove_range(:under(key)) }
