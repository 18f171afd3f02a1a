// The list of threads.
import server/backend { User }
import ./access
import ./account
import ./state { State }
import ./threads

pub data ListedThread {
  key id: Text,
  title: Text,
  is_title_removed: Bool,
  started_by: Text,
  post_count: Int,
  posts_read: Int,
  last_author: Text,
  last_post_at: Moment,
}

// `next` is what to pass as `cursor` for the following page, if there is one.
pub data ThreadList { threads: List<ListedThread>, next: Text? }

const threads_per_page = 25

// Gives the thread with the newest post first.
export query latest(user: User, db: State, cursor: Text) -> ThreadList {
  newest_first = db.threads.all_by(it => it.activity).reversed()
  page = newest_first.page(cursor, threads_per_page, (id, _) => some(listed(db, user, id)))
  ThreadList { threads: page.items, next: page.next }
}

fn listed(db: State, user: User, id: Text) -> ListedThread {
  post_count = db.posts.count_under(id)
  (some(first), some(last)) = (db.posts.get((id, 1)), db.posts.get((id, post_count)))
    else panic("a thread's posts are numbered from 1, with no gaps")

  ListedThread {
    id,
    title: threads.title_of(db, user, id),
    is_title_removed: db.is_removed((id, 1)),
    started_by: account.name_of(db, first.author_id),
    post_count,
    posts_read: access.posts_read(db, user, id),
    last_author: account.name_of(db, last.author_id),
    last_post_at: last.written_at,
  }
}
