// Reading one thread.
import time { Date }
import server/backend { User }
import ../share/paging
import ./access
import ./account
import ./rulebook { Citation }
import ./state { Content, Post, PostKey, State }

pub type PostAction = access.PostAction

pub data ShownRemoval { id: Text, cited: Citation, moderator: Text, removed_at: Moment, note: Text }

// A removed post has no `content`, except for its author and the moderators.
pub data ShownPost {
  thread_id: Text,
  key number: Int,
  author: Text,
  written_at: Moment,
  edited_at: Moment?,
  judged_on: Date,
  content: Content?,
  removal: ShownRemoval?,
  allowed: List<PostAction>,
}

pub data ThreadPage { title: Text, page: Size, page_count: Size, posts: List<ShownPost> }

// A page that's out of range gives the nearest one.
export query read(user: User, db: State, id: Text, page: Int) -> ThreadPage {
  access.check_thread(db, id)
  page_count = paging.page_of(db.posts.count_under(id))
  shown_page = page.clamp(1, page_count)
  skipped = (shown_page - 1) * paging.posts_per_page
  rows = db.posts.all().under(id).from((id, skipped + 1)).limit(paging.posts_per_page).to_list()
  posts = rows.map(((key, post)) => shown_post(db, user, key, post))
  ThreadPage { title: title_of(db, user, id), page: shown_page, page_count, posts }
}

// Going back to an earlier page doesn't make the later ones unread.
export mutation mark_read(user: User, edit db: State, id: Text, through: Int) {
  access.check_thread(db, id)
  number = min(through, db.posts.count_under(id))
  if number > access.posts_read(db, user, id) { db.bookmarks.put((user.id, id), number) }
}

pub fn title_of(db: State, user: User, thread_id: Text) -> Text {
  if db.removals.find(it => it.standing, (thread_id, 1)) is some((_, removal)) {
    return "Title removed under rule {removal.cites.0}"
  }

  access.content(db, user, (thread_id, 1))?.title else panic("a thread's first post has its title")
}

pub fn shown_post(db: State, user: User, key: PostKey, post: Post) -> ShownPost {
  ShownPost {
    thread_id: key.0,
    number: key.1,
    author: account.name_of(db, post.author_id),
    written_at: post.written_at,
    edited_at: post.edited_at,
    judged_on: post.judged_on,
    content: access.content(db, user, key),
    removal: shown_removal(db, user, key),
    allowed: access.allowed_actions(db, user, key),
  }
}

fn shown_removal(db: State, user: User, key: PostKey) -> ShownRemoval? {
  (id, removal) = try db.removals.find(it => it.standing, key)
  ShownRemoval {
    id,
    cited: rulebook.citation(db, removal.cites.0, removal.cites.1),
    moderator: account.name_of(db, removal.moderator_id),
    removed_at: removal.removed_at,
    note: access.note(db, user, removal),
  }
}
