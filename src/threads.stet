// Reading one thread.
import time { Date }
import server/backend { User }
import server/private_rows { Private }
import ../share/paging { Page }
import ./access
import ./account
import ./quotes { ShownQuote }
import ./roles { Role }
import ./rulebook { Citation }
import ./shown_appeals { ShownAppeal }
import ./state { Content, Post, PostKey, Removal, State }

pub type PostAction = access.PostAction

pub data ShownRemoval {
  id: Text,
  cited: Citation,
  moderator: Text,
  removed_at: Moment,
  note: Text,
  last_day_to_appeal: Date?,  // This is for an author who hasn't appealed, and it may have passed.
  appeal: ShownAppeal?,
}

// A removed post has no `content` or `quote`, except for its author and the moderators.
pub data ShownPost {
  thread_id: Text,
  key number: Int,
  author: Text,
  author_id: Text,
  written_at: Moment,
  edited_at: Moment?,
  judged_on: Date,
  content: Content?,
  quote: ShownQuote?,
  removal: ShownRemoval?,
  allowed: List<PostAction>,
  ruled_out: List<Int>,  // The rules that a won appeal protects it from.
}

pub data ThreadPage { title: Text, page: Size, page_count: Size, posts: List<ShownPost> }

// A page that's out of range gives the nearest one.
export query read(user: User, db: State, id: Text, page: Int) -> ThreadPage {
  claim succeeds == db.threads.has(id)
  claim if succeeds { result.posts.size <= paging.posts_per_page }
  claim if succeeds {
    every shown in result.posts { is_shown_fairly(db, user, (id, shown.number), shown) }
  }

  access.check_thread(db, id)
  Page { number, count, skipped, per_page } = paging.nearest(page, db.posts.count_under(id))
  rows = db.posts.all().under(id).from((id, skipped + 1)).limit(per_page).to_list()
  posts = rows.map(((key, post)) => shown_post(db, user, key, post))
  ThreadPage { title: title_of(db, user, id), page: number, page_count: count, posts }
}

// Going back to an earlier page doesn't make the later ones unread.
export mutation mark_read(user: User, edit db: State, id: Text, through: Int) {
  access.check_thread(db, id)
  number = min(through, db.posts.count_under(id))
  if number > access.posts_read(db, user, id) { db.bookmarks.put((user.id, id), number) }
}

pub fn title_of(db: State, user: User, thread_id: Text) -> Text {
  if db.removals.find(it => it.standing, (thread_id, 1)) is some((_, removal)) {
    return "Title removed under rule {removal.cites.0}"
  }

  access.content(db, user, (thread_id, 1))?.title else panic("a thread's first post has its title")
}

pub fn shown_post(db: State, user: User, key: PostKey, post: Post) -> ShownPost {
  proved require db.posts.row(key) == post
  claim result.number == key.1 and is_shown_fairly(db, user, key, result)

  ShownPost {
    thread_id: key.0,
    number: key.1,
    author: account.name_of(db, post.author_id),
    author_id: post.author_id,
    written_at: post.written_at,
    edited_at: post.edited_at,
    judged_on: post.judged_on,
    content: access.content(db, user, key),
    quote: quotes.in_reply(db, user, key),
    removal: shown_removal(db, user, key),
    allowed: access.allowed_actions(db, user, key),
    ruled_out: db.ruled_out(key),
  }
}

fn shown_removal(db: State, user: User, key: PostKey) -> ShownRemoval? {
  claim (result is not none) == db.has_standing_removal(key)

  (id, removal) = try db.removals.find(it => it.standing, key)
  notice_of(db, user, id, removal)
}

pub fn notice_of(db: State, user: User, id: Text, removal: Removal) -> ShownRemoval {
  ShownRemoval {
    id,
    cited: rulebook.citation(db, removal.cites.0, removal.cites.1),
    moderator: account.name_of(db, removal.moderator_id),
    removed_at: removal.removed_at,
    note: access.note(db, user, removal),
    last_day_to_appeal: access.may_appeal_until(db, user, id, removal),
    appeal: shown_appeals.in_full(db, user, id, removal.post),
  }
}

// ## What a post has to show

// A post has its saved dates, and either its text or a notice of why it was removed.
spec fn is_shown_fairly(db: State, user: User, key: PostKey, shown: ShownPost) -> Bool {
  post = db.posts.row(key) else return false
  is_moderator = user.role >= Role.moderator.rank()
  shown.written_at == post.written_at
    and shown.edited_at == post.edited_at
    and shown.judged_on == post.judged_on
    and quotes.is_shown_fairly(db, user, key, shown.quote)
    and if shown.removal is some(notice) {
      gives_cited_wording(db, key, notice)
        and (is_moderator or db.contents.row(key)?.owner == user.id or shown.content is none)
        and (is_moderator or post.author_id == user.id or notice.note == "")
        and (is_moderator or post.author_id == user.id or notice.appeal is none)
    } else {
      not db.has_standing_removal(key) and is_saved_text(db, key, shown.content)
    }
}

spec fn is_saved_text(db: State, key: PostKey, content: Content?) -> Bool {
  saved = db.contents.row(key) else return content is none
  content is some(text) and saved == Private(saved.owner, text)
}

spec fn gives_cited_wording(db: State, key: PostKey, notice: ShownRemoval) -> Bool {
  db.removals.row(notice.id) is some(removal)
    and removal.post == key
    and removal.overturned is none
    and removal.cites == (notice.cited.rule, notice.cited.starts_on)
    and db.revisions.row(removal.cites)?.wording == notice.cited.wording
}
