// The appeals that are waiting, and that a moderator may decide.
import server/backend { User }
import ../share/paging
import ./access
import ./roles { Role }
import ./state { PostKey, State }
import ./threads { ShownPost }

// A removal stands while its appeal waits, so the post has both.
pub data AppealedPost { key id: Text, thread_title: Text, post: ShownPost }

// Gives the longest wait first. A page that's out of range gives the nearest one.
export query waiting(user: User, db: State, page: Int) -> List<AppealedPost> {
  claim succeeds == (user.role >= Role.moderator.rank())
  claim if succeeds { result.size <= 30 }
  claim if succeeds {
    every item in result { waits_for(db, user, item.id) }
  }

  access.check_moderator(user)
  queue = waiting_ids(db, user)
  paging.nearest(page, queue.size).cut(queue).map(id => {
    key = appealed_post(db, id)
    AppealedPost {
      id,
      thread_title: threads.title_of(db, user, key.0),
      post: threads.shown_post(db, user, key, db.existing_post(key)),
    }
  })
}

export query waiting_count(user: User, db: State) -> Int {
  claim succeeds and result == waiting_ids(db, user).size

  waiting_ids(db, user).size
}

fn waiting_ids(db: State, user: User) -> List<Text> {
  claim every id: Text { result.has(id) == waits_for(db, user, id) }

  // Every open page asks for the count after each save, and most of them are members'.
  if not access.is_moderator(user) { return [] }
  ids = db.appeals.all_by(it => it.waiting_since).keys()
  ids.filter(id => access.may_decide(db, user, appealed_post(db, id)))
}

fn appealed_post(db: State, id: Str) -> PostKey {
  db.removals.get(id)?.post else panic("no removal is ever deleted")
}

spec fn waits_for(db: State, user: User, id: Text) -> Bool {
  db.appeals.row(id) is some(appeal)
    and appeal.closing is none
    and db.removals.row(id) is some(removal)
    and user.role >= Role.moderator.rank()
    and db.is_impartial(user.id, removal.post)
}
