// An appeal as a reader is shown it.
import time { Date }
import server/backend { User }
import ./access
import ./state { PostKey, State }

pub data ShownAppeal { made_on: Date, grounds: Text }

// Returns the appeal against one of a post's removals, if there is one and the user may read it.
pub fn in_full(db: State, user: User, id: Str, post: PostKey) -> ShownAppeal? {
  appeal = try db.appeals.get(id)
  grounds = try access.appeal_text(db, user, post, appeal.grounds)
  ShownAppeal { made_on: db.day_at(appeal.made_at), grounds }
}
