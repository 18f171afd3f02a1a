// Who may see and do what. Queries and mutations ask these functions, and don't test the user
// themselves.
import calls
import server/backend { User }
import server/private_rows
import ./roles { Role }
import ./state { Content, Post, PostKey, State }

// An owner is a moderator too.
pub fn is_moderator(user: User) -> Bool { user.role >= Role.moderator.rank() }
pub fn is_owner(user: User) -> Bool { user.role >= Role.owner.rank() }

pub fn check_owner(user: User) {
  if not is_owner(user) { fail calls.forbidden("Only the club's owner can do that.") }
}

// Every member may read and reply to every thread.
pub fn check_thread(db: State, id: Str) {
  if not db.threads.has(id) { fail calls.not_found("There's no such thread.") }
}

// Returns what a post says, or none if the user may not read it.
pub fn content(db: State, _user: User, key: PostKey) -> Content? {
  stored = try db.contents.get(key)
  stored.read(private_rows.read_as(stored.owner))
}

pub type PostAction = | update

// Returns the post if the user may do `action` to it. Otherwise the page shows why they may not.
pub fn post(db: State, user: User, key: PostKey, action: PostAction) -> Post {
  saved = db.posts.get(key) else fail calls.not_found("There's no such post.")
  if refusal(user, saved, action) is some(reason) { fail calls.forbidden(reason) }
  saved
}

// The page offers just these, so it never has a button that the server would refuse.
pub fn allowed_actions(user: User, saved: Post) -> List<PostAction> {
  PostAction.all.filter(action => refusal(user, saved, action) is none)
}

fn refusal(user: User, saved: Post, action: PostAction) -> Str? {
  is_author = saved.author_id == user.id
  match action {
    :update if not is_author => "That isn't your post."
    else => none
  }
}
