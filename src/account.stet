// Joining, signing in, and a user's own account.
import calls { Edit }
import error
import server/backend { Password, Session, User }
import ../share/joining { anyone_may_join }
import ./access
import ./account_mail
import ./characters
import ./state { database, State }

pub type UserName = state.UserName

pub fn name_of(db: State, user_id: Str) -> UserName { db.names.get(user_id) else "A former member" }

pub data Me { name: UserName, is_moderator: Bool, is_owner: Bool }

export query me(user: User, db: State) -> Me {
  Me {
    name: name_of(db, user.id),
    is_moderator: access.is_moderator(user),
    is_owner: access.is_owner(user),
  }
}

// The page calls this twice: the first call mails a code, and the second brings it. Without that, a
// stranger could take someone's address, and be given a role by an owner who goes by it. The
// function that's passed last runs in the transaction that adds the user. It can refuse them or
// save rows.
export mutation join(
  edit session: Session,
  name: UserName,
  email: Text,
  password: Password,
  code: Text?,
) by anyone {
  safe to repeat

  if not anyone_may_join { fail calls.forbidden("You need an invitation to join.") }
  characters.check(email, field: "email")  // Moderators see it under People.
  account_mail.check_can_send()
  backend.sign_up_with_code(edit session, email, password, code, database, (draft, user) => {
    if draft.state.name_problem(user.id, name) is some(problem) { fail error.bad_request(problem) }
    draft.state.names.insert(user.id, name)
  })
}

export mutation sign_in(edit session: Session, email: Text, password: Password) by anyone {
  safe to repeat

  backend.sign_in(edit session, email, password, database)
}

export mutation rename(user: User, edit db: State, change: Edit<UserName>) -> UserName {
  name = change.over(name_of(db, user.id))
  if db.names.get(user.id) == name { return name }  // It may be older than today's checks.
  if db.name_problem(user.id, name) is some(problem) { fail calls.invalid(problem.text()) }
  db.names.put(user.id, name)
  name
}

export mutation change_password(
  edit session: Session,
  user: User,
  old_password: Password,
  new_password: Password,
) {
  backend.change_password(edit session, user, old_password, new_password, database, (_, _) => {})
}
