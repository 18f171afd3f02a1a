// An author's appeal against a removal. It goes by that removal's id.
import server/backend { Tx, User }
import server/private_rows { Private }
import ./access
import ./state { Appeal, State }

pub type Grounds = state.Grounds

export mutation add(user: User, edit db: State, edit tx: Tx, id: Text, grounds: Grounds) {
  access.check_may_appeal(db, user, id, db.day_at(tx.now))
  db.appeals.insert(id, Appeal { grounds: Private(user.id, grounds), made_at: tx.now })
}
