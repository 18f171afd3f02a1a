// An author's appeal against a removal. It goes by that removal's id.
import calls
import time
import server/backend { Tx, User }
import server/private_rows { Private }
import ../share/appeal_status { AppealOutcome }
import ./access
import ./appeal_closing
import ./characters
import ./removals
import ./state { Appeal, Overturning, Removal, State }

pub type Grounds = state.Grounds
pub type Reason = state.Reason

export mutation add(user: User, edit db: State, edit tx: Tx, id: Text, grounds: Grounds) {
  claim succeeds == (is_appealable(old db, user, id, tx.now) and characters.are_drawable(grounds))
  claim if succeeds { db.appeals.row(id)?.grounds == Private(user.id, grounds) }

  access.check_may_appeal(db, user, id, db.day_at(tx.now))
  characters.check(grounds, field: "grounds")
  db.appeals.insert(id, Appeal { grounds: Private(user.id, grounds), made_at: tx.now })
}

spec fn is_appealable(db: State, user: User, id: Text, now: Moment) -> Bool {
  db.removals.row(id) is some(removal)
    and db.posts.row(removal.post)?.author_id == user.id
    and removal.moderator_id != user.id
    and removal.overturned is none
    and db.appeals.row(id) is none
    and (time.days_between(db.day_at(removal.removed_at), db.day_at(now)) <= 14
      or (db.extensions.row(id) is some(extension) and db.day_at(now) <= extension.last_day))
}

pub type Decision = uphold | allow | change_rule(to: Int)

// Neither a removed post nor an appeal can be edited, so this needn't check what the decider saw.
export mutation decide(
  user: User,
  edit db: State,
  edit tx: Tx,
  id: Text,
  decision: Decision,
  reason: Reason,
) {
  claim if succeeds { db.appeals.row(id)?.closing?.outcome != :conceded }

  removal = access.removal_to_review(db, user, id)
  appeal_closing.check_stage(db, id, :waiting)
  if db.removals.find(it => it.standing, removal.post)?.0 != id {
    panic("a removal stands while its appeal waits")
  }

  if decision == :change_rule(removal.cites.0) {
    fail calls.invalid("Choose a different rule, or uphold the removal.")
  }

  characters.check(reason, field: "reason")
  appeal_closing.close(edit db, tx, id, outcome_of(decision), Private(user.id, reason))
  if decision is :uphold { return }

  overturned = Overturning { moderator_id: user.id, at: tx.now }
  db.removals.put(id, Removal { ..removal, overturned })
  if decision is :change_rule(rule) {
    removals.remove_under(user, edit db, edit tx, removal.post, rule, reason)
  }
}

table outcome_of(decision: Decision) -> AppealOutcome {
  :uphold         => :upheld
  :allow          => :allowed
  :change_rule(_) => :rule_changed
}
