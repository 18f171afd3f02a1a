// An author's appeal against a removal. It goes by that removal's id.
import calls
import time
import server/backend { Tx, User }
import server/private_rows { Private }
import ./access
import ./account
import ./characters
import ./removals
import ./state { Appeal, AppealOutcome, Closing, Overturning, Removal, State }

pub type Grounds = state.Grounds
pub type Reason = state.Reason

export mutation add(user: User, edit db: State, edit tx: Tx, id: Text, grounds: Grounds) {
  claim succeeds == (is_appealable(old db, user, id, tx.now) and characters.are_drawable(grounds))
  claim if succeeds { db.appeals.row(id)?.grounds == Private(user.id, grounds) }

  access.check_may_appeal(db, user, id, db.day_at(tx.now))
  characters.check(grounds, field: "grounds")
  db.appeals.insert(id, Appeal { grounds: Private(user.id, grounds), made_at: tx.now })
}

spec fn is_appealable(db: State, user: User, id: Text, now: Moment) -> Bool {
  db.removals.row(id) is some(removal)
    and db.posts.row(removal.post)?.author_id == user.id
    and removal.moderator_id != user.id
    and removal.overturned is none
    and db.appeals.row(id) is none
    and (time.days_between(db.day_at(removal.removed_at), db.day_at(now)) <= 14
      or (db.extensions.row(id) is some(extension) and db.day_at(now) <= extension.last_day))
}

pub type Decision = uphold | allow | change_rule(to: Int)

// Neither a removed post nor an appeal can be edited, so this needn't check what the decider saw.
export mutation decide(
  user: User,
  edit db: State,
  edit tx: Tx,
  id: Text,
  decision: Decision,
  reason: Reason,
) {
  claim if succeeds { db.appeals.row(id)?.closing?.outcome != :conceded }

  removal = access.removal_to_review(db, user, id)
  check_waiting(db, id)
  if db.removals.find(it => it.standing, removal.post)?.0 != id {
    panic("a removal stands while its appeal waits")
  }

  if decision == :change_rule(removal.cites.0) {
    fail calls.invalid("Choose a different rule, or uphold the removal.")
  }

  characters.check(reason, field: "reason")
  close(edit db, tx, id, outcome_of(decision), Private(user.id, reason))
  if decision is :uphold { return }

  overturned = Overturning { moderator_id: user.id, at: tx.now }
  db.removals.put(id, Removal { ..removal, overturned })
  if decision is :change_rule(rule) {
    removals.remove_under(user, edit db, edit tx, removal.post, rule, reason)
  }
}

table outcome_of(decision: Decision) -> AppealOutcome {
  :uphold         => :upheld
  :allow          => :allowed
  :change_rule(_) => :rule_changed
}

fn check_waiting(db: State, id: Str) {
  appeal = db.appeals.get(id) else fail calls.invalid("That removal hasn't been appealed.")
  if appeal.closing is some(closing) { fail calls.invalid(news_of(db, closing)) }
}

pub fn news_of(db: State, closing: Closing) -> Text {
  deed = match closing.outcome {
    :upheld => "upheld the removal"
    :allowed => "allowed it"
    :rule_changed => "changed the rule"
    :conceded => "conceded it"
  }

  name = account.name_of(db, closing.moderator_id)
  "This appeal is closed, since {name} has already {deed}."
}

pub fn close(edit db: State, tx: Tx, id: Text, outcome: AppealOutcome, reason: Private<Reason>?) {
  (some(appeal), some(removal)) =
    (db.appeals.get(id), db.removals.get(id)) else panic("only a waiting appeal is closed")
  post_edited_at = db.posts.get(removal.post)?.edited_at
  closing = Closing { outcome, reason, moderator_id: tx.user_id, at: tx.now, post_edited_at }
  db.appeals.put(id, Appeal { ..appeal, closing })
}
