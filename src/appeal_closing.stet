// What deciding an appeal and restoring its post have in common, since either can close it.
import calls
import server/backend { Tx }
import server/private_rows { Private }
import ../share/appeal_status { AppealOutcome, AppealStage }
import ./account
import ./shown_appeals
import ./state { Appeal, Closing, Reason, State }

// Refuses unless the appeal is at the `expected` stage, and says what has become of it. Only a
// restore can expect that it isn't waiting.
pub fn check_stage(db: State, id: Str, expected: AppealStage, is_restoring: Bool = false) {
  saved = db.appeals.get(id)
  status = saved.map(it => shown_appeals.status(db, it))
  if appeal_status.stage_of(status) == expected { return }

  appeal = saved else fail calls.invalid("That removal hasn't been appealed.")
  if status is some(:closed(outcome, moderator, _)) {
    news = "This appeal is closed, since {moderator} has already {deed(outcome)}."
    fail calls.invalid(if is_restoring { "Nothing was restored. {news}" } else { news })
  }

  author = account.name_of(db, appeal.grounds.owner)
  fail calls.invalid("Nothing was restored, since {author} has now appealed this removal.")
}

table deed(outcome: AppealOutcome) -> Str {
  :upheld       => "upheld the removal"
  :allowed      => "allowed it"
  :rule_changed => "changed the rule"
  :conceded     => "conceded it"
}

pub fn close(edit db: State, tx: Tx, id: Text, outcome: AppealOutcome, reason: Private<Reason>?) {
  (some(appeal), some(removal)) =
    (db.appeals.get(id), db.removals.get(id)) else panic("only a waiting appeal is closed")
  post_edited_at = db.posts.get(removal.post)?.edited_at
  closing = Closing { outcome, reason, moderator_id: tx.user_id, at: tx.now, post_edited_at }
  db.appeals.put(id, Appeal { ..appeal, closing })
}
