// Removing a post under a house rule, and restoring it.
import calls { Seen }
import time { Date }
import server/backend { Tx, User }
import ./access
import ./reports
import ./state { Content, Overturning, Removal, State }

pub type Note = state.Note

// A post as the moderator saw it. If it has been edited since, it may no longer break a rule, or it
// may answer to different ones.
pub data Judged { thread_id: Text, number: Int, content: Content?, judged_on: Date }

// The moderator only names the rule. Which wording that is follows from the post's day.
// allow(mass-assignment): the Content is only compared.
export mutation remove(
  user: User,
  edit db: State,
  edit tx: Tx,
  seen: Seen<Judged>,
  rule: Int,
  note: Note,
) {
  Judged { thread_id, number, .. } = seen.value
  key = (thread_id, number)
  judged_on = access.post(db, user, key, :remove).judged_on
  seen.check_unchanged(
    Judged { thread_id, number, content: access.content(db, user, key), judged_on },
    message: "This post has been edited since you saw it. Read it again before you decide.",
  )

  starts_on = db.start_in_force(rule, judged_on)
    else fail calls.invalid("Rule {rule} wasn't in force on the day that this post is judged by.")
  db.removals.insert(tx.new_id(), Removal {
    post: key,
    judged_on,
    cites: (rule, starts_on),
    note,
    moderator_id: user.id,
    removed_at: tx.now,
  })

  reports.clear(edit db, key)
}

// This takes the removal and not the post, so a late call can't undo a newer removal.
export mutation overturn(user: User, edit db: State, edit tx: Tx, id: Text) {
  var removal = access.removal_to_overturn(db, user, id)
  removal.overturned = Overturning { moderator_id: user.id, at: tx.now }
  db.removals.put(id, removal)
}
