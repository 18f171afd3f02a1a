// Removing a post under a house rule, and restoring it.
import calls { Seen }
import time { Date }
import server/backend { Tx, User }
import ../share/appeal_status { AppealStage }
import ./access
import ./appeal_closing
import ./characters
import ./reports
import ./state { Content, CopyKey, Overturning, PostKey, Removal, ReportKey, State }

pub type Note = state.Note

// A post as the moderator saw it. If it has been edited since, it may no longer break a rule, or it
// may answer to different ones.
pub data Judged { thread_id: Text, number: Int, content: Content?, judged_on: Date }

// The moderator only names the rule. Which wording that is follows from the post's day.
// allow(mass-assignment): the Content is only compared.
export mutation remove(
  user: User,
  edit db: State,
  edit tx: Tx,
  seen: Seen<Judged>,
  rule: Int,
  note: Note,
) {
  spec post = (seen.value.thread_id, seen.value.number)
  spec day = seen.value.judged_on

  // The wording that's cited is the one that the moderator was offered, and chose.
  claim if succeeds {
    any id: Text {
      db.removals.row(id) is some(saved)
        and saved.post == post
        and saved.overturned is none
        and saved.cites.0 == rule
        and db.is_in_force(rule, saved.cites.1, day)
    }
  }

  // Any wording that's offered is accepted, unless the post has been edited or removed meanwhile.
  spec is_as_seen = (old db).posts.row(post)?.judged_on == day
    and access.content(old db, user, post) == seen.value.content
    and not (old db).has_standing_removal(post)
  spec is_offered = not (old db).is_protected(post, rule)
    and any from: Date { (old db).is_in_force(rule, from, day) }
  claim succeeds
    == (access.is_moderator(user) and is_as_seen and is_offered and characters.are_drawable(note))

  // It clears this post's reports and their copies, unless it's the moderator's own, and no others.
  spec clears = (old db).posts.row(post)?.author_id != user.id
  claim if succeeds {
    every key: ReportKey {
      db.reports.row(key)
        == if clears and (key.0, key.1) == post { none } else { (old db).reports.row(key) }
    }
  }

  claim if succeeds {
    every key: CopyKey {
      db.report_copies.row(key)
        == if clears and (key.0, key.1) == post { none } else { (old db).report_copies.row(key) }
    }
  }

  Judged { thread_id, number, .. } = seen.value
  key = (thread_id, number)
  judged_on = access.post(db, user, key, :remove).judged_on
  seen.check_unchanged(
    Judged { thread_id, number, content: access.content(db, user, key), judged_on },
    message: reports.edited_since,
  )

  characters.check(note, field: "note")
  remove_under(user, edit db, edit tx, key, rule, note)

  // A moderator who removes their own post still has to answer to the others for it.
  if not access.is_author(db, user, key) { reports.clear(edit db, key) }
}

pub fn remove_under(user: User, edit db: State, edit tx: Tx, key: PostKey, rule: Int, note: Note) {
  judged_on = db.existing_post(key).judged_on
  starts_on = db.start_in_force(rule, judged_on)
    else fail calls.invalid("Rule {rule} wasn't in force on the day that this post is judged by.")
  if db.ruled_out(key).has(rule) {
    fail calls.invalid("This post won an appeal under rule {rule}, and hasn't been edited since.")
  }

  id = tx.new_id()
  if db.appeals.has(id) { panic("a new id has no appeal") }
  db.removals.insert(id, Removal {
    post: key,
    judged_on,
    cites: (rule, starts_on),
    note,
    moderator_id: user.id,
    removed_at: tx.now,
  })
}

// This takes the removal and not the post, so a late call can't undo a newer removal. `told` is how
// its appeal stood when the moderator was asked to confirm.
export mutation overturn(user: User, edit db: State, edit tx: Tx, id: Text, told: AppealStage) {
  spec appeal = (old db).appeals.row(id)
  claim if succeeds {
    (told is :unappealed) == (appeal is none) and (told is :closed) == (appeal?.closing is not none)
  }

  // Nobody concedes an appeal unless they were told that it's waiting.
  claim if succeeds {
    every key: Text {
      db.appeals.row(key) == (old db).appeals.row(key) or (key == id and told is :waiting)
    }
  }

  access.check_moderator(user)
  appeal_closing.check_stage(db, id, told, is_restoring: true)
  var removal = access.removal_to_overturn(db, user, id)
  removal.overturned = Overturning { moderator_id: user.id, at: tx.now }
  db.removals.put(id, removal)
  if db.has_waiting_appeal(id) { appeal_closing.close(edit db, tx, id, :conceded, none) }
}
