// The sample data and the helpers with which the tests in guarantees/ break each guarantee on
// purpose. The mutations never do, so nothing else would notice if one were weakened or removed.
// Each test says which guarantee has to refuse the change, so that one can't cover for another.
import ./helpers/calendar { march }
import ./helpers/wordings { be_kind, no_selling }

// Rule 1 has been reworded from March 10, which is today, and is to be repealed from March 11, when
// rule 3 comes in. Ann wrote post 1 on March 9, and 2 and 3 today. Mo wrote 4 and 5. Posts 3 and 4
// have been removed, and Bo has reported 1 and 5.
fn sample_state() -> State {
  var sample = State { club: sample_club() }
  sample.revisions.insert((1, march(1)), revision(be_kind, announced: 1))
  sample.revisions.insert((1, march(10)), revision(no_selling, announced: 1))
  sample.revisions.insert((1, march(11)), revision(none, announced: 1))
  sample.revisions.insert((3, march(11)), revision(be_kind, announced: 1))
  sample.threads.insert("slugs", Thread { last_post_at: march(10).start_of_day() })
  put_post(edit sample, 1, "ann", 9)
  put_post(edit sample, 2, "ann", 10)
  put_post(edit sample, 3, "ann", 10)
  put_post(edit sample, 4, "mo", 10)
  put_post(edit sample, 5, "mo", 10)
  for number in [3, 4] {
    sample.removals.insert("{number}", removal_by("max", number))
  }

  for number in [1, 5] { put_report(edit sample, number, "bo") }

  sample
}

fn report_by(user_id: Str, reason: Reason = "Rude.") -> Private<Report> {
  Private(user_id, Report { reason, at: noon_today() })
}

// These two report a post, and clear its reports, in the proper way.
fn put_report(edit db: State, number: Int, user_id: Text) {
  db.reports.put(("slugs", number, user_id), report_by(user_id))
  if db.contents.get(("slugs", number)) is some(text) {
    db.report_copies.put(("slugs", number, 1), text)
  }
}

fn clear_reports(edit db: State, number: Int) {
  _ = db.reports.remove_range(:under(("slugs", number)))
  _ = db.report_copies.remove_range(:under(("slugs", number)))
}

fn removal_by(moderator_id: Str, number: Int, judged: Int = 10, cited: Int = 10) -> Removal {
  Removal {
    post: ("slugs", number),
    judged_on: march(judged),
    cites: (1, march(cited)),
    note: "",
    moderator_id,
    removed_at: noon_today(),
  }
}

fn overturn(edit db: State, number: Int, moderator_id: Str, shift: Duration = 0s) {
  overturned = Overturning { moderator_id, at: noon_today() + shift }
  db.removals.put("{number}", Removal { ..removal_by("max", number), overturned })
}

fn put_post(edit db: State, number: Int, author_id: Str, day: Int) {
  db.posts.put(("slugs", number), Post {
    author_id,
    written_at: noon_on(day),
    judged_on: march(day),
  })

  put_text(edit db, number, author_id, "Written on March {day}.")
}

// Edits one of Ann's posts in the proper way.
fn edit_as_ann(edit db: State, number: Int) {
  put_text(edit db, number, "ann", "Sorry.")
  alter_post(edit db, number, post => {
    post.edited_at = noon_today()
    post.judged_on = march(10)
  })
}

// Edits Ann's post if there is one with that number, and otherwise adds it.
fn write_as_ann(edit db: State, number: Int) {
  if db.posts.has(("slugs", number)) {
    edit_as_ann(edit db, number)
  } else {
    put_post(edit db, number, "ann", 10)
  }
}

fn alter_post(edit db: State, number: Int, alter: fn(edit Post)) {
  expect db.posts.update(("slugs", number), alter)
}

fn put_text(edit db: State, number: Int, owner: Str, body: PostBody) {
  title: ThreadTitle? = if number == 1 { "Slugs" } else { none }
  db.contents.put(("slugs", number), Private(owner, Content { title, body }))
}

fn appeal_by(user_id: Str, grounds: Grounds = "It was a gift.") -> Appeal {
  Appeal { grounds: Private(user_id, grounds), made_at: noon_today() }
}

// Ann and Mo have appealed Max's removals of their posts.
fn appealed_state() -> State {
  var sample = sample_state()
  sample.appeals.insert("3", appeal_by("ann"))
  sample.appeals.insert("4", appeal_by("mo"))
  sample
}

fn closing_by(moderator_id: Str, outcome: AppealOutcome) -> Closing {
  reason: Private<Reason>? = if outcome is :conceded {
    none
  } else {
    Private(moderator_id, Reason("Fair enough."))
  }

  Closing { outcome, reason, moderator_id, at: noon_today(), post_edited_at: none }
}

fn put_closing(edit db: State, number: Int, closing: Closing?) {
  expect db.appeals.update("{number}", appeal => { appeal.closing = closing })
}

fn sample_club() -> Club {
  Club { name: "Growers", time_zone: "UTC", opened_on: march(1) }
}

fn revision(wording: Wording?, announced: Int = 10) -> Revision {
  Revision { wording, announced_on: march(announced) }
}

fn noon_on(day: Int) -> Moment { march(day).start_of_day() + 12h }
fn noon_today() -> Moment { noon_on(10) }

table role_of(user_id: Str) -> Role {
  "owner"       => :owner
  "mo" or "max" => :moderator
  else          => :member
}

// Returns the name of the first guarantee that the change breaks, or none if it's allowed.
fn broken_by(user_id: Str, make_edit: fn(edit State)) -> Text? {
  broken_in(sample_state(), noon_today(), user_id, make_edit)
}

fn broken_in(before: State, now: Moment, user_id: Str, make_edit: fn(edit State)) -> Text? {
  var after = copy before, tx = saved_state.fake_tx(user_id, now, role_of(user_id).rank())
  make_edit(edit after)
  saved_state.run_rules(before, after, edit tx)
  tx.broken_rule.map(broken => "{broken.text()}")
}

fn unless(is_allowed: Bool, guarantee: Str) -> Text? {
  if is_allowed { none } else { guarantee }
}
