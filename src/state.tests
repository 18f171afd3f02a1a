// These tests break each guarantee on purpose. The mutations never do, so nothing else would notice
// if one were weakened or removed.
import ./club { be_kind, march, no_selling }

// Rule 1 has been reworded from March 10, which is today, and is to be repealed from March 11.
// Ann posted on March 9 and twice on March 10, and her third post has been removed. So has Mo's.
fn sample_state() -> State {
  var sample = State { club: sample_club() }
  sample.revisions.insert((1, march(1)), revision(be_kind, announced: 1))
  sample.revisions.insert((1, march(10)), revision(no_selling, announced: 1))
  sample.revisions.insert((1, march(11)), revision(none, announced: 1))
  put_post(edit sample, 1, "ann", 9)
  put_post(edit sample, 2, "ann", 10)
  put_post(edit sample, 3, "ann", 10)
  put_post(edit sample, 4, "mo", 10)
  for number in [3, 4] {
    sample.removals.insert("{number}", removal_by("max", number))
  }

  sample.reports.insert(("slugs", 1, "bo"), report_by_bo())
  sample
}

fn report_by_bo() -> Private<Report> { Private("bo", Report { reason: "Rude.", at: noon_today() }) }

fn removal_by(moderator_id: Str, number: Int, judged: Int = 10, cited: Int = 10) -> Removal {
  Removal {
    post: ("slugs", number),
    judged_on: march(judged),
    cites: (1, march(cited)),
    note: "",
    moderator_id,
    removed_at: noon_today(),
  }
}

fn overturn(edit db: State, number: Int, moderator_id: Str) {
  overturned = Overturning { moderator_id, at: noon_today() }
  db.removals.put("{number}", Removal { ..removal_by("max", number), overturned })
}

fn put_post(edit db: State, number: Int, author_id: Str, day: Int) {
  db.posts.put(("slugs", number), Post {
    author_id,
    written_at: noon_today(),
    judged_on: march(day),
  })

  put_text(edit db, number, author_id, "Written on March {day}.")
}

fn put_text(edit db: State, number: Int, owner: Str, body: PostBody) {
  db.contents.put(("slugs", number), Private(owner, Content { title: none, body }))
}

fn sample_club() -> Club {
  Club { name: "Growers", time_zone: "UTC", opened_on: march(1) }
}

fn revision(wording: Wording?, announced: Int = 10) -> Revision {
  Revision { wording, announced_on: march(announced) }
}

fn noon_today() -> Moment { march(10).start_of_day() + 12h }

table role_of(user_id: Str) -> Role {
  "owner"       => :owner
  "mo" or "max" => :moderator
  else          => :member
}

fn is_allowed(user_id: Str, make_edit: fn(edit State)) -> Bool {
  before = sample_state()
  var after = copy before, tx = saved_state.fake_tx(user_id, noon_today(), role_of(user_id).rank())
  make_edit(edit after)
  saved_state.run_rules(before, after, edit tx)
  tx.broken_rule is none
}

test "only a moderator can set someone else's name" {
  expect is_allowed(each("ann", "mo"), db => db.names.put("ann", "Ann"))
  expect not is_allowed("bo", db => db.names.put("ann", "Ann"))
}

test "only an owner changes the club or its rules" {
  user_id = each("owner", "mo", "ann")
  renamed = Club { ..sample_club(), name: "Diggers" }
  expect is_allowed(user_id, db => { db.club = renamed }) == (user_id == "owner")
  expect is_allowed(user_id, db => db.revisions.remove((1, march(11)))) == (user_id == "owner")
}

test "the club's calendar never changes" {
  expect not is_allowed("owner", db => { db.club = none })
  expect not is_allowed("owner", db => {
    db.club = Club { ..sample_club(), time_zone: "Asia/Tokyo" }
  })

  expect not is_allowed("owner", db => { db.club = Club { ..sample_club(), opened_on: march(2) } })
}

test "a wording that has taken effect is never altered, even on its first day" {
  settled = (1, march(each(1, 10)))
  altered = revision(Wording { title: "Be kind", text: "No jokes." }, announced: 1)
  expect not is_allowed("owner", db => db.revisions.remove(settled))
  expect not is_allowed("owner", db => db.revisions.put(settled, altered))
}

test "a rule only changes with a week's notice" {
  (rule, day) = (each(1, 2), each(5, 11, 17, 18, 31))
  expect is_allowed("owner", db => db.revisions.put((rule, march(day)), revision(be_kind)))
    == (day >= 18)
}

test "a notice can't be backdated" {
  backdated = revision(be_kind, announced: 2)
  expect not is_allowed("owner", db => db.revisions.put((1, march(each(12, 20))), backdated))
}

test "a wording is in force from its first day until the next revision's" {
  db = sample_state()
  starts = [1, 9, 10, 11, 31].map(day => db.start_in_force(1, march(day))?.day)
  expect starts == [some(1), some(1), some(10), none, none]
  expect db.start_in_force(1, Date { year: 2027, month: 2, day: 28 }) is none
  expect db.start_in_force(2, march(10)) is none
}

test "only its author writes a post, and nobody deletes it" {
  expect is_allowed("bo", db => put_post(edit db, 9, "bo", 10))
  expect not is_allowed("bo", db => put_post(edit db, 9, "ann", 10))
  expect not is_allowed("owner", db => put_post(edit db, 1, each("ann", "owner"), 10))
  expect not is_allowed("owner", db => put_text(edit db, 2, each("ann", "owner"), "Edited."))
  expect not is_allowed("ann", db => db.posts.remove(("slugs", 2)))
  expect not is_allowed("ann", db => db.contents.remove(("slugs", 2)))
}

test "a post is judged by the day it was last written" {
  (number, day) = (each(1, 9), each(8, 10, 11))
  expect is_allowed("ann", db => put_post(edit db, number, "ann", day)) == (day == 10)
  expect not is_allowed("ann", db => put_text(edit db, 1, "ann", "Edited on the quiet."))
}

test "a removal cites a wording that was in force on its post's day" {
  (number, judged, cited) = (each(1, 2, 9), each(9, 10), each(1, 5, 10, 11))
  expect is_allowed("mo", db => db.removals.put("new", removal_by("mo", number, judged, cited)))
    == ((number, judged, cited) is (1, 9, 1) | (2, 10, 10))
}

test "only a moderator makes or overturns a removal, in their own name" {
  expect not is_allowed("bo", db => db.removals.put("new", removal_by("bo", 2)))
  expect not is_allowed("mo", db => db.removals.put("new", removal_by("max", 2)))
  expect is_allowed("mo", db => overturn(edit db, 3, "mo"))
  expect not is_allowed("bo", db => overturn(edit db, 3, "bo"))
  expect not is_allowed("mo", db => overturn(edit db, 3, "max"))
  expect not is_allowed("mo", db => overturn(edit db, 4, "mo"))
}

test "a removal stays on the record" {
  expect not is_allowed("owner", db => db.removals.remove("3"))
  expect not is_allowed("max", db => db.removals.put("3", removal_by("max", 3, cited: 1)))
}

test "a removed post isn't edited" {
  expect is_allowed("ann", db => put_text(edit db, 2, "ann", "Sorry."))
  expect not is_allowed("ann", db => put_text(edit db, 3, "ann", "Sorry."))
}

test "a report is in its maker's name, and only a moderator clears it" {
  user_id = each("ann", "bo", "mo")
  expect is_allowed(user_id, db => db.reports.put(("slugs", 2, "bo"), report_by_bo()))
    == (user_id == "bo")
  expect is_allowed(user_id, db => db.reports.remove(("slugs", 1, "bo"))) == (user_id == "mo")
}

test "nobody marks a thread as read for someone else" {
  expect is_allowed("ann", db => db.bookmarks.put(("ann", "slugs"), 2))
  expect not is_allowed("owner", db => db.bookmarks.put(("ann", "slugs"), 2))
}
