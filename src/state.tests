// These tests break each guarantee on purpose. The mutations never do, so nothing else would notice
// if one were weakened or removed. Each says which guarantee has to refuse the change, so that one
// can't cover for another.
import ./helpers/calendar { march }
import ./helpers/wordings { be_kind, no_selling }

// Rule 1 has been reworded from March 10, which is today, and is to be repealed from March 11, when
// rule 3 comes in. Ann wrote post 1 on March 9, and 2 and 3 today. Mo wrote 4 and 5. Posts 3 and 4
// have been removed, and Bo has reported 1 and 5.
fn sample_state() -> State {
  var sample = State { club: sample_club() }
  sample.revisions.insert((1, march(1)), revision(be_kind, announced: 1))
  sample.revisions.insert((1, march(10)), revision(no_selling, announced: 1))
  sample.revisions.insert((1, march(11)), revision(none, announced: 1))
  sample.revisions.insert((3, march(11)), revision(be_kind, announced: 1))
  sample.threads.insert("slugs", Thread { last_post_at: march(10).start_of_day() })
  put_post(edit sample, 1, "ann", 9)
  put_post(edit sample, 2, "ann", 10)
  put_post(edit sample, 3, "ann", 10)
  put_post(edit sample, 4, "mo", 10)
  put_post(edit sample, 5, "mo", 10)
  for number in [3, 4] {
    sample.removals.insert("{number}", removal_by("max", number))
  }

  for number in [1, 5] { put_report(edit sample, number, "bo") }

  sample
}

fn report_by(user_id: Str, reason: Reason = "Rude.") -> Private<Report> {
  Private(user_id, Report { reason, at: noon_today() })
}

// These two report a post, and clear its reports, in the proper way.
fn put_report(edit db: State, number: Int, user_id: Text) {
  db.reports.put(("slugs", number, user_id), report_by(user_id))
  if db.contents.get(("slugs", number)) is some(text) {
    db.report_copies.put(("slugs", number, 1), text)
  }
}

fn clear_reports(edit db: State, number: Int) {
  _ = db.reports.remove_range(:under(("slugs", number)))
  _ = db.report_copies.remove_range(:under(("slugs", number)))
}

fn removal_by(moderator_id: Str, number: Int, judged: Int = 10, cited: Int = 10) -> Removal {
  Removal {
    post: ("slugs", number),
    judged_on: march(judged),
    cites: (1, march(cited)),
    note: "",
    moderator_id,
    removed_at: noon_today(),
  }
}

fn overturn(edit db: State, number: Int, moderator_id: Str, shift: Duration = 0s) {
  overturned = Overturning { moderator_id, at: noon_today() + shift }
  db.removals.put("{number}", Removal { ..removal_by("max", number), overturned })
}

fn put_post(edit db: State, number: Int, author_id: Str, day: Int) {
  db.posts.put(("slugs", number), Post {
    author_id,
    written_at: noon_on(day),
    judged_on: march(day),
  })

  put_text(edit db, number, author_id, "Written on March {day}.")
}

// Edits one of Ann's posts in the proper way.
fn edit_post(edit db: State, number: Int) {
  put_text(edit db, number, "ann", "Sorry.")
  alter_post(edit db, number, post => {
    post.edited_at = noon_today()
    post.judged_on = march(10)
  })
}

// Edits Ann's post if there is one with that number, and otherwise adds it.
fn write_as_ann(edit db: State, number: Int) {
  if db.posts.has(("slugs", number)) {
    edit_post(edit db, number)
  } else {
    put_post(edit db, number, "ann", 10)
  }
}

fn alter_post(edit db: State, number: Int, alter: fn(edit Post)) {
  expect db.posts.update(("slugs", number), alter)
}

fn put_text(edit db: State, number: Int, owner: Str, body: PostBody) {
  title: ThreadTitle? = if number == 1 { "Slugs" } else { none }
  db.contents.put(("slugs", number), Private(owner, Content { title, body }))
}

fn sample_club() -> Club {
  Club { name: "Growers", time_zone: "UTC", opened_on: march(1) }
}

fn revision(wording: Wording?, announced: Int = 10) -> Revision {
  Revision { wording, announced_on: march(announced) }
}

fn noon_on(day: Int) -> Moment { march(day).start_of_day() + 12h }
fn noon_today() -> Moment { noon_on(10) }

table role_of(user_id: Str) -> Role {
  "owner"       => :owner
  "mo" or "max" => :moderator
  else          => :member
}

// Returns the name of the first guarantee that the change breaks, or none if it's allowed.
fn broken_by(user_id: Str, make_edit: fn(edit State)) -> Text? {
  broken_in(sample_state(), noon_today(), user_id, make_edit)
}

fn broken_in(before: State, now: Moment, user_id: Str, make_edit: fn(edit State)) -> Text? {
  var after = copy before, tx = saved_state.fake_tx(user_id, now, role_of(user_id).rank())
  make_edit(edit after)
  saved_state.run_rules(before, after, edit tx)
  tx.broken_rule.map(broken => "{broken.text()}")
}

fn unless(is_allowed: Bool, guarantee: Str) -> Text? {
  if is_allowed { none } else { guarantee }
}

const own_name = "only a moderator can set someone else's name"
const distinct_names = "a new name can be told from everyone else's"
const only_owner = "only an owner changes the club or its rules"
const fixed_calendar = "the club's calendar never changes"
const settled_wordings = "a wording that has taken effect is never altered"
const weeks_notice = "a rule only changes with a week's notice"
const nothing_back = "calling off a change brings no wording back without a week's notice"
const repeal_kept = "scheduling a wording drops no repeal"
const only_author = "only its author writes a post, and nobody deletes it"
const threads_stay = "a thread is never deleted, and only a new post moves it in the list"
const in_sight = "every post has its text, and a place in a thread"
const titled = "a thread's first post has a title, and no other post has one"
const day_written = "a post is judged by the day it was last written"
const post_times = "a post shows when it was really written and last edited"
const quote_kept = "a quote is saved with its reply, and is never altered or dropped"
const true_quote = "a quote is its author's words, from a post that every member could read"
const quoted_spared = "being quoted doesn't change a post"
const rules_at_the_time = "a removal cites a wording that was in force on its post's day"
const on_the_record = "only a moderator makes or overturns a removal, which stays on the record"
const removal_times = "a removal shows when it was really made and overturned"
const evidence_kept = "a removed post isn't edited"
const own_appeal = "only a post's author appeals, in time, against someone else's standing removal"
const time_kept = "time to appeal is never cut short or revived, and only a moderator renews it"
const appeal_kept = "an appeal is closed at most once, and is never otherwise altered"
const fair_closing = "an appeal is closed by a moderator who may, in their own name"
const true_outcome = "an appeal's outcome is what happens to its removal"
const win_kept = "a post that has won an appeal isn't removed under that rule until it's edited"
const own_report = "a report is in its maker's name, and only a moderator clears it"
const impartial = "a report is about someone else's post, whose author can't dismiss it"
const copy_kept = "a report has a copy of its post for as long as it waits"
const true_copy = "a copy is what was reported, and its post's author can't alter or clear it"
const fair_share = "nobody adds more than their share of posts or reports"
const drawable = "no new text has a character that's made of more than 32"
const own_bookmark = "nobody marks a thread as read for someone else"

test "only a moderator can set someone else's name" {
  expect broken_by(each("ann", "mo"), db => db.names.put("ann", "Ann")) is none
  expect broken_by("bo", db => db.names.put("ann", "Ann")) == own_name
}

test "only an owner changes the club or its rules" {
  user_id = each("owner", "mo", "ann")
  renamed = Club { ..sample_club(), name: "Diggers" }
  expected = unless(user_id == "owner", only_owner)
  expect broken_by(user_id, db => { db.club = renamed }) == expected
  expect broken_by(user_id, db => db.revisions.remove((3, march(11)))) == expected
}

test "the club's calendar never changes" {
  moved = Club { ..sample_club(), time_zone: "Asia/Tokyo" }
  redated = Club { ..sample_club(), opened_on: march(2) }
  for club in [none, some(moved), some(redated)] {
    expect broken_by("owner", db => { db.club = club }) == fixed_calendar
  }
}

test "a wording that has taken effect is never altered, even on its first day" {
  settled = (1, march(each(1, 10)))
  altered = revision(Wording { title: "Be kind", text: "No jokes." }, announced: 1)
  expect broken_by("owner", db => db.revisions.remove(settled)) == settled_wordings
  expect broken_by("owner", db => db.revisions.put(settled, altered)) == settled_wordings
}

test "a change that nothing cites is settled at the club's midnight" {
  in_tokyo = State { ..sample_state(), club: Club { ..sample_club(), time_zone: "Asia/Tokyo" } }
  (midnight, shift) = (noon_today() + 3h, each(-1ms, 0s))
  expect broken_in(in_tokyo, midnight + shift, "owner", db => db.revisions.remove((3, march(11))))
    == unless(shift < 0s, settled_wordings)
}

test "a cited wording is never altered, even if the clock is set back" {
  now = noon_on(each(2, 9))
  expect broken_in(sample_state(), now, "owner", db => db.revisions.remove((1, march(10))))
    == settled_wordings
}

test "a post settles the changes up to its day, unless that's over a week ahead of the clock" {
  (written, today) = (each(10, 11, 12), each(3, 4, 5, 10))
  var before = sample_state()
  put_post(edit before, 6, "ann", written)
  expect broken_in(before, noon_on(today), "owner", db => db.revisions.remove((3, march(11))))
    == unless((written, today) is (10, _) | (_, 3) | (12, 4), settled_wordings)
}

test "a founding rule needs no notice, but can't start before the forum opens" {
  (is_opening, day) = (each(true, false), each(9, 10))
  broken = broken_in(State {}, noon_today(), "owner", db => {
    if is_opening { db.club = Club { ..sample_club(), opened_on: march(10) } }
    db.revisions.put((1, march(day)), revision(be_kind))
  })

  expect broken == unless(is_opening and day == 10, weeks_notice)
}

test "nobody posts before the forum has opened" {
  expect broken_in(State {}, noon_today(), "ann", db => put_post(edit db, 1, "ann", 10))
    == day_written
}

test "a rule only changes with a week's notice" {
  (rule, day) = (each(1, 2), each(5, 11, 17, 18, 31))
  expect broken_by("owner", db => db.revisions.put((rule, march(day)), revision(be_kind)))
    == unless(day >= 18, weeks_notice)
}

test "calling off a change brings no wording back without a week's notice" {
  // By then rule 1 has been repealed, there has never been a rule 2, and rule 3 is in force.
  (rule, day, wording) = (each(1, 2, 3), each(12, 17, 18), each(none, some(no_selling)))
  var before = sample_state()
  before.revisions.insert((rule, march(day)), revision(wording, announced: 1))
  expect broken_in(before, noon_today(), "owner", db => db.revisions.remove((rule, march(day))))
    == unless(rule != 3 or day == 18, nothing_back)
}

test "scheduling a wording drops no repeal" {
  var before = sample_state()
  before.revisions.put((3, march(20)), revision(none))
  (wording, day) = (each(none, some(no_selling)), each(19, 20, 21))
  broken = broken_in(before, noon_today(), "owner", db => {
    db.revisions.remove((3, march(20)))
    db.revisions.put((3, march(day)), revision(wording))
  })

  expect broken == unless(wording is none, repeal_kept)
}

test "a notice can't be backdated" {
  backdated = revision(be_kind, announced: 2)
  expect broken_by("owner", db => db.revisions.put((1, march(each(12, 20))), backdated))
    == weeks_notice
}

test "only its author writes a post, and nobody deletes it" {
  name = each("ann", "owner")
  expect broken_by("bo", db => put_post(edit db, 6, "bo", 10)) is none
  expect broken_by("bo", db => put_post(edit db, 6, "ann", 10)) == only_author
  expect broken_by("owner", db => put_post(edit db, 1, name, 10)) == only_author
  expect broken_by("owner", db => put_text(edit db, 2, name, "Edited.")) == only_author
  expect broken_by("ann", db => db.posts.remove(("slugs", 2))) == only_author
  expect broken_by("ann", db => db.contents.remove(("slugs", 2))) == only_author
}

test "a post and its text both belong to whoever writes them" {
  (number, author_id, owner) = (each(1, 6), each("ann", "bo"), each("ann", "bo"))
  broken = broken_by("ann", db => {
    write_as_ann(edit db, number)
    alter_post(edit db, number, post => { post.author_id = author_id })
    put_text(edit db, number, owner, "Whose is this?")
  })

  expect broken == unless(author_id == "ann" and owner == "ann", only_author)
  expect broken_by("ann", db => alter_post(edit db, 1, post => { post.author_id = "bo" }))
    == only_author
}

test "nobody deletes a thread, which would take its posts out of sight" {
  expect broken_by(each("ann", "bo", "mo", "owner"), db => db.threads.remove("slugs"))
    == threads_stay
}

test "only a new post starts a thread or moves it in the list, and only to the top" {
  (id, shift) = (each("slugs", "empty"), each(-1h, 0s, 1h))
  moved = Thread { last_post_at: noon_today() + shift }
  expect broken_by("bo", db => db.threads.put(id, moved)) == threads_stay

  with_reply = broken_by("bo", db => {
    put_post(edit db, 6, "bo", 10)
    db.threads.put(id, moved)
  })

  expect with_reply == unless(id == "slugs" and shift == 0s, threads_stay)
}

test "a new post takes the next number in its thread" {
  number = each(-1, 0, 6, 7)
  expect broken_by("bo", db => put_post(edit db, number, "bo", 10)) == unless(number == 6, in_sight)
}

test "a new post needs a thread and a text" {
  (has_thread, has_text) = (each(true, false), each(true, false))
  post = Post { author_id: "bo", written_at: noon_today(), judged_on: march(10) }
  broken = broken_by("bo", db => {
    db.posts.put(("moles", 1), post)
    if has_thread {
      db.threads.put("moles", Thread { last_post_at: noon_today() })
    }

    if has_text {
      db.contents.put(("moles", 1), Private("bo", Content { title: "Moles", body: "Help." }))
    }
  })

  expect broken == unless(has_thread and has_text, in_sight)
}

test "a thread's first post has a title, and no other post has one, whether new or edited" {
  number = each(1, 2, 6)
  title: ThreadTitle? = each(none, some("Snails"))
  broken = broken_by("ann", db => {
    write_as_ann(edit db, number)
    db.contents.put(("slugs", number), Private("ann", Content { title, body: "Hello" }))
  })

  expect broken == unless((number, title) is (1, some(_)) | (2 | 6, none), titled)
}

test "a post is judged by the day it was last written" {
  (number, day) = (each(1, 6), each(8, 9, 10, 11))
  broken = broken_by("ann", db => {
    write_as_ann(edit db, number)
    alter_post(edit db, number, post => { post.judged_on = march(day) })
  })

  expect broken == unless(day == 10, day_written)
  expect broken_by("ann", db => put_text(edit db, 1, "ann", "Edited on the quiet.")) == day_written
}

test "a post whose text is the same keeps its day, and isn't marked as edited" {
  (day, edited_at) = (each(9, 10), each(none, some(noon_today())))
  broken = broken_by("ann", db => {
    put_text(edit db, 1, "ann", "Written on March 9.")
    alter_post(edit db, 1, post => { post = Post { ..post, judged_on: march(day), edited_at } })
  })

  expect broken == unless(day == 9 and edited_at is none, day_written)
}

test "a new post shows the time that it's saved, and isn't marked as edited" {
  (written_at, edited_at) =
    (noon_today() + each(-24h, -1ms, 0s, 1ms), each(none, some(noon_today())))
  broken = broken_by("ann", db => {
    put_post(edit db, 6, "ann", 10)
    alter_post(edit db, 6, post => { post = Post { ..post, written_at, edited_at } })
  })

  expect broken == unless(written_at == noon_today() and edited_at is none, post_times)
}

test "a post's time of writing never changes, with an edit or without" {
  (is_edited, written_at) = (each(true, false), noon_on(each(8, 10)))
  broken = broken_by("ann", db => {
    if is_edited { edit_post(edit db, 1) }
    alter_post(edit db, 1, post => { post.written_at = written_at })
  })

  expect broken == post_times
}

test "an edit is marked with its time, even on the day that the post was written" {
  (number, edited_at) = (each(1, 2), each(none, some(noon_on(9)), some(noon_today())))
  broken = broken_by("ann", db => {
    edit_post(edit db, number)
    alter_post(edit db, number, post => { post.edited_at = edited_at })
  })

  expect broken == unless(edited_at == noon_today(), post_times)
}

test "a removal cites a wording that was in force on its post's day" {
  (number, judged, cited) = (each(1, 2, 9), each(9, 10), each(1, 5, 10, 11))
  expect broken_by("mo", db => db.removals.put("new", removal_by("mo", number, judged, cited)))
    == unless((number, judged, cited) is (1, 9, 1) | (2, 10, 10), rules_at_the_time)
}

test "only a moderator makes or overturns a removal, in their own name" {
  expect broken_by("bo", db => db.removals.put("new", removal_by("bo", 2))) == on_the_record
  expect broken_by("mo", db => db.removals.put("new", removal_by("max", 2))) == on_the_record
  expect broken_by("mo", db => overturn(edit db, 3, "mo")) is none
  expect broken_by("bo", db => overturn(edit db, 3, "bo")) == on_the_record
  expect broken_by("mo", db => overturn(edit db, 3, "max")) == on_the_record
  expect broken_by("mo", db => overturn(edit db, 4, "mo")) == on_the_record
}

test "a removal stays on the record" {
  expect broken_by("owner", db => db.removals.remove("3")) == on_the_record
  expect broken_by("max", db => db.removals.put("3", removal_by("max", 3, cited: 1)))
    == on_the_record
}

test "a removal is overturned once, after it's made, and with nothing else changed" {
  var restored = sample_state()
  overturn(edit restored, 3, "mo")
  expect broken_in(restored, noon_today(), "max", db => overturn(edit db, 3, "max"))
    == on_the_record
  expect broken_in(restored, noon_today(), "max", db => db.removals.put("3", removal_by("max", 3)))
    == on_the_record
  expect broken_by("max", db => overturn(edit db, 2, "max")) == on_the_record

  with_another_wording = broken_by("mo", db => {
    overturn(edit db, 3, "mo")
    _ = db.removals.update("3", removal => { removal.cites = (1, march(1)) })
  })

  expect with_another_wording == on_the_record
}

test "a removal isn't backdated or postdated, and nor is its overturning" {
  shift = each(-24h, -1ms, 0s, 1ms)
  removal = Removal { ..removal_by("mo", 2), removed_at: noon_today() + shift }
  expected = unless(shift == 0s, removal_times)
  expect broken_by("mo", db => db.removals.put("new", removal)) == expected
  expect broken_by("mo", db => overturn(edit db, 3, "mo", shift)) == expected
}

test "a removed post isn't edited" {
  expect broken_by("ann", db => edit_post(edit db, 2)) is none
  expect broken_by("ann", db => edit_post(edit db, 3)) == evidence_kept

  while_removing = broken_by("mo", db => {
    put_text(edit db, 5, "mo", "Sorry.")
    alter_post(edit db, 5, post => { post.edited_at = noon_today() })
    db.removals.put("new", removal_by("mo", 5))
  })

  expect while_removing == evidence_kept
}

test "a report is in its maker's name, and only a moderator clears it" {
  user_id = each("ann", "bo", "mo")
  expect broken_by(user_id, db => put_report(edit db, 2, "bo"))
    == unless(user_id == "bo", own_report)
  expect broken_by(user_id, db => db.reports.put(("slugs", 2, user_id), report_by("cy")))
    == own_report
  expect broken_by(user_id, db => clear_reports(edit db, 1)) == unless(user_id == "mo", own_report)
}

test "only its maker replaces a report" {
  user_id = each("bo", "cy", "mo", "owner")
  replacement = report_by(each(user_id, "bo"), "It's fine.")
  expect broken_by(user_id, db => db.reports.put(("slugs", 1, "bo"), replacement))
    == unless(user_id == "bo", own_report)
}

test "a report is about a post that someone else wrote" {
  number = each(1, 5, 9)
  expect broken_by("ann", db => put_report(edit db, number, "ann"))
    == unless(number == 5, impartial)
}

test "a moderator never clears a report about their own post, even by removing the post" {
  (user_id, is_removed) = (each("mo", "max"), each(true, false))
  broken = broken_by(user_id, db => {
    if is_removed { db.removals.put("new", removal_by(user_id, 5)) }
    clear_reports(edit db, 5)
  })

  expect broken == unless(user_id == "max", impartial)
}

test "a new report needs a copy of its post as it is then, and nothing else adds one" {
  (user_id, is_edited, is_copied) = (each("bo", "cy"), each(true, false), each(true, false))
  var before = sample_state()
  if is_edited { edit_post(edit before, 1) }
  broken = broken_in(before, noon_today(), user_id, db => {
    db.reports.put(("slugs", 1, user_id), report_by(user_id, "Very rude."))
    if is_copied {
      db.report_copies.put(("slugs", 1, 2), db.contents.get(("slugs", 1)) else never)
    }
  })

  needs_copy = user_id == "cy" and is_edited
  expect broken == unless(is_copied == needs_copy, if needs_copy { copy_kept } else { true_copy })
}

test "a copy is cleared with its reports, and not before" {
  (clears_report, clears_copy) = (each(true, false), each(true, false))
  broken = broken_by("max", db => {
    if clears_report { db.reports.remove(("slugs", 1, "bo")) }
    if clears_copy { db.report_copies.remove(("slugs", 1, 1)) }
  })

  expect broken == unless(clears_report == clears_copy, copy_kept)
}

test "nobody alters a copy, or makes one up" {
  var before = sample_state()
  edit_post(edit before, 1)
  expect broken_in(before, noon_today(), "cy", db => put_report(edit db, 1, "cy")) == true_copy

  made_up = Private("ann", Content { title: "Slugs", body: "Nice beans." })
  expect broken_by(each("ann", "bo", "owner"), db => db.report_copies.put(("slugs", 1, 1), made_up))
    == true_copy

  beside_a_true_one = broken_by("cy", db => {
    put_report(edit db, 2, "cy")
    db.report_copies.put(("slugs", 2, 2), made_up)
  })

  expect beside_a_true_one == true_copy
}

test "a moderator never clears a copy of their own post, even one that has lost its report" {
  var before = sample_state()
  before.reports.remove(("slugs", 5, "bo"))
  user_id = each("mo", "max")
  expect broken_in(before, noon_today(), user_id, db => clear_reports(edit db, 5))
    == unless(user_id == "max", true_copy)
}

test "nobody adds more than their share of posts or reports" {
  (posts, reports) = (each(200, 201), each(100, 101))
  var before = sample_state()
  for number in 6..=101 { put_post(edit before, number, "ann", 9) }
  broken = broken_in(before, noon_today(), "cy", db => {
    for index in 0..posts { put_post(edit db, 102 + index, "cy", 10) }
    for number in 1..=reports { put_report(edit db, number, "cy") }
  })

  expect broken == unless(posts == 200 and reports == 100, fair_share)
}

test "nobody marks a thread as read for someone else" {
  expect broken_by("ann", db => db.bookmarks.put(("ann", "slugs"), 2)) is none
  expect broken_by("owner", db => db.bookmarks.put(("ann", "slugs"), 2)) == own_bookmark
}

// ## Quotes

fn quote_of(number: Int, author_id: Str, words: Str, has_more: Bool = false) -> Quote {
  Quote { number, excerpt: Private(author_id, Excerpt { words, has_more }), post_edited_at: none }
}

fn first_post_quoted() -> Quote { quote_of(1, "ann", "Written on March 9.") }

fn put_reply(edit db: State, author_id: Str, quote: Quote) {
  put_post(edit db, 6, author_id, 10)
  db.quotes.put(("slugs", 6), quote)
}

test "a quote comes with a new reply, and isn't added to an old one or to none" {
  number = each(2, 6, 7)
  broken = broken_by("ann", db => {
    write_as_ann(edit db, min(number, 6))
    db.quotes.put(("slugs", number), first_post_quoted())
  })

  expect broken == unless(number == 6, quote_kept)
}

test "nobody drops a quote or swaps it, even for a true one" {
  var before = sample_state()
  put_reply(edit before, "bo", first_post_quoted())
  (user_id, other) = (each("ann", "bo", "owner"), quote_of(2, "ann", "Written on March 10."))
  expect broken_in(before, noon_today(), user_id, db => db.quotes.remove(("slugs", 6)))
    == quote_kept
  expect broken_in(before, noon_today(), user_id, db => db.quotes.put(("slugs", 6), other))
    == quote_kept
}

test "a quote is its author's words, from a post that every member could read" {
  expect broken_by("bo", db => put_reply(edit db, "bo", first_post_quoted())) is none
  quote = each(
    quote_of(1, "ann", "I hate beans."),
    quote_of(1, "ann", "Written", has_more: true),
    quote_of(1, "ann", "Written on March 9.", has_more: true),
    quote_of(1, "mo", "Written on March 9."),
    quote_of(2, "ann", "Written on March 9."),
    quote_of(3, "ann", "Written on March 10."),  // This has been removed.
    quote_of(6, "bo", "Written on March 10."),   // This is the reply itself.
    Quote { ..first_post_quoted(), post_edited_at: noon_today() },
  )
  expect broken_by("bo", db => put_reply(edit db, "bo", quote)) == true_quote
}

test "being quoted doesn't change a post, even if it's the writer's own" {
  is_edited = each(true, false)
  broken = broken_by("ann", db => {
    put_reply(edit db, "ann", first_post_quoted())
    if is_edited { edit_post(edit db, 1) }
  })

  expect broken == unless(not is_edited, quoted_spared)
}

// ## Appeals

fn appeal_by(user_id: Str, grounds: Grounds = "It was a gift.") -> Appeal {
  Appeal { grounds: Private(user_id, grounds), made_at: noon_today() }
}

// Ann and Mo have appealed Max's removals of their posts.
fn appealed_state() -> State {
  var sample = sample_state()
  sample.appeals.insert("3", appeal_by("ann"))
  sample.appeals.insert("4", appeal_by("mo"))
  sample
}

fn broken_on_appeal(user_id: Str, make_edit: fn(edit State)) -> Text? {
  broken_in(appealed_state(), noon_today(), user_id, make_edit)
}

test "only a post's author appeals its removal, in their own name" {
  (user_id, signed, id) = (each("ann", "bo", "owner"), each("ann", "bo"), each("3", "4", "9"))
  expect broken_by(user_id, db => db.appeals.put(id, appeal_by(signed)))
    == unless(user_id == "ann" and signed == "ann" and id == "3", own_appeal)
}

test "an appeal is made by the end of the fourteenth day, and isn't backdated" {
  (now, shift) = (march(25).start_of_day() + each(-1ms, 0s), each(-1ms, 0s))
  appeal = Appeal { ..appeal_by("ann"), made_at: now + shift }
  expect broken_in(sample_state(), now, "ann", db => db.appeals.put("3", appeal))
    == unless(time.date(now) == march(24) and shift == 0s, own_appeal)
}

test "an appeal is made by the end of a later last day, if that removal has one" {
  var before = sample_state()
  (id, now) = (each("3", "4"), march(29).start_of_day() + each(-1ms, 0s))
  before.extensions.put(id, Extension { author_id: "ann", last_day: march(28) })
  appeal = Appeal { ..appeal_by("ann"), made_at: now }
  expect broken_in(before, now, "ann", db => db.appeals.put("3", appeal))
    == unless(id == "3" and time.date(now) == march(28), own_appeal)
}

test "only a moderator extends an author's time to appeal, for fourteen days from today" {
  (user_id, author_id, last_day) = (each("ann", "mo"), each("ann", "bo"), each(25, 26, 27))
  extension = Extension { author_id, last_day: march(last_day) }
  expect broken_in(sample_state(), noon_on(12), user_id, db => db.extensions.put("3", extension))
    == unless(user_id == "mo" and author_id == "ann" and last_day == 26, time_kept)
}

test "time to appeal is never cut short, even if the clock is set back" {
  var before = sample_state()
  before.extensions.put("3", Extension { author_id: "ann", last_day: march(28) })
  shorter = Extension { author_id: "ann", last_day: march(26) }
  expect broken_in(before, noon_on(12), "mo", db => db.extensions.put("3", shorter)) == time_kept
  expect broken_in(before, noon_on(12), "mo", db => db.extensions.remove("3")) == time_kept
}

test "time that had run out when its author was disabled is never revived" {
  var before = sample_state()
  disabled_on = each(24, 25)
  before.disabled_at.put("ann", noon_on(disabled_on))
  extension = Extension { author_id: "ann", last_day: march(26).plus_days(14) else never }
  expect broken_in(before, noon_on(26), "mo", db => db.extensions.put("3", extension))
    == unless(disabled_on == 24, time_kept)
}

test "only a moderator records that someone is disabled, and at the time" {
  (user_id, shift) = (each("ann", "mo"), each(-1ms, 0s, 1ms))
  expect broken_by(user_id, db => db.disabled_at.put("ann", noon_today() + shift))
    == unless(user_id == "mo" and shift == 0s, time_kept)
}

test "nobody appeals a removal that they made, or one that has been overturned" {
  var before = sample_state()
  before.removals.put("4", removal_by("mo", 4))
  overturn(edit before, 3, "mo")
  (user_id, id) = each(("ann", "3"), ("mo", "4"))
  expect broken_in(before, noon_today(), user_id, db => db.appeals.put(id, appeal_by(user_id)))
    == own_appeal
}

test "an appeal is never edited or withdrawn" {
  user_id = each("ann", "max", "owner")
  expect broken_on_appeal(user_id, db => db.appeals.remove("3")) == appeal_kept
  expect broken_on_appeal(user_id, db => db.appeals.put("3", appeal_by("ann", "It was a loan.")))
    == appeal_kept
}

fn closing_by(moderator_id: Str, outcome: AppealOutcome) -> Closing {
  reason: Private<Reason>? = if outcome is :conceded {
    none
  } else {
    Private(moderator_id, Reason("Fair enough."))
  }

  Closing { outcome, reason, moderator_id, at: noon_today(), post_edited_at: none }
}

fn put_closing(edit db: State, number: Int, closing: Closing?) {
  expect db.appeals.update("{number}", appeal => { appeal.closing = closing })
}

test "an appeal doesn't begin closed" {
  closed = Appeal { ..appeal_by("mo"), closing: closing_by("mo", :upheld) }
  expect broken_by("mo", db => db.appeals.put("4", closed)) == own_appeal
}

test "a closed appeal is never reopened, closed again or given another reason" {
  var before = appealed_state()
  upheld = closing_by("mo", :upheld)
  put_closing(edit before, 3, upheld)
  reworded = Closing { ..upheld, reason: Private("mo", Reason("On second thought.")) }
  closing = each(none, some(closing_by("mo", :allowed)), some(reworded))
  expect broken_in(before, noon_today(), "mo", db => put_closing(edit db, 3, closing))
    == appeal_kept
}

test "nobody decides an appeal about a post that they wrote or had ever removed" {
  var before = appealed_state()
  overturned = Overturning { moderator_id: "max", at: noon_today() }
  before.removals.put("earlier", Removal { ..removal_by("owner", 3), overturned })
  (user_id, number) = (each("bo", "mo", "max", "owner"), each(3, 4))
  closing = closing_by(user_id, :upheld)
  expect broken_in(before, noon_today(), user_id, db => put_closing(edit db, number, closing))
    == unless((user_id, number) is ("mo", 3) | ("owner", 4), fair_closing)
}

test "a decision has its maker's name, its time and a reason" {
  proper = closing_by("mo", :upheld)
  closing = each(
    Closing { ..proper, moderator_id: "owner" },
    Closing { ..proper, at: noon_on(9) },
    Closing { ..proper, reason: none },
  )
  expect broken_on_appeal("mo", db => put_closing(edit db, 3, closing)) == fair_closing
}

test "an appeal's outcome is what happens to its removal" {
  outcome = each(AppealOutcome.upheld, :allowed, :rule_changed)
  (is_overturned, new_rule) =
    each<(Bool, Int?)>((false, none), (true, none), (true, some(1)), (true, some(2)))
  var before = appealed_state()
  before.revisions.insert((2, march(10)), revision(be_kind, announced: 1))
  broken = broken_in(before, noon_today(), "mo", db => {
    put_closing(edit db, 3, closing_by("mo", outcome))
    if is_overturned { overturn(edit db, 3, "mo") }
    if new_rule is some(rule) {
      db.removals.put("new", Removal { ..removal_by("mo", 3), cites: (rule, march(10)) })
    }
  })

  expected: Text? = match (outcome, is_overturned, new_rule) {
    (:upheld, false, _) | (:allowed, true, none) | (:rule_changed, _, some(2)) => none
    (:rule_changed, _, some(_)) => win_kept
    else => true_outcome
  }

  expect broken == expected
}

test "only the moderator who made a removal concedes its appeal, by restoring the post" {
  (user_id, is_overturned) = (each("mo", "max", "owner"), each(true, false))
  broken = broken_on_appeal(user_id, db => {
    put_closing(edit db, 3, closing_by(user_id, :conceded))
    if is_overturned { overturn(edit db, 3, user_id) }
  })

  expect broken == if user_id == "max" { unless(is_overturned, true_outcome) } else { fair_closing }
}

test "a removal stands for as long as its appeal waits" {
  user_id = each("mo", "max")
  expect broken_on_appeal(user_id, db => overturn(edit db, 3, user_id)) == true_outcome
}

test "a post that has won an appeal isn't removed under that rule until it's edited" {
  (outcome, is_edited, rule) = (each(AppealOutcome.all), each(true, false), each(1, 2))
  var before = appealed_state()
  before.revisions.insert((2, march(10)), revision(be_kind, announced: 1))
  put_closing(edit before, 3, closing_by("mo", outcome))
  overturn(edit before, 3, "mo")
  if is_edited { edit_post(edit before, 3) }
  removal = Removal { ..removal_by("owner", 3), cites: (rule, march(10)) }
  expect broken_in(before, noon_today(), "owner", db => db.removals.put("new", removal))
    == unless(outcome is :upheld or is_edited or rule == 2, win_kept)
}

test "a win is recorded against the post as it is" {
  broken = broken_on_appeal("mo", db => {
    put_closing(edit db, 3, Closing { ..closing_by("mo", :allowed), post_edited_at: noon_on(9) })
    overturn(edit db, 3, "mo")
  })

  expect broken == win_kept
}

// ## New text

type TextPlace =
  | club
  | name
  | rule_title
  | rule_text
  | title
  | body
  | report
  | note
  | grounds
  | reason

test "no new text has a character that's made of more than 32" {
  (place, parts) = (each(TextPlace.all), each(32, 33))
  text = "a" + "\u{301}".repeat(parts - 1)
  var before = appealed_state()
  before.appeals.remove("4")
  writer = match place {
    :title | :body => "ann"
    :grounds => "mo"
    else => "owner"
  }

  broken = broken_in(before, noon_today(), writer, db => match place {
    :club => { db.club = Club { ..sample_club(), name: text } }
    :name => db.names.put(writer, text)
    :rule_title => db.revisions.put((2, march(18)), revision(Wording { ..be_kind, title: text }))
    :rule_text => db.revisions.put((2, march(18)), revision(Wording { ..be_kind, text }))
    :title => {
      edit_post(edit db, 1)
      db.contents.put(("slugs", 1), Private(writer, Content { title: text, body: "Sorry." }))
    }
    :body => {
      edit_post(edit db, 2)
      put_text(edit db, 2, writer, text)
    }
    :report => db.reports.put(("slugs", 1, writer), report_by(writer, text))
    :note => db.removals.put("2", Removal { ..removal_by(writer, 2), note: text })
    :grounds => db.appeals.put("4", appeal_by(writer, text))
    :reason => put_closing(edit db, 3, Closing {
      ..closing_by(writer, :upheld),
      reason: Private(writer, Reason(text)),
    })
  })

  expect broken == unless(parts == 32, drawable)
}
