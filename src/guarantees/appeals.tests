import ../helpers/calendar { march }
import ../helpers/wordings { be_kind }

const own_appeal = "only a post's author appeals, in time, against someone else's standing removal"
const time_kept = "time to appeal is never cut short or revived, and only a moderator renews it"
const appeal_kept = "an appeal is closed at most once, and is never otherwise altered"
const fair_closing = "an appeal is closed by a moderator who may, in their own name"
const true_outcome = "an appeal's outcome is what happens to its removal"
const win_kept = "a post that has won an appeal isn't removed under that rule until it's edited"

fn broken_on_appeal(user_id: Str, make_edit: fn(edit State)) -> Text? {
  broken_in(appealed_state(), noon_today(), user_id, make_edit)
}

test "only a post's author appeals its removal, in their own name" {
  (user_id, signed, id) = (each("ann", "bo", "owner"), each("ann", "bo"), each("3", "4", "9"))
  expect broken_by(user_id, db => db.appeals.put(id, appeal_by(signed)))
    == unless(user_id == "ann" and signed == "ann" and id == "3", own_appeal)
}

test "an appeal is made by the end of the fourteenth day, and isn't backdated" {
  (now, shift) = (march(25).start_of_day() + each(-1ms, 0s), each(-1ms, 0s))
  appeal = Appeal { ..appeal_by("ann"), made_at: now + shift }
  expect broken_in(sample_state(), now, "ann", db => db.appeals.put("3", appeal))
    == unless(time.date(now) == march(24) and shift == 0s, own_appeal)
}

test "an appeal is made by the end of a later last day, if that removal has one" {
  var before = sample_state()
  (id, now) = (each("3", "4"), march(29).start_of_day() + each(-1ms, 0s))
  before.extensions.put(id, Extension { author_id: "ann", last_day: march(28) })
  appeal = Appeal { ..appeal_by("ann"), made_at: now }
  expect broken_in(before, now, "ann", db => db.appeals.put("3", appeal))
    == unless(id == "3" and time.date(now) == march(28), own_appeal)
}

test "only a moderator extends an author's time to appeal, for fourteen days from today" {
  (user_id, author_id, last_day) = (each("ann", "mo"), each("ann", "bo"), each(25, 26, 27))
  extension = Extension { author_id, last_day: march(last_day) }
  expect broken_in(sample_state(), noon_on(12), user_id, db => db.extensions.put("3", extension))
    == unless(user_id == "mo" and author_id == "ann" and last_day == 26, time_kept)
}

test "time to appeal is never cut short, even if the clock is set back" {
  var before = sample_state()
  before.extensions.put("3", Extension { author_id: "ann", last_day: march(28) })
  shorter = Extension { author_id: "ann", last_day: march(26) }
  expect broken_in(before, noon_on(12), "mo", db => db.extensions.put("3", shorter)) == time_kept
  expect broken_in(before, noon_on(12), "mo", db => db.extensions.remove("3")) == time_kept
}

test "time that had run out when its author was disabled is never revived" {
  var before = sample_state()
  disabled_on = each(24, 25)
  before.disabled_at.put("ann", noon_on(disabled_on))
  extension = Extension { author_id: "ann", last_day: march(26).plus_days(14) else never }
  expect broken_in(before, noon_on(26), "mo", db => db.extensions.put("3", extension))
    == unless(disabled_on == 24, time_kept)
}

test "only a moderator records that someone is disabled, and at the time" {
  (user_id, shift) = (each("ann", "mo"), each(-1ms, 0s, 1ms))
  expect broken_by(user_id, db => db.disabled_at.put("ann", noon_today() + shift))
    == unless(user_id == "mo" and shift == 0s, time_kept)
}

test "nobody appeals a removal that they made, or one that has been overturned" {
  var before = sample_state()
  before.removals.put("4", removal_by("mo", 4))
  overturn(edit before, 3, "mo")
  (user_id, id) = each(("ann", "3"), ("mo", "4"))
  expect broken_in(before, noon_today(), user_id, db => db.appeals.put(id, appeal_by(user_id)))
    == own_appeal
}

test "an appeal is never edited or withdrawn" {
  user_id = each("ann", "max", "owner")
  expect broken_on_appeal(user_id, db => db.appeals.remove("3")) == appeal_kept
  expect broken_on_appeal(user_id, db => db.appeals.put("3", appeal_by("ann", "It was a loan.")))
    == appeal_kept
}

test "an appeal doesn't begin closed" {
  closed = Appeal { ..appeal_by("mo"), closing: closing_by("mo", :upheld) }
  expect broken_by("mo", db => db.appeals.put("4", closed)) == own_appeal
}

test "a closed appeal is never reopened, closed again or given another reason" {
  var before = appealed_state()
  upheld = closing_by("mo", :upheld)
  put_closing(edit before, 3, upheld)
  reworded = Closing { ..upheld, reason: Private("mo", Reason("On second thought.")) }
  closing = each(none, some(closing_by("mo", :allowed)), some(reworded))
  expect broken_in(before, noon_today(), "mo", db => put_closing(edit db, 3, closing))
    == appeal_kept
}

test "nobody decides an appeal about a post that they wrote or had ever removed" {
  var before = appealed_state()
  overturned = Overturning { moderator_id: "max", at: noon_today() }
  before.removals.put("earlier", Removal { ..removal_by("owner", 3), overturned })
  (user_id, number) = (each("bo", "mo", "max", "owner"), each(3, 4))
  closing = closing_by(user_id, :upheld)
  expect broken_in(before, noon_today(), user_id, db => put_closing(edit db, number, closing))
    == unless((user_id, number) is ("mo", 3) | ("owner", 4), fair_closing)
}

test "a decision has its maker's name, its time and a reason" {
  proper = closing_by("mo", :upheld)
  closing = each(
    Closing { ..proper, moderator_id: "owner" },
    Closing { ..proper, at: noon_on(9) },
    Closing { ..proper, reason: none },
  )
  expect broken_on_appeal("mo", db => put_closing(edit db, 3, closing)) == fair_closing
}

test "an appeal's outcome is what happens to its removal" {
  outcome = each(AppealOutcome.upheld, :allowed, :rule_changed)
  (is_overturned, new_rule) =
    each<(Bool, Int?)>((false, none), (true, none), (true, some(1)), (true, some(2)))
  var before = appealed_state()
  before.revisions.insert((2, march(10)), revision(be_kind, announced: 1))
  broken = broken_in(before, noon_today(), "mo", db => {
    put_closing(edit db, 3, closing_by("mo", outcome))
    if is_overturned { overturn(edit db, 3, "mo") }
    if new_rule is some(rule) {
      db.removals.put("new", Removal { ..removal_by("mo", 3), cites: (rule, march(10)) })
    }
  })

  expected: Text? = match (outcome, is_overturned, new_rule) {
    (:upheld, false, _) | (:allowed, true, none) | (:rule_changed, _, some(2)) => none
    (:rule_changed, _, some(_)) => win_kept
    else => true_outcome
  }

  expect broken == expected
}

test "only the moderator who made a removal concedes its appeal, by restoring the post" {
  (user_id, is_overturned) = (each("mo", "max", "owner"), each(true, false))
  broken = broken_on_appeal(user_id, db => {
    put_closing(edit db, 3, closing_by(user_id, :conceded))
    if is_overturned { overturn(edit db, 3, user_id) }
  })

  expect broken == if user_id == "max" { unless(is_overturned, true_outcome) } else { fair_closing }
}

test "a removal stands for as long as its appeal waits" {
  user_id = each("mo", "max")
  expect broken_on_appeal(user_id, db => overturn(edit db, 3, user_id)) == true_outcome
}

test "a post that has won an appeal isn't removed under that rule until it's edited" {
  (outcome, is_edited, rule) = (each(AppealOutcome.all), each(true, false), each(1, 2))
  var before = appealed_state()
  before.revisions.insert((2, march(10)), revision(be_kind, announced: 1))
  put_closing(edit before, 3, closing_by("mo", outcome))
  overturn(edit before, 3, "mo")
  if is_edited { edit_as_ann(edit before, 3) }
  removal = Removal { ..removal_by("owner", 3), cites: (rule, march(10)) }
  expect broken_in(before, noon_today(), "owner", db => db.removals.put("new", removal))
    == unless(outcome is :upheld or is_edited or rule == 2, win_kept)
}

test "a win is recorded against the post as it is" {
  broken = broken_on_appeal("mo", db => {
    put_closing(edit db, 3, Closing { ..closing_by("mo", :allowed), post_edited_at: noon_on(9) })
    overturn(edit db, 3, "mo")
  })

  expect broken == win_kept
}
