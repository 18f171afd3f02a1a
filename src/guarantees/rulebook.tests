import ../helpers/calendar { march }
import ../helpers/wordings { be_kind, no_selling }

const only_owner = "only an owner changes the club or its rules"
const fixed_calendar = "the club's calendar never changes"
const settled_wordings = "a wording that has taken effect is never altered"
const weeks_notice = "a rule only changes with a week's notice"
const nothing_back = "calling off a change brings no wording back without a week's notice"
const repeal_kept = "scheduling a wording drops no repeal"

test "only an owner changes the club or its rules" {
  user_id = each("owner", "mo", "ann")
  renamed = Club { ..sample_club(), name: "Diggers" }
  expected = unless(user_id == "owner", only_owner)
  expect broken_by(user_id, db => { db.club = renamed }) == expected
  expect broken_by(user_id, db => db.revisions.remove((3, march(11)))) == expected
}

test "the club's calendar never changes" {
  moved = Club { ..sample_club(), time_zone: "Asia/Tokyo" }
  redated = Club { ..sample_club(), opened_on: march(2) }
  for club in [none, some(moved), some(redated)] {
    expect broken_by("owner", db => { db.club = club }) == fixed_calendar
  }
}

test "a wording that has taken effect is never altered, even on its first day" {
  settled = (1, march(each(1, 10)))
  altered = revision(Wording { title: "Be kind", text: "No jokes." }, announced: 1)
  expect broken_by("owner", db => db.revisions.remove(settled)) == settled_wordings
  expect broken_by("owner", db => db.revisions.put(settled, altered)) == settled_wordings
}

test "a change that nothing cites is settled at the club's midnight" {
  in_tokyo = State { ..sample_state(), club: Club { ..sample_club(), time_zone: "Asia/Tokyo" } }
  (midnight, shift) = (noon_today() + 3h, each(-1ms, 0s))
  expect broken_in(in_tokyo, midnight + shift, "owner", db => db.revisions.remove((3, march(11))))
    == unless(shift < 0s, settled_wordings)
}

test "a cited wording is never altered, even if the clock is set back" {
  now = noon_on(each(2, 9))
  expect broken_in(sample_state(), now, "owner", db => db.revisions.remove((1, march(10))))
    == settled_wordings
}

test "a post settles the changes up to its day, unless that's over a week ahead of the clock" {
  (written, today) = (each(10, 11, 12), each(3, 4, 5, 10))
  var before = sample_state()
  put_post(edit before, 6, "ann", written)
  expect broken_in(before, noon_on(today), "owner", db => db.revisions.remove((3, march(11))))
    == unless((written, today) is (10, _) | (_, 3) | (12, 4), settled_wordings)
}

test "a founding rule needs no notice, but can't start before the forum opens" {
  (is_opening, day) = (each(true, false), each(9, 10))
  broken = broken_in(State {}, noon_today(), "owner", db => {
    if is_opening { db.club = Club { ..sample_club(), opened_on: march(10) } }
    db.revisions.put((1, march(day)), revision(be_kind))
  })

  expect broken == unless(is_opening and day == 10, weeks_notice)
}

test "a rule only changes with a week's notice" {
  (rule, day) = (each(1, 2), each(5, 11, 17, 18, 31))
  expect broken_by("owner", db => db.revisions.put((rule, march(day)), revision(be_kind)))
    == unless(day >= 18, weeks_notice)
}

test "calling off a change brings no wording back without a week's notice" {
  // By then rule 1 has been repealed, there has never been a rule 2, and rule 3 is in force.
  (rule, day, wording) = (each(1, 2, 3), each(12, 17, 18), each(none, some(no_selling)))
  var before = sample_state()
  before.revisions.insert((rule, march(day)), revision(wording, announced: 1))
  expect broken_in(before, noon_today(), "owner", db => db.revisions.remove((rule, march(day))))
    == unless(rule != 3 or day == 18, nothing_back)
}

test "scheduling a wording drops no repeal" {
  var before = sample_state()
  before.revisions.put((3, march(20)), revision(none))
  (wording, day) = (each(none, some(no_selling)), each(19, 20, 21))
  broken = broken_in(before, noon_today(), "owner", db => {
    db.revisions.remove((3, march(20)))
    db.revisions.put((3, march(day)), revision(wording))
  })

  expect broken == unless(wording is none, repeal_kept)
}

test "a notice can't be backdated" {
  backdated = revision(be_kind, announced: 2)
  expect broken_by("owner", db => db.revisions.put((1, march(each(12, 20))), backdated))
    == weeks_notice
}
