import ../helpers/calendar { march }

const rules_at_the_time = "a removal cites a wording that was in force on its post's day"
const on_the_record = "only a moderator makes or overturns a removal, which stays on the record"
const removal_times = "a removal shows when it was really made and overturned"
const evidence_kept = "a removed post isn't edited"

test "a removal cites a wording that was in force on its post's day" {
  (number, judged, cited) = (each(1, 2, 9), each(9, 10), each(1, 5, 10, 11))
  expect broken_by("mo", db => db.removals.put("new", removal_by("mo", number, judged, cited)))
    == unless((number, judged, cited) is (1, 9, 1) | (2, 10, 10), rules_at_the_time)
}

test "only a moderator makes or overturns a removal, in their own name" {
  expect broken_by("bo", db => db.removals.put("new", removal_by("bo", 2))) == on_the_record
  expect broken_by("mo", db => db.removals.put("new", removal_by("max", 2))) == on_the_record
  expect broken_by("mo", db => overturn(edit db, 3, "mo")) is none
  expect broken_by("bo", db => overturn(edit db, 3, "bo")) == on_the_record
  expect broken_by("mo", db => overturn(edit db, 3, "max")) == on_the_record
  expect broken_by("mo", db => overturn(edit db, 4, "mo")) == on_the_record
}

test "a removal stays on the record" {
  expect broken_by("owner", db => db.removals.remove("3")) == on_the_record
  expect broken_by("max", db => db.removals.put("3", removal_by("max", 3, cited: 1)))
    == on_the_record
}

test "a removal is overturned once, after it's made, and with nothing else changed" {
  var restored = sample_state()
  overturn(edit restored, 3, "mo")
  expect broken_in(restored, noon_today(), "max", db => overturn(edit db, 3, "max"))
    == on_the_record
  expect broken_in(restored, noon_today(), "max", db => db.removals.put("3", removal_by("max", 3)))
    == on_the_record
  expect broken_by("max", db => overturn(edit db, 2, "max")) == on_the_record

  with_another_wording = broken_by("mo", db => {
    overturn(edit db, 3, "mo")
    _ = db.removals.update("3", removal => { removal.cites = (1, march(1)) })
  })

  expect with_another_wording == on_the_record
}

test "a removal isn't backdated or postdated, and nor is its overturning" {
  shift = each(-24h, -1ms, 0s, 1ms)
  removal = Removal { ..removal_by("mo", 2), removed_at: noon_today() + shift }
  expected = unless(shift == 0s, removal_times)
  expect broken_by("mo", db => db.removals.put("new", removal)) == expected
  expect broken_by("mo", db => overturn(edit db, 3, "mo", shift)) == expected
}

test "a removed post isn't edited" {
  expect broken_by("ann", db => edit_as_ann(edit db, 2)) is none
  expect broken_by("ann", db => edit_as_ann(edit db, 3)) == evidence_kept

  while_removing = broken_by("mo", db => {
    put_text(edit db, 5, "mo", "Sorry.")
    alter_post(edit db, 5, post => { post.edited_at = noon_today() })
    db.removals.put("new", removal_by("mo", 5))
  })

  expect while_removing == evidence_kept
}
