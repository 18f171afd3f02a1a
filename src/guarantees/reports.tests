const own_report = "a report is in its maker's name, and only a moderator clears it"
const impartial = "a report is about someone else's post, whose author can't dismiss it"
const copy_kept = "a report has a copy of its post for as long as it waits"
const true_copy = "a copy is what was reported, and its post's author can't alter or clear it"

test "a report is in its maker's name, and only a moderator clears it" {
  user_id = each("ann", "bo", "mo")
  expect broken_by(user_id, db => put_report(edit db, 2, "bo"))
    == unless(user_id == "bo", own_report)
  expect broken_by(user_id, db => db.reports.put(("slugs", 2, user_id), report_by("cy")))
    == own_report
  expect broken_by(user_id, db => clear_reports(edit db, 1)) == unless(user_id == "mo", own_report)
}

test "only its maker replaces a report" {
  user_id = each("bo", "cy", "mo", "owner")
  replacement = report_by(each(user_id, "bo"), "It's fine.")
  expect broken_by(user_id, db => db.reports.put(("slugs", 1, "bo"), replacement))
    == unless(user_id == "bo", own_report)
}

test "a report is about a post that someone else wrote" {
  number = each(1, 5, 9)
  expect broken_by("ann", db => put_report(edit db, number, "ann"))
    == unless(number == 5, impartial)
}

test "a moderator never clears a report about their own post, even by removing the post" {
  (user_id, is_removed) = (each("mo", "max"), each(true, false))
  broken = broken_by(user_id, db => {
    if is_removed { db.removals.put("new", removal_by(user_id, 5)) }
    clear_reports(edit db, 5)
  })

  expect broken == unless(user_id == "max", impartial)
}

test "a new report needs a copy of its post as it is then, and nothing else adds one" {
  (user_id, is_edited, is_copied) = (each("bo", "cy"), each(true, false), each(true, false))
  var before = sample_state()
  if is_edited { edit_as_ann(edit before, 1) }
  broken = broken_in(before, noon_today(), user_id, db => {
    db.reports.put(("slugs", 1, user_id), report_by(user_id, "Very rude."))
    if is_copied {
      db.report_copies.put(("slugs", 1, 2), db.contents.get(("slugs", 1)) else never)
    }
  })

  needs_copy = user_id == "cy" and is_edited
  expect broken == unless(is_copied == needs_copy, if needs_copy { copy_kept } else { true_copy })
}

test "a copy is cleared with its reports, and not before" {
  (clears_report, clears_copy) = (each(true, false), each(true, false))
  broken = broken_by("max", db => {
    if clears_report { db.reports.remove(("slugs", 1, "bo")) }
    if clears_copy { db.report_copies.remove(("slugs", 1, 1)) }
  })

  expect broken == unless(clears_report == clears_copy, copy_kept)
}

test "nobody alters a copy, or makes one up" {
  var before = sample_state()
  edit_as_ann(edit before, 1)
  expect broken_in(before, noon_today(), "cy", db => put_report(edit db, 1, "cy")) == true_copy

  made_up = Private("ann", Content { title: "Slugs", body: "Nice beans." })
  expect broken_by(each("ann", "bo", "owner"), db => db.report_copies.put(("slugs", 1, 1), made_up))
    == true_copy

  beside_a_true_one = broken_by("cy", db => {
    put_report(edit db, 2, "cy")
    db.report_copies.put(("slugs", 2, 2), made_up)
  })

  expect beside_a_true_one == true_copy
}

test "a moderator never clears a copy of their own post, even one that has lost its report" {
  var before = sample_state()
  before.reports.remove(("slugs", 5, "bo"))
  user_id = each("mo", "max")
  expect broken_in(before, noon_today(), user_id, db => clear_reports(edit db, 5))
    == unless(user_id == "max", true_copy)
}
