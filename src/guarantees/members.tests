const own_name = "only a moderator can set someone else's name"
const fair_share = "nobody adds more than their share of posts or reports"
const own_bookmark = "nobody marks a thread as read for someone else"

test "nobody adds more than their share of posts or reports" {
  (posts, reports) = (each(200, 201), each(100, 101))
  var before = sample_state()
  for number in 6..=101 { put_post(edit before, number, "ann", 9) }
  broken = broken_in(before, noon_today(), "cy", db => {
    for index in 0..posts { put_post(edit db, 102 + index, "cy", 10) }
    for number in 1..=reports { put_report(edit db, number, "cy") }
  })

  expect broken == unless(posts == 200 and reports == 100, fair_share)
}

test "only a moderator can set someone else's name" {
  expect broken_by(each("ann", "mo"), db => db.names.put("ann", "Ann")) is none
  expect broken_by("bo", db => db.names.put("ann", "Ann")) == own_name
}

test "nobody marks a thread as read for someone else" {
  expect broken_by("ann", db => db.bookmarks.put(("ann", "slugs"), 2)) is none
  expect broken_by("owner", db => db.bookmarks.put(("ann", "slugs"), 2)) == own_bookmark
}
