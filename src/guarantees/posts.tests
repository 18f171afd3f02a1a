import ../helpers/calendar { march }

const only_author = "only its author writes a post, and nobody deletes it"
const threads_stay = "a thread is never deleted, and only a new post moves it in the list"
const in_sight = "every post has its text, and a place in a thread"
const titled = "a thread's first post has a title, and no other post has one"
const day_written = "a post is judged by the day it was last written"
const post_times = "a post shows when it was really written and last edited"

test "only its author writes a post, and nobody deletes it" {
  name = each("ann", "owner")
  expect broken_by("bo", db => put_post(edit db, 6, "bo", 10)) is none
  expect broken_by("bo", db => put_post(edit db, 6, "ann", 10)) == only_author
  expect broken_by("owner", db => put_post(edit db, 1, name, 10)) == only_author
  expect broken_by("owner", db => put_text(edit db, 2, name, "Edited.")) == only_author
  expect broken_by("ann", db => db.posts.remove(("slugs", 2))) == only_author
  expect broken_by("ann", db => db.contents.remove(("slugs", 2))) == only_author
}

test "a post and its text both belong to whoever writes them" {
  (number, author_id, owner) = (each(1, 6), each("ann", "bo"), each("ann", "bo"))
  broken = broken_by("ann", db => {
    write_as_ann(edit db, number)
    alter_post(edit db, number, post => { post.author_id = author_id })
    put_text(edit db, number, owner, "Whose is this?")
  })

  expect broken == unless(author_id == "ann" and owner == "ann", only_author)
  expect broken_by("ann", db => alter_post(edit db, 1, post => { post.author_id = "bo" }))
    == only_author
}

test "nobody deletes a thread, which would take its posts out of sight" {
  expect broken_by(each("ann", "bo", "mo", "owner"), db => db.threads.remove("slugs"))
    == threads_stay
}

test "only a new post starts a thread or moves it in the list, and only to the top" {
  (id, shift) = (each("slugs", "empty"), each(-1h, 0s, 1h))
  moved = Thread { last_post_at: noon_today() + shift }
  expect broken_by("bo", db => db.threads.put(id, moved)) == threads_stay

  with_reply = broken_by("bo", db => {
    put_post(edit db, 6, "bo", 10)
    db.threads.put(id, moved)
  })

  expect with_reply == unless(id == "slugs" and shift == 0s, threads_stay)
}

test "a new post takes the next number in its thread" {
  number = each(-1, 0, 6, 7)
  expect broken_by("bo", db => put_post(edit db, number, "bo", 10)) == unless(number == 6, in_sight)
}

test "a new post needs a thread and a text" {
  (has_thread, has_text) = (each(true, false), each(true, false))
  post = Post { author_id: "bo", written_at: noon_today(), judged_on: march(10) }
  broken = broken_by("bo", db => {
    db.posts.put(("moles", 1), post)
    if has_thread {
      db.threads.put("moles", Thread { last_post_at: noon_today() })
    }

    if has_text {
      db.contents.put(("moles", 1), Private("bo", Content { title: "Moles", body: "Help." }))
    }
  })

  expect broken == unless(has_thread and has_text, in_sight)
}

test "a thread's first post has a title, and no other post has one, whether new or edited" {
  number = each(1, 2, 6)
  title: ThreadTitle? = each(none, some("Snails"))
  broken = broken_by("ann", db => {
    write_as_ann(edit db, number)
    db.contents.put(("slugs", number), Private("ann", Content { title, body: "Hello" }))
  })

  expect broken == unless((number, title) is (1, some(_)) | (2 | 6, none), titled)
}

test "nobody posts before the forum has opened" {
  expect broken_in(State {}, noon_today(), "ann", db => put_post(edit db, 1, "ann", 10))
    == day_written
}

test "a post is judged by the day it was last written" {
  (number, day) = (each(1, 6), each(8, 9, 10, 11))
  broken = broken_by("ann", db => {
    write_as_ann(edit db, number)
    alter_post(edit db, number, post => { post.judged_on = march(day) })
  })

  expect broken == unless(day == 10, day_written)
  expect broken_by("ann", db => put_text(edit db, 1, "ann", "Edited on the quiet.")) == day_written
}

test "a post whose text is the same keeps its day, and isn't marked as edited" {
  (day, edited_at) = (each(9, 10), each(none, some(noon_today())))
  broken = broken_by("ann", db => {
    put_text(edit db, 1, "ann", "Written on March 9.")
    alter_post(edit db, 1, post => { post = Post { ..post, judged_on: march(day), edited_at } })
  })

  expect broken == unless(day == 9 and edited_at is none, day_written)
}

test "a new post shows the time that it's saved, and isn't marked as edited" {
  (written_at, edited_at) =
    (noon_today() + each(-24h, -1ms, 0s, 1ms), each(none, some(noon_today())))
  broken = broken_by("ann", db => {
    put_post(edit db, 6, "ann", 10)
    alter_post(edit db, 6, post => { post = Post { ..post, written_at, edited_at } })
  })

  expect broken == unless(written_at == noon_today() and edited_at is none, post_times)
}

test "a post's time of writing never changes, with an edit or without" {
  (is_edited, written_at) = (each(true, false), noon_on(each(8, 10)))
  broken = broken_by("ann", db => {
    if is_edited { edit_as_ann(edit db, 1) }
    alter_post(edit db, 1, post => { post.written_at = written_at })
  })

  expect broken == post_times
}

test "an edit is marked with its time, even on the day that the post was written" {
  (number, edited_at) = (each(1, 2), each(none, some(noon_on(9)), some(noon_today())))
  broken = broken_by("ann", db => {
    edit_as_ann(edit db, number)
    alter_post(edit db, number, post => { post.edited_at = edited_at })
  })

  expect broken == unless(edited_at == noon_today(), post_times)
}
