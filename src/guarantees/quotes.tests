const quote_kept = "a quote is saved with its reply, and is never altered or dropped"
const true_quote = "a quote is its author's words, from a post that every member could read"
const quoted_spared = "being quoted doesn't change a post"

fn quote_of(number: Int, author_id: Str, words: Str, has_more: Bool = false) -> Quote {
  Quote { number, excerpt: Private(author_id, Excerpt { words, has_more }), post_edited_at: none }
}

fn first_post_quoted() -> Quote { quote_of(1, "ann", "Written on March 9.") }

fn put_reply(edit db: State, author_id: Str, quote: Quote) {
  put_post(edit db, 6, author_id, 10)
  db.quotes.put(("slugs", 6), quote)
}

test "a quote comes with a new reply, and isn't added to an old one or to none" {
  number = each(2, 6, 7)
  broken = broken_by("ann", db => {
    write_as_ann(edit db, min(number, 6))
    db.quotes.put(("slugs", number), first_post_quoted())
  })

  expect broken == unless(number == 6, quote_kept)
}

test "nobody drops a quote or swaps it, even for a true one" {
  var before = sample_state()
  put_reply(edit before, "bo", first_post_quoted())
  (user_id, other) = (each("ann", "bo", "owner"), quote_of(2, "ann", "Written on March 10."))
  expect broken_in(before, noon_today(), user_id, db => db.quotes.remove(("slugs", 6)))
    == quote_kept
  expect broken_in(before, noon_today(), user_id, db => db.quotes.put(("slugs", 6), other))
    == quote_kept
}

test "a quote is its author's words, from a post that every member could read" {
  expect broken_by("bo", db => put_reply(edit db, "bo", first_post_quoted())) is none
  quote = each(
    quote_of(1, "ann", "I hate beans."),
    quote_of(1, "ann", "Written", has_more: true),
    quote_of(1, "ann", "Written on March 9.", has_more: true),
    quote_of(1, "mo", "Written on March 9."),
    quote_of(2, "ann", "Written on March 9."),
    quote_of(3, "ann", "Written on March 10."),  // This has been removed.
    quote_of(6, "bo", "Written on March 10."),   // This is the reply itself.
    Quote { ..first_post_quoted(), post_edited_at: noon_today() },
  )
  expect broken_by("bo", db => put_reply(edit db, "bo", quote)) == true_quote
}

test "being quoted doesn't change a post, even if it's the writer's own" {
  is_edited = each(true, false)
  broken = broken_by("ann", db => {
    put_reply(edit db, "ann", first_post_quoted())
    if is_edited { edit_as_ann(edit db, 1) }
  })

  expect broken == unless(not is_edited, quoted_spared)
}
