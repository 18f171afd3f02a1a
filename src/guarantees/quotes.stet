// The guarantees about quotes.
part of state

fn guard_quotes(before: State, after: State, edit tx: saved_state.Tx) {
  kept_quotes = tx.keeps_rule(
    "a quote is saved with its reply, and is never altered or dropped",
    keeps_quotes(before, after),
  )
  proved require kept_quotes

  kept_quotes_true = tx.keeps_rule(
    "a quote is its author's words, from a post that every member could read",
    quotes_truly(before, after),
  )
  proved require kept_quotes_true

  kept_quoted_posts =
    tx.keeps_rule("being quoted doesn't change a post", spares_quoted_posts(before, after))
  proved require kept_quoted_posts
}

fn keeps_quotes(before: State, after: State) -> Bool {
  after.quotes.all_changes(before.quotes, (reply, old_quote, _) => {
    old_quote is none and not before.posts.has(reply) and after.posts.has(reply)
  })
}

fn quotes_truly(before: State, after: State) -> Bool {
  after.quotes.all_changes(before.quotes, ((thread_id, _), _, new_quote) => {
    quote = new_quote else return true
    quoted = (thread_id, quote.number)
    (some(post), some(content)) =
      (before.posts.get(quoted), opened(before.contents.get(quoted))) else return false
    quote.excerpt == Private(post.author_id, quoting.excerpt_of(content.body))
      and quote.post_edited_at == post.edited_at
      and not before.is_removed(quoted)
  })
}

// The other guarantees would let a post change if it's the writer's own that's quoted.
fn spares_quoted_posts(before: State, after: State) -> Bool {
  after.quotes.all_changes(before.quotes, ((thread_id, _), _, new_quote) => {
    quote = new_quote else return true
    quoted = (thread_id, quote.number)
    after.posts.get(quoted) == before.posts.get(quoted)
      and after.contents.get(quoted) == before.contents.get(quoted)
  })
}
