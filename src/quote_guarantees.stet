// The guarantees about quotes, which guarantees.stet holds every change to.
part of state

fn keeps_quotes(before: State, after: State) -> Bool {
  after.quotes.all_changes(before.quotes, (reply, old_quote, _) => {
    old_quote is none and not before.posts.has(reply) and after.posts.has(reply)
  })
}

fn quotes_truly(before: State, after: State) -> Bool {
  after.quotes.all_changes(before.quotes, ((thread_id, _), _, new_quote) => {
    quote = new_quote else return true
    quoted = (thread_id, quote.number)
    (some(post), some(stored)) =
      (before.posts.get(quoted), before.contents.get(quoted)) else return false
    content = stored.read(private_rows.read_as(stored.owner)) else return false
    quote.excerpt == Private(post.author_id, quoting.excerpt_of(content.body))
      and quote.post_edited_at == post.edited_at
      and not before.is_removed(quoted)
  })
}

// The other guarantees would let a post change if it's the writer's own that's quoted.
fn spares_quoted_posts(before: State, after: State) -> Bool {
  after.quotes.all_changes(before.quotes, ((thread_id, _), _, new_quote) => {
    quote = new_quote else return true
    quoted = (thread_id, quote.number)
    after.posts.get(quoted) == before.posts.get(quoted)
      and after.contents.get(quoted) == before.contents.get(quoted)
  })
}
