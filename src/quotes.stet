// A reply's quote of an earlier post in its thread.
import calls
import server/backend { User }
import server/private_rows { Private }
import ../share/quoting { Excerpt }
import ./access
import ./account
import ./state { Post, PostKey, Quote, State }

// The post that a writer has chosen to quote, and the words that they were shown.
pub data Answered { number: Int, words: Text }

// The writer's words are only compared. Those that are saved come from the post.
pub fn of_post(db: State, user: User, thread_id: Text, answered: Answered) -> Quote {
  spec key = (thread_id, answered.number)
  claim succeeds
    == (db.posts.has(key)
      and not db.has_standing_removal(key)
      and access.content(db, user, key) is some(saved)
      and quoting.excerpt_of(saved.body).words == answered.words)

  number = answered.number
  post = access.post_to_quote(db, (thread_id, number))
  content = access.content(db, user, (thread_id, number)) else panic("every post has its text")
  excerpt = quoting.excerpt_of(content.body)
  if excerpt.words != answered.words {
    fail calls.invalid("The post that you're quoting has been edited. Read its new words first.")
      .with_code(quoting.words_changed)
  }

  Quote { number, excerpt: Private(post.author_id, excerpt), post_edited_at: post.edited_at }
}

// While the quoted post is removed, only its author and the moderators get an `excerpt`.
pub data ShownQuote {
  number: Int,
  author: Text,
  excerpt: Excerpt?,
  is_edited_since: Bool = false,
  removed_under: Int? = none,  // This is a rule's number.
}

// A removed reply's quote is hidden along with its words.
pub fn in_reply(db: State, user: User, reply: PostKey) -> ShownQuote? {
  claim is_shown_fairly(db, user, reply, result)

  // Nobody is shown words that their author has since changed, without being told so.
  claim if result is some(shown) and shown.excerpt is some(words) and not shown.is_edited_since {
    access.content(db, user, (reply.0, shown.number)) is some(content)
      and quoting.excerpt_of(content.body) == words
  }

  quote = try db.quotes.get(reply)
  if not access.may_read(db, user, reply) { return none }
  quoted = (reply.0, quote.number)
  post = db.existing_post(quoted)
  current = as_it_is(db, user, quoted, post)
  excerpt = access.quoted_words(db, user, reply)

  // Two edits can have the same time, as when the clock is set back, so the words are compared too.
  is_edited_since = post.edited_at != quote.post_edited_at or excerpt != current.excerpt
  ShownQuote { ..current, excerpt, is_edited_since }
}

// Gives a post as it would be shown if it were quoted now.
export query preview(user: User, db: State, thread_id: Text, number: Int) -> ShownQuote {
  claim if succeeds and result.excerpt is not none {
    access.content(db, user, (thread_id, number)) is not none
  }

  key = (thread_id, number)
  as_it_is(db, user, key, access.saved_post(db, key))
}

fn as_it_is(db: State, user: User, key: PostKey, post: Post) -> ShownQuote {
  ShownQuote {
    number: key.1,
    author: account.name_of(db, post.author_id),
    excerpt: access.content(db, user, key).map(content => quoting.excerpt_of(content.body)),
    removed_under: db.removals.find(it => it.standing, key)?.1.cites.0,
  }
}

// ## What's claimed of a quote

// The saved quote is of the post that the writer chose, and has the words that they were shown.
pub spec fn is_as_answered(saved: Quote?, answered: Answered) -> Bool {
  saved is some(quote) and quote.number == answered.number and any has_more: Bool {
    quote.excerpt == Private(quote.excerpt.owner, Excerpt { words: answered.words, has_more })
  }
}

pub spec fn is_shown_fairly(db: State, user: User, reply: PostKey, quote: ShownQuote?) -> Bool {
  saved = db.quotes.row(reply) else return quote is none
  if not access.is_readable(db, user, reply) { return quote is none }
  shown = quote else return false
  quoted = (reply.0, saved.number)
  shown.number == saved.number
    and (shown.is_edited_since or db.posts.row(quoted)?.edited_at == saved.post_edited_at)
    and if shown.excerpt is some(excerpt) {
      access.is_readable(db, user, quoted)
        and saved.excerpt == Private(saved.excerpt.owner, excerpt)
    } else {
      not access.is_readable(db, user, quoted)
    }
}
