// A reply's quote of an earlier post in its thread.
import calls
import server/backend { User }
import server/private_rows { Private }
import ../share/quoting
import ./access
import ./state { Quote, State }

// The post that a writer has chosen to quote, and the words that they were shown.
pub data Answered { number: Int, words: Text }

// The writer's words are only compared. Those that are saved come from the post.
pub fn of_post(db: State, user: User, thread_id: Text, answered: Answered) -> Quote {
  number = answered.number
  post = access.post_to_quote(db, (thread_id, number))
  content = access.content(db, user, (thread_id, number)) else panic("every post has its text")
  excerpt = quoting.excerpt_of(content.body)
  if excerpt.words != answered.words {
    fail calls.invalid("The post that you're quoting has been edited. Read its new words first.")
      .with_code(quoting.words_changed)
  }

  Quote { number, excerpt: Private(post.author_id, excerpt), post_edited_at: post.edited_at }
}
