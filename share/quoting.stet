// How much of a post a quote has. The page shows a writer the same words that the server will save.
pub const most_characters = 300

// The code with which a reply is refused if the post no longer has the words that it quotes.
pub const words_changed = "quoted_words_changed"

pub data Excerpt { words: Text, has_more: Bool }

pub fn excerpt_of(body: Str) -> Excerpt {
  claim body.starts_with(result.words) and result.words.char_count() == min(body.char_count(), 300)
  claim result.has_more == (body.char_count() > 300)

  Excerpt {
    words: body.first_chars(most_characters),
    has_more: body.char_count() > most_characters,
  }
}

expect excerpt_of("é".repeat(300)) == Excerpt { words: "é".repeat(300), has_more: false }
expect excerpt_of("é".repeat(301)) == Excerpt { words: "é".repeat(300), has_more: true }
