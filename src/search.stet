// Finding posts by their words.
import text_search
import server/backend { User }
import ./access
import ./account
import ./state { PostKey, State }
import ./threads

pub data Match {
  thread_id: Text,
  number: Int,
  thread_title: Text,
  author: Text,
  author_id: Text,
  written_at: Moment,
  excerpt: Text,
}

pub data Results { matches: List<Match> = [], has_more: Bool = false }

const most_matches = 30
const most_words = 10
const words_around = 15

// Finds the posts that have all of the words, starting with the most recently active thread.
export query find(user: User, db: State, text: Text) -> Results {
  claim if succeeds { result.matches.size <= most_matches }

  var results = Results {}, words = text_search.fold(text).words().map(word => Text(word))
  words.truncate(most_words)
  if words.is_empty() { return results }

  for thread_id in db.threads.all_by(it => it.activity).reversed().keys() {
    for key in db.posts.all().under(thread_id).reversed().keys() {
      found = match_in(db, user, key, words) else continue
      if results.matches.size == most_matches { return Results { ..results, has_more: true } }
      results.matches.push(found)
    }
  }

  results
}

// A removed post isn't found, even by those who may read it.
fn match_in(db: State, user: User, key: PostKey, words: [Text]) -> Match? {
  content = try access.content(db, user, key)
  text = text_search.fold("{content.title else ""} {content.body}")
  if not words.all(word => text.contains(word)) or db.is_removed(key) { return none }

  post = try db.posts.get(key)
  Match {
    thread_id: key.0,
    number: key.1,
    thread_title: threads.title_of(db, user, key.0),
    author: account.name_of(db, post.author_id),
    author_id: post.author_id,
    written_at: post.written_at,
    excerpt: excerpt(content.body, words, words_around),
  }
}

// Returns the words around the first that's wanted, or the opening ones if none is. The wanted
// words have to be folded already.
fn excerpt(body: Str, wanted: [Text], reach: Size) -> Text {
  words = body.words().list()
  folded = words.map(word => text_search.fold(word))
  at = folded.find_where(word => wanted.any(it => word.contains(it))) else 0
  (from, to) = (max(at - reach, 0), min(at + reach + 1, words.size))
  before = if from > 0 { "… " } else { "" }
  after = if to < words.size { " …" } else { "" }
  "{before}{words[from..to].join(" ")}{after}"
}

expect excerpt("a b c D e f g", ["d"], 1) == "… c D e …"
expect excerpt("a b\nc", ["z"], 2) == "a b c"
