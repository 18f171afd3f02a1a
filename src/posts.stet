// Writing posts and editing them.
import calls { Edit }
import server/backend { Tx, User }
import server/private_rows { Private }
import ./access
import ./characters
import ./club
import ./quotes { Answered }
import ./state { Post, PostKey, State, Thread, most_posts_a_day }

pub type Content = state.Content
pub type PostBody = state.PostBody
pub type ThreadTitle = state.ThreadTitle

// Returns the new thread's id.
export mutation start_thread(
  _user: User,
  edit db: State,
  edit tx: Tx,
  title: ThreadTitle,
  body: PostBody,
) -> Text {
  club.check_open(db)
  thread_id = tx.new_id()
  if db.posts.count_under(thread_id) > 0 { panic("a new id has no posts") }
  _ = add_post(edit db, tx, thread_id, Content { title, body })
  thread_id
}

// Returns the new post's number.
export mutation reply(
  user: User,
  edit db: State,
  edit tx: Tx,
  thread_id: Text,
  body: PostBody,
  answering: Answered? = none,
) -> Int {
  claim if succeeds and answering is some(chosen) {
    quotes.is_as_answered(db.quotes.row((thread_id, result)), chosen)
  }

  claim if answering is none {
    every key: PostKey { db.quotes.row(key) == (old db).quotes.row(key) }
  }

  club.check_open(db)
  access.check_thread(db, thread_id)
  if db.posts.count_under(thread_id) == 0 { panic("a thread is saved with its first post") }
  quote = answering.map(answered => quotes.of_post(db, user, thread_id, answered))
  number = add_post(edit db, tx, thread_id, Content { title: none, body })
  if quote is some(made) { db.quotes.insert((thread_id, number), made) }

  // The guarantee about a post's day rests on this.
  prove db.posts.row((thread_id, number))?.judged_on == db.day_at(tx.now)
  number
}

fn add_post(edit db: State, tx: Tx, thread_id: Text, content: Content) -> Int {
  today = db.day_at(tx.now)
  if db.posts_by(tx.user_id, today) >= most_posts_a_day {
    fail calls.invalid(
      "You've written or edited {most_posts_a_day} posts today. You can post again tomorrow."
    )
  }

  check_new_text(none, content)
  number = db.posts.count_under(thread_id) + 1
  post = Post { author_id: tx.user_id, written_at: tx.now, judged_on: today }
  db.posts.insert((thread_id, number), post)
  db.contents.insert((thread_id, number), Private(tx.user_id, content))
  db.threads.put(thread_id, Thread { last_post_at: tx.now })
  number
}

// allow(mass-assignment): all of a Content is its author's to write.
export mutation update(
  user: User,
  edit db: State,
  edit tx: Tx,
  thread_id: Text,
  number: Int,
  change: Edit<Content>,
) -> Content {
  club.check_open(db)
  key = (thread_id, number)
  post = access.post(db, user, key, :update)
  saved = access.content(db, user, key) else panic("an author can read their own post")
  content = change.over(saved)
  if (content.title is not none) != (number == 1) {
    fail calls.invalid("A thread's first post needs a title, and a reply can't have one.")
  }

  // Saving a post as it was mustn't bring it under newer rules.
  if content == saved { return content }
  check_new_text(saved, content)
  db.posts.put(key, Post { ..post, edited_at: tx.now, judged_on: db.day_at(tx.now) })
  db.contents.put(key, Private(post.author_id, content))

  // The guarantee that a day only moves with its text rests on this.
  prove db.contents.row(key) != (old db).contents.row(key)
  content
}

// A title or a body that an edit leaves alone isn't new.
fn check_new_text(saved: Content?, content: Content) {
  claim if succeeds {
    (content.title is none
        or content.title == saved?.title
        or characters.are_drawable(content.title else ""))
      and (content.body == saved?.body or characters.are_drawable(content.body))
  }

  if content.title is some(title) and saved?.title != title {
    characters.check(title, field: "title")
  }

  if saved?.body != content.body { characters.check(content.body, field: "body") }
}
