// The guarantees about posts and their threads.
part of state

fn guard_posts(before: State, after: State, edit tx: saved_state.Tx, today: Date) {
  kept_authors = tx.keeps_rule(
    "only its author writes a post, and nobody deletes it",
    keeps_authors(before, after, tx.user_id),
  )
  proved require kept_authors

  kept_threads = tx.keeps_rule(
    "a thread is never deleted, and only a new post moves it in the list",
    keeps_threads(before, after, tx.now),
  )
  proved require kept_threads

  kept_titles = tx.keeps_rule(
    "a thread's first post has a title, and no other post has one",
    titles_first_posts(before, after),
  )
  proved require kept_titles

  kept_post_days = tx.keeps_rule(
    "a post is judged by the day it was last written",
    dates_posts(before, after, today),
  )
  proved require kept_post_days

  kept_post_times = tx.keeps_rule(
    "a post shows when it was really written and last edited",
    keeps_post_times(before, after, tx.now),
  )
  proved require kept_post_times
}

fn keeps_authors(before: State, after: State, user_id: Str) -> Bool {
  own_posts = after.posts.all_changes(before.posts, (_, old_post, new_post) => {
    new_post?.author_id == user_id and (old_post is none or old_post?.author_id == user_id)
  })

  own_contents = after.contents.all_changes(before.contents, (key, _, new_content) => {
    new_content?.owner == user_id and after.posts.get(key)?.author_id == user_id
  })

  own_posts and own_contents
}

fn titles_first_posts(before: State, after: State) -> Bool {
  after.contents.all_changes(before.contents, ((_, number), _, new_content) => {
    new_content is none or (opened(new_content)?.title is not none) == (number == 1)
  })
}

// No post can come before the forum opens, so the founding rules never catch one unawares.
fn dates_posts(before: State, after: State, today: Date) -> Bool {
  only_today = after.posts.all_new_values(
    before.posts,
    post => post.judged_on,
    day => day == today and before.club is not none,
  )

  // Otherwise a post could be brought under newer rules without an edit.
  needs_new_text = after.posts.all_changes(before.posts, (key, old_post, new_post) => {
    was = old_post else return true
    (new_post?.judged_on == was.judged_on and new_post?.edited_at == was.edited_at)
      or after.contents.get(key) != before.contents.get(key)
  })

  follows_edits = after.contents.all_changes(before.contents, (key, _, _) => {
    after.posts.get(key)?.judged_on == today
  })

  only_today and needs_new_text and follows_edits
}

// Members see these times, so they have to agree with the day that the post is judged by.
fn keeps_post_times(before: State, after: State, now: Moment) -> Bool {
  only_now = after.posts.all_changes(before.posts, (_, old_post, new_post) => {
    post = new_post else return true
    was = old_post else return post.written_at == now and post.edited_at is none
    post.written_at == was.written_at
  })

  marks_edits = after.contents.all_changes(before.contents, (key, old_content, _) => {
    old_content is none or after.posts.get(key)?.edited_at == now
  })

  only_now and marks_edits
}

// ## Threads

// Posts are only reached through their thread, so deleting it would remove them under no rule.
fn keeps_threads(before: State, after: State, now: Moment) -> Bool {
  after.threads.all_changes(before.threads, (id, _, new_thread) => {
    new_thread?.last_post_at == now and after.posts.count_under(id) > before.posts.count_under(id)
  })
}

// A thread's pages only show the numbers from 1 to its count of posts, so there can be no gaps.
fn keeps_posts_in_sight(before: State, after: State) -> Bool {
  after.posts.all_changes(before.posts, (key, old_post, _) => {
    if old_post is not none { return true }
    (thread_id, number) = key
    after.threads.has(thread_id)
      and after.contents.has(key)
      and 1 <= number <= after.posts.count_under(thread_id)
  })
}
