// The first screen's list of threads.
import avatar { Avatar }
import ../../src/thread_list { ListedThread }
import ./post_card
import ./time_ago { TimeAgo }

pub view ThreadRows(threads: List<ListedThread>, time_zone: Str) {
  <ul class="card threads">
    for thread in threads { <ThreadRow thread={thread} time_zone={time_zone}/> }
  </ul>
}

view ThreadRow(thread: ListedThread, time_zone: Str) {
  live replies = thread.post_count - 1
  live unread = thread.post_count - thread.posts_read

  <li>
    <Avatar name={thread.started_by}/>
    <div>
      <a class="thread-title" class.removed={thread.is_title_removed} href={where_to_read(thread)}>
        {thread.title}
      </a>
      <small class="muted">
        "{thread.started_by} · "
        if @replies > 0 { "last reply by {thread.last_author} " }
        <TimeAgo at={thread.last_post_at} time_zone={time_zone}/>
      </small>
    </div>
    if @unread > 0 {
      <span class="badge primary">
        if thread.posts_read == 0 { "New" } else { "{@unread} new" }
      </span>
    }
    <span class="wide-only replies muted">{@replies.with_noun("reply", "replies")}</span>
  </li>
}

// Someone who is partway through a thread goes to the first post that they haven't seen.
fn where_to_read(thread: ListedThread) -> Href {
  if 0 < thread.posts_read < thread.post_count {
    post_card.address(thread.id, thread.posts_read + 1)
  } else {
    "/threads/{thread.id}"
  }
}
