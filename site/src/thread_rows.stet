// The first screen's list of threads.
import avatar { Avatar }
import widgets/relative_time { RelativeTime }
import ../../src/thread_list { ListedThread }

pub view ThreadRows(threads: List<ListedThread>) {
  <ul class="card threads">
    for thread in threads { <ThreadRow thread={thread}/> }
  </ul>
}

view ThreadRow(thread: ListedThread) {
  live replies = thread.post_count - 1

  <li>
    <Avatar name={thread.started_by}/>
    <div>
      <a class="thread-title" href="/threads/{thread.id}">{thread.title}</a>
      <small class="muted">
        "{thread.started_by} · "
        if @replies > 0 { "last reply by {thread.last_author} " }
        <RelativeTime at={thread.last_post_at} is_past={true}/>
      </small>
    </div>
    <span class="replies muted">{@replies.with_noun("reply", "replies")}</span>
  </li>
}
