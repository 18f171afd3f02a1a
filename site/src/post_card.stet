// One post in a thread.
import avatar { Avatar }
import icons { Icon }
import locale
import ../../share/paging
import ../../src/club { OpenClub }
import ../../src/threads { ShownPost }
import ./post_editor { PostEditor }

pub fn address(thread_id: Str, number: Int) -> Href {
  "/threads/{thread_id}?page={paging.page_of(number)}#post-{number}"
}

pub view PostCard(post: ShownPost, about: OpenClub) {
  var is_editing = false

  <article class="card post" id="post-{post.number}" tabindex="-1">
    <Byline post={post} time_zone={about.time_zone}/>
    if post.content is some(content) {
      if @is_editing and post.allowed.has(:update) {
        <PostEditor
          post={post}
          content={content}
          today={about.today}
          on.close={@is_editing = false}
        />
      } else {
        <p class="post-body">{content.body}</p>
      }
    }
    <footer>
      <a class="judged-by" href="/rules/on/{post.judged_on}">
        <Icon name={icons.scale}/>"Rules of {locale.date(post.judged_on)}"
      </a>
      <div class="actions">
        if post.allowed.has(:update) and not @is_editing {
          <PostButton verb="Edit" number={post.number} on.click={@is_editing = true}/>
        }
      </div>
    </footer>
  </article>
}

view PostButton(verb: Str, number: Int, ...button) {
  <button class="ghost small" aria-label="{verb} post {number}" ...>{verb}</button>
}

// Times are the club's and not the reader's, so that they agree with the day a post is judged by.
view Byline(post: ShownPost, time_zone: Str) {
  <header>
    <Avatar name={post.author}/>
    <div>
      <strong class="author">{post.author}</strong>
      <small class="written muted">
        {locale.date_time(post.written_at, zone: time_zone)}
        if post.edited_at is some(edited_at) {
          " · edited {locale.date_time(edited_at, zone: time_zone)}"
        }
      </small>
    </div>
    <a href={address(post.thread_id, post.number)} aria-label="Link to post {post.number}">
      "#{post.number}"
    </a>
  </header>
}
