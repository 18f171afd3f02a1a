// One post, with the buttons that its reader may use.
import avatar { Avatar }
import icons { Icon }
import locale
import ../../share/paging
import ../../src/badges { Badge }
import ../../src/club { OpenClub }
import ../../src/threads { PostAction, ShownPost, ShownRemoval }
import ./appeal_offer { AppealOffer }
import ./post_editor { PostEditor }
import ./post_quote { PostQuote }
import ./removal_dialog { RemovalDialog }
import ./removal_notice { RemovalNotice }
import ./report_dialog { ReportDialog }
import ./restore_question { RestoreQuestion }
import ./role_badge { RoleBadge }

pub fn address(thread_id: Str, number: Int) -> Href {
  "/threads/{thread_id}?page={paging.page_of(number)}#post-{number}"
}

pub view PostCard(
  post: ShownPost,
  about: OpenClub,
  staff: List<Badge>,
  shows_removed_text: Bool = false,
  offers_quote: Bool = false,
  on.quote,
  ...article,
) {
  // The action whose form is open.
  var doing: PostAction? = none
  var restoring: ShownRemoval? = none

  // A form closes once its action isn't allowed, as when another moderator removes the post first.
  task close_stale_form {
    run while @doing is some(action) and not post.allowed.has(action)

    @doing = none
  }

  <article class="card post" tabindex="-1" ...>
    <Byline post={post} staff={staff} time_zone={about.time_zone}/>
    if post.removal is some(removal) {
      <RemovalNotice
        removal={removal}
        post={post}
        staff={staff}
        is_open={shows_removed_text}
        time_zone={about.time_zone}
      />
      <AppealOffer removal={removal} today={about.today} key={removal.id}/>
    } else if post.content is some(content) {
      <PostQuote thread_id={post.thread_id} quote={post.quote}/>
      if @doing == :update {
        <PostEditor post={post} content={content} today={about.today} on.close={@doing = none}/>
      } else {
        <p class="post-body">{content.body}</p>
      }
    }
    <RestoreQuestion author={post.author} asked={edit @restoring}/>
    if @doing != :update {
      <PostFooter
        post={post}
        offers_quote={offers_quote and post.removal is none}
        on.quote={on.quote()}
        on.choose={if value is :restore { @restoring = post.removal } else { @doing = value }}
      />
    }
    if @doing == :report { <ReportDialog post={post} on.close={@doing = none}/> }
    if @doing == :remove { <RemovalDialog post={post} on.close={@doing = none}/> }
  </article>
}

// Times are the club's and not the reader's, so that they agree with the day a post is judged by.
view Byline(post: ShownPost, staff: List<Badge>, time_zone: Str) {
  <header>
    <Avatar name={post.author}/>
    <div>
      <div class="signature">
        <strong class="author">{post.author}</strong>
        <RoleBadge author_id={post.author_id} staff={staff}/>
      </div>
      <small class="written muted">
        {locale.date_time(post.written_at, zone: time_zone)}
        if post.edited_at is some(edited_at) {
          " · edited {locale.date_time(edited_at, zone: time_zone)}"
        }
      </small>
    </div>
    <a href={address(post.thread_id, post.number)} aria-label="Link to post {post.number}">
      "#{post.number}"
    </a>
  </header>
}

view PostFooter(post: ShownPost, offers_quote: Bool, on.quote, on.choose: PostAction) {
  <footer>
    <a class="judged-by" href="/rules/on/{post.judged_on}">
      <Icon name={icons.scale}/>"Rules of {locale.date(post.judged_on)}"
    </a>
    <div class="actions">
      if offers_quote {
        <button class="ghost small" aria-label="Quote post {post.number}" on.click={on.quote()}>
          "Quote"
        </button>
      }
      for action in post.allowed {
        <button
          class="ghost small"
          aria-label="{verb(action)} post {post.number}"
          on.click={on.choose(action)}
        >
          {verb(action)}
        </button>
      }
    </div>
  </footer>
}

table verb(action: PostAction) -> Str {
  :update  => "Edit"
  :report  => "Report"
  :remove  => "Remove"
  :restore => "Restore"
}
