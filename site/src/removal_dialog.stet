// Where a moderator chooses the rule that a post broke.
import calls
import locale
import widgets/dialog
import ../../src/removals { Judged }
import ../../src/rulebook
import ../../src/threads { ShownPost }
import ./post_quote { PostQuote }
import ./wordings { RuleChoices }

pub view RemovalDialog(post: ShownPost, on.close) {
  live in_force = Server.rulebook.on_day(post.judged_on)
  live has_choice = @in_force?.any(cited => not post.ruled_out.has(cited.rule)) == true
  live decision = calls.deciding_on(Judged {
    thread_id: post.thread_id,
    number: post.number,
    content: post.content,
    judged_on: post.judged_on,
  })

  <dialog.AlertDialog class="roomy" aria-label="Remove a post" on.close={on.close()}>
    <form
      on.submit={
        await Server.removals.remove(@decision.seen, form)
        await on.close()
      }
    >
      <h2>"Remove {post.author}'s post"</h2>
      <PostQuote thread_id={post.thread_id} quote={post.quote}/>
      <div class="inset quoted-post" tabindex="0">
        if post.content?.title is some(title) { <strong>{title}</strong> }
        <p class="post-body">{post.content?.body else ""}</p>
      </div>
      if @in_force is some(choices) {
        <RuleChoices
          legend={question(post)}
          choices={choices}
          ruled_out={post.ruled_out}
          key={post.judged_on}
        />
      }
      <div>
        <label>"Note to the author (optional)" <input name="note" autocomplete="off"/></label>
      </div>
      <footer>
        <button type="button" on.click={on.close()}>"Cancel"</button>
        <button class="danger" disabled={not @has_choice}>"Remove post"</button>
      </footer>
    </form>
  </dialog.AlertDialog>
}

fn question(post: ShownPost) -> Text {
  verb = if post.edited_at is none { "written" } else { "last edited" }
  "It was {verb} on {locale.date(post.judged_on, :long)}. Which of that day's rules does it break?"
}
