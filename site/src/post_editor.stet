// The form in which an author edits their post.
import editing { Draft }
import time { Date }
import ../../src/posts { Content }
import ../../src/rulebook
import ../../src/threads { ShownPost }
import ./layout { Field }
import ./wordings { CitedRule }

pub view PostEditor(post: ShownPost, content: Content, today: Date, on.close) {
  var draft = Draft.of(content)

  <form
    edits={edit @draft}
    key={post.number}
    on.submit={
      await Server.posts.update(post.thread_id, post.number, form)
      on.close()
    }
  >
    if post.number == 1 { <Field label="Title" value={edit @draft.title} required/> }
    <div>
      <textarea aria-label="Your post" value={edit @draft.body} required autofocus></textarea>
    </div>
    if post.judged_on != today { <NewerRules since={post.judged_on} today={today}/> }
    <footer>
      <button type="button" on.click={on.close()}>"Cancel"</button>
      <button class="primary">"Save edit"</button>
    </footer>
  </form>
}

// Even fixing a typo brings a post under today's rules, so its author is shown which are new to it.
view NewerRules(since: Date, today: Date) {
  live rules_then = Server.rulebook.on_day(since)
  live rules_now = Server.rulebook.on_day(today)

  <div class="inset newer-rules">
    <strong>"Once you save an edit, this post answers to today's rules."</strong>
    if @rules_then is some(earlier) and @rules_now is some(current) {
      newer = current.filter(cited => not earlier.has(cited))
      if newer.is_empty() {
        <p class="muted">"None of them is newer than the post."</p>
      } else {
        <p class="muted">"These don't apply to it now, but they will then:"</p>
      }
      for cited in newer { <CitedRule cited={cited}/> }
    }
  </div>
}
