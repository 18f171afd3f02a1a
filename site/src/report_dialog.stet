// Where a member asks the moderators to look at a post.
import locale
import widgets/dialog
import widgets/toasts
import ../../src/reports
import ../../src/threads { ShownPost }

pub view ReportDialog(post: ShownPost, on.close) {
  <dialog.AlertDialog aria-label="Report a post" on.close={on.close()}>
    <form
      on.submit={
        await Server.reports.add(post.thread_id, post.number, form)
        toasts.show("Thank you. The moderators have your report.", kind: :success)
        on.close()
      }
    >
      <h2>"Report {post.author}'s post"</h2>
      <p class="muted">
        "A moderator will judge it by the rules of {locale.date(post.judged_on, :long)}. Its author won't see your report."
      </p>
      <div>
        <label>
          "What's wrong with it?" <textarea name="reason" required autofocus></textarea>
        </label>
      </div>
      <footer>
        <button type="button" on.click={on.close()}>"Cancel"</button>
        <button class="primary">"Send report"</button>
      </footer>
    </form>
  </dialog.AlertDialog>
}
