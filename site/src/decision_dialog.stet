// Where a moderator gives their reason for deciding an appeal.
import locale
import widgets/dialog
import ../../src/appeals { Reason }
import ../../src/rulebook
import ../../src/threads { ShownPost }
import ./wordings { RuleChoices }

pub table Choice | verb: Str         | button: Str              | effect: Str {
  uphold         | "Uphold"          | "Uphold the removal"     | "The removal will stand, and can't be appealed again."
  allow          | "Allow"           | "Allow the appeal"       | "The post will return, safe from this rule until it's edited."
  change_rule    | "Change the rule" | "Remove under this rule" | "Your removal will replace this one, with your reason as its note."
}

pub view DecisionDialog(id: Text, post: ShownPost, choice: Choice, on.close) {
  live in_force = Server.rulebook.on_day(post.judged_on)
  live other_rules = @in_force?.filter(cited => cited.rule != post.removal?.cited.rule)
  live can_change = @other_rules?.any(cited => not post.ruled_out.has(cited.rule)) == true

  <dialog.AlertDialog class="roomy" aria-label="Decide an appeal" on.close={on.close()}>
    // allow(unchecked-edit): it starts empty, and a second decision is refused.
    <form
      key={id}
      on.submit={
        match choice {
          :uphold => await Server.appeals.decide(id, :uphold, form)
          :allow => await Server.appeals.decide(id, :allow, form)
          :change_rule => await change_rule(id, form)
        }
        await on.close()
      }
    >
      <h2>"Decide {post.author}'s appeal"</h2>
      <p class="muted">{choice.effect}</p>
      if choice is :change_rule and @other_rules is some(choices) {
        if not choices.is_empty() {
          <RuleChoices
            legend="Which other rule of {locale.date(post.judged_on, :long)} does it break?"
            choices={choices}
            ruled_out={post.ruled_out}
          />
        }
        if not @can_change {
          <p class="alert">"There's no other rule to change it to."</p>
        }
      }
      <div>
        <label>
          "Your reason"
          <textarea name="reason" aria-label="Your reason" required></textarea>
          <small>"Only the author and the moderators can read this."</small>
        </label>
      </div>
      <footer>
        <button type="button" on.click={on.close()}>"Cancel"</button>
        <button class="primary" disabled={choice is :change_rule and not @can_change}>
          {choice.button}
        </button>
      </footer>
    </form>
  </dialog.AlertDialog>
}

fn change_rule(id: Text, rule: Int, reason: Reason) {
  await Server.appeals.decide(id, :change_rule(rule), reason)
}
