// The form in which an owner schedules a change to the rules, or corrects one that's waiting.
import calls { Seen }
import locale
import time { Date }
import widgets/dialog
import widgets/toasts
import ../../share/notice
import ../../src/changes { Change }
import ../../src/rulebook { Wording }
import ./layout { Field }
import ./wordings { MarkedWording }

// What the owner has set out to do.
pub type Plan =
  | add
  | reword(rule: Int, latest: Wording)
  | bring_back(rule: Int, latest: Wording)
  | repeal(rule: Int)
  | correct(Change)

pub view ChangeDialog(plan: Plan, today: Date, on.close) {
  live earliest = notice.earliest_start(today)
  live suggested_day = if plan is :correct(change) and change.starts_on > @earliest {
    change.starts_on
  } else {
    @earliest
  }

  <dialog.AlertDialog class="roomy" aria-label={heading(plan)} on.close={on.close()}>
    // allow(unchecked-edit): it adds a revision, and a correction is refused if it's out of date.
    <form
      on.submit={
        if is_repeal(plan) {
          await announce(plan, none, form)
        } else {
          await announce_wording(plan, form)
        }
        on.close()
      }
    >
      <h2>{heading(plan)}</h2>
      match plan {
        :add => <WordingFields/>
        :reword(_, latest) => <WordingFields first={latest} replaces={latest}/>
        :bring_back(_, latest) => <WordingFields first={latest}/>
        :correct(change) if change.after is not none => <WordingFields
          first={change.after}
          replaces={change.before}
        />
        else => <p>"The rule will still apply to posts from before the repeal."</p>
      }
      <div>
        <label>
          "Takes effect on"
          <input
            type="date"
            name="starts_on"
            aria-label="Takes effect on"
            value={@suggested_day}
            min={@earliest}
            required
          />
          <small>
            "Members get seven full days of notice, so the earliest is {locale.date(@earliest, :full)}."
          </small>
        </label>
      </div>
      <footer>
        <button type="button" on.click={on.close()}>"Cancel"</button>
        <button class="primary">"Announce it"</button>
      </footer>
    </form>
  </dialog.AlertDialog>
}

view WordingFields(first: Wording? = none, replaces: Wording? = none) {
  var typed: Text = first?.text else ""

  <Field
    label="Title"
    name="wording.title"
    value={first?.title else ""}
    required
    autocomplete="off"
  />
  <div>
    <label>
      "Wording"
      <textarea
        name="wording.text"
        value={first?.text else ""}
        required
        on.input={@typed = value}
      ></textarea>
    </label>
  </div>
  if replaces is some(before) and @typed != before.text {
    <div class="inset preview">
      <small class="muted">"What members will see"</small>
      <MarkedWording before={before.text} after={@typed}/>
    </div>
  }
}

fn heading(plan: Plan) -> Text {
  match plan {
    :add => "Add a rule"
    :reword(rule, _) => "Reword rule {rule}"
    :bring_back(rule, _) => "Bring back rule {rule}"
    :repeal(rule) => "Repeal rule {rule}"
    :correct(change) => "Correct the change to rule {change.rule}"
  }
}

fn is_repeal(plan: Plan) -> Bool {
  plan is :repeal(_) or (plan is :correct(change) and change.after is none)
}

// A form reads blank fields as none if its wording is optional, and that would repeal the rule.
fn announce_wording(plan: Plan, wording: Wording, starts_on: Date) {
  await announce(plan, wording, starts_on)
}

fn announce(plan: Plan, wording: Wording?, starts_on: Date) {
  match plan {
    :add => await Server.changes.add_rule(wording else panic("its fields are required"), starts_on)
    :reword(rule, _) | :bring_back(rule, _) | :repeal(rule) =>
      await Server.changes.revise(rule, wording, starts_on)
    // allow(unchecked-edit): the plan has the change as it was when the dialog opened.
    :correct(change) => await Server.changes.correct(Seen.of(change), wording, starts_on)
  }

  toasts.show("Announced for {locale.date(starts_on, :long)}.", kind: :success)
}
