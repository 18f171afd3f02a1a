// The form in which an owner schedules a change to the rules, or corrects one that's waiting.
import calls { Seen }
import locale
import time { Date }
import widgets/dialog
import widgets/toasts
import ../../share/notice
import ../../src/changes { Change }
import ../../src/rulebook { Rule, Version, Wording }
import ./layout { Field }
import ./wordings { MarkedWording }

// What the owner has set out to do.
pub type Plan =
  | add
  | reword(rule: Int, latest: Wording)
  | bring_back(rule: Int, latest: Wording)
  | repeal(rule: Int)
  | correct(Change)

pub view ChangeDialog(plan: Plan, rules: List<Rule>, today: Date, on.close) {
  var chosen_day: Date? = none
  live others = other_versions(plan, rules)
  live earliest = notice.earliest_start(today)
  live suggested_day = suggest_day(plan, @others, @earliest)
  live day = @chosen_day else @suggested_day
  live replaced = @others.last_where(version => version.starts_on < @day)?.wording

  <dialog.AlertDialog class="roomy" aria-label={heading(plan)} on.close={on.close()}>
    // allow(unchecked-edit): it adds a revision, and a correction is refused if it's out of date.
    <form
      on.submit={
        if is_repeal(plan) {
          await announce(plan, none, form)
        } else {
          await announce_wording(plan, form)
        }
        on.close()
      }
    >
      <h2>{heading(plan)}</h2>
      match plan {
        :add => <WordingFields/>
        :reword(_, latest) | :bring_back(_, latest) => <WordingFields
          first={latest}
          replaces={@replaced}
        />
        :correct(change) if change.after is not none => <WordingFields
          first={change.after}
          replaces={@replaced}
        />
        else => <p>"The rule will still apply to posts from before the repeal."</p>
      }
      <div>
        <label>
          "Takes effect on"
          <input
            type="date"
            name="starts_on"
            aria-label="Takes effect on"
            value={@suggested_day}
            min={@earliest}
            required
            on.input={@chosen_day = value}
          />
          <small>
            "Members get seven full days of notice, so the earliest is {locale.date(@earliest, :full)}."
          </small>
        </label>
      </div>
      if @day >= @earliest {
        <p class="deadline">
          if @replaced is not none {
            "The last day to call this off or correct it is {locale.date(notice.last_day(@day), :long)}. After that it's fixed."
          } else if not is_repeal(plan) {
            "You can call this off or correct it until it takes effect."
          }
        </p>
      }
      if @others.first_where(version => version.starts_on > @day) is some(next) {
        <p class="alert warning">
          "This will only last until {locale.date(next.starts_on, :long)}, when another change is to replace it."
        </p>
      }
      <footer>
        <button type="button" on.click={on.close()}>"Cancel"</button>
        <button class="primary">"Announce it"</button>
      </footer>
    </form>
  </dialog.AlertDialog>
}

view WordingFields(first: Wording? = none, replaces: Wording? = none) {
  var typed: Text = first?.text else ""

  <Field
    label="Title"
    name="wording.title"
    value={first?.title else ""}
    required
    autocomplete="off"
  />
  <div>
    <label>
      "Wording"
      <textarea
        name="wording.text"
        value={first?.text else ""}
        required
        on.input={@typed = value}
      ></textarea>
    </label>
  </div>
  if replaces is some(before) and @typed != before.text {
    <div class="inset preview">
      <small class="muted">"What members will see"</small>
      <MarkedWording before={before.text} after={@typed}/>
    </div>
  }
}

// Returns the versions that the change will take its place among, oldest first.
fn other_versions(plan: Plan, rules: [Rule]) -> List<Version> {
  number = match plan {
    :add => return []
    :reword(rule, _) | :bring_back(rule, _) | :repeal(rule) => rule
    :correct(change) => change.rule
  }

  rule = rules.first_where(it => it.number == number) else return []
  rule.versions.filter(
    version => not (plan is :correct(change) and change.starts_on == version.starts_on)
  )
}

// A new change goes after those that are waiting, since they would otherwise undo it.
fn suggest_day(plan: Plan, others: [Version], earliest: Date) -> Date {
  if plan is :correct(change) { return max(change.starts_on, earliest) }
  max(others.last()?.starts_on.plus_days(1) else earliest, earliest)
}

fn heading(plan: Plan) -> Text {
  match plan {
    :add => "Add a rule"
    :reword(rule, _) => "Reword rule {rule}"
    :bring_back(rule, _) => "Bring back rule {rule}"
    :repeal(rule) => "Repeal rule {rule}"
    :correct(change) => "Correct the change to rule {change.rule}"
  }
}

fn is_repeal(plan: Plan) -> Bool {
  plan is :repeal(_) or (plan is :correct(change) and change.after is none)
}

// A form reads blank fields as none if its wording is optional, and that would repeal the rule.
fn announce_wording(plan: Plan, wording: Wording, starts_on: Date) {
  await announce(plan, wording, starts_on)
}

fn announce(plan: Plan, wording: Wording?, starts_on: Date) {
  match plan {
    :add => await Server.changes.add_rule(wording else panic("its fields are required"), starts_on)
    :reword(rule, _) | :bring_back(rule, _) | :repeal(rule) =>
      await Server.changes.revise(rule, wording, starts_on)
    // allow(unchecked-edit): the plan has the change as it was when the dialog opened.
    :correct(change) => await Server.changes.correct(Seen.of(change), wording, starts_on)
  }

  toasts.show("Announced for {locale.date(starts_on, :long)}.", kind: :success)
}
