// The buttons that only an owner has in the rulebook.
import calls
import locale
import widgets/dialog
import ../../src/changes { Change }
import ../../src/rulebook { Rule }
import ./change_dialog { Plan }

// These go on from the rule's last version, even if that hasn't taken effect yet.
pub view RuleButtons(rule: Rule, on.plan: Plan) {
  number = rule.number
  latest = rule.versions.filter_map(version => version.wording).last() else return

  <div class="actions">
    if rule.versions.last()?.wording is none {
      <button
        class="small"
        aria-label="Bring back rule {number}"
        on.click={on.plan(:bring_back(number, latest))}
      >
        "Bring back"
      </button>
    } else {
      <button
        class="small"
        aria-label="Reword rule {number}"
        on.click={on.plan(:reword(number, latest))}
      >
        "Reword"
      </button>
      <button
        class="small ghost"
        aria-label="Repeal rule {number}"
        on.click={on.plan(:repeal(number))}
      >
        "Repeal"
      </button>
    }
  </div>
}

pub view ChangeButtons(change: Change, on.plan: Plan) {
  live decision = calls.deciding_on(change)
  live which = "the change to rule {change.rule} on {locale.date(change.starts_on)}"

  <div class="actions">
    <button class="small" aria-label="Correct {@which}" on.click={on.plan(:correct(change))}>
      "Correct"
    </button>
    <button
      class="small ghost"
      aria-label="Call off {@which}"
      on.click={
        detail = "Scheduling it again would take a fresh week's notice."
        if await dialog.confirm(
          "Call off {@which}?",
          detail: detail,
          accept: "Call it off",
          decline: "Keep it",
        ) {
          await Server.changes.call_off(@decision.seen)
        }
      }
    >
      "Call off"
    </button>
  </div>
}
