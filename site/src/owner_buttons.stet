// The buttons that only an owner has in the rulebook.
import calls
import icons { Icon }
import locale
import time { Date }
import widgets/dialog
import ../../share/notice
import ../../src/changes { Change }
import ../../src/rulebook { Rule }
import ./change_dialog { Plan }

// These go on from the rule's last version, even if that hasn't taken effect yet.
pub view RuleButtons(rule: Rule, on.plan: Plan) {
  number = rule.number
  latest = rule.versions.filter_map(version => version.wording).last() else return

  <div class="actions">
    if rule.versions.last()?.wording is none {
      <button
        class="small"
        aria-label="Bring back rule {number}"
        on.click={on.plan(:bring_back(number, latest))}
      >
        "Bring back"
      </button>
    } else {
      <button
        class="small"
        aria-label="Reword rule {number}"
        on.click={on.plan(:reword(number, latest))}
      >
        "Reword"
      </button>
      <button
        class="small ghost"
        aria-label="Repeal rule {number}"
        on.click={on.plan(:repeal(number))}
      >
        "Repeal"
      </button>
    }
  </div>
}

pub view ChangeButtons(change: Change, today: Date, on.plan: Plan) {
  live decision = calls.deciding_on(change)
  live which = "the change to rule {change.rule} on {locale.date(change.starts_on)}"

  if notice.is_fixed(change.starts_on, change.before is not none, today) {
    <FixedNote last_day={notice.last_day(change.starts_on)}/>
    return
  }

  <div class="actions">
    <button class="small" aria-label="Correct {@which}" on.click={on.plan(:correct(change))}>
      "Correct"
    </button>
    <button
      class="small ghost"
      aria-label="Call off {@which}"
      on.click={
        detail = "Scheduling it again would take a fresh week's notice."
        if await dialog.confirm(
          "Call off {@which}?",
          detail: detail,
          accept: "Call it off",
          decline: "Keep it",
        ) {
          await Server.changes.call_off(@decision.seen)
        }
      }
    >
      "Call off"
    </button>
  </div>
}

view FixedNote(last_day: Date) {
  <div class="fixed-note">
    <span class="badge"><Icon name={icons.lock}/>"Fixed"</span>
    <small class="muted">"The last day to change it was {locale.date(last_day)}."</small>
  </div>
}
