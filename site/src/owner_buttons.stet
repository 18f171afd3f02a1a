// The buttons that only an owner has in the rulebook.
import calls
import icons { Icon }
import locale
import time { Date }
import widgets/dialog
import ../../share/notice
import ../../src/changes { Change }
import ../../src/rulebook { Rule, Version }
import ./change_dialog { Plan }

// These go on from the rule's last version, even if that hasn't taken effect yet.
pub view RuleButtons(rule: Rule, on.plan: Plan) {
  number = rule.number
  latest = rule.versions.filter_map(version => version.wording).last() else return

  <div class="actions">
    if rule.versions.last()?.wording is none {
      <button
        class="small"
        aria-label="Bring back rule {number}"
        on.click={on.plan(:bring_back(number, latest))}
      >
        "Bring back"
      </button>
    } else {
      <button
        class="small"
        aria-label="Reword rule {number}"
        on.click={on.plan(:reword(number, latest))}
      >
        "Reword"
      </button>
      <button
        class="small ghost"
        aria-label="Repeal rule {number}"
        on.click={on.plan(:repeal(number))}
      >
        "Repeal"
      </button>
    }
  </div>
}

// `next` is the version of the rule that follows the change.
pub view ChangeButtons(change: Change, next: Version?, today: Date, on.plan: Plan) {
  live decision = calls.deciding_on(change)
  live which = "the change to rule {change.rule} on {locale.date(change.starts_on)}"

  if notice.is_fixed(change.starts_on, change.before is not none, today) {
    <FixedNote last_day={notice.last_day(change.starts_on)}/>
    return
  }

  <div class="actions">
    <button class="small" aria-label="Correct {@which}" on.click={on.plan(:correct(change))}>
      "Correct"
    </button>
    <button
      class="small ghost"
      aria-label="Call off {@which}"
      on.click={
        repeal_on = notice.repeal_that_goes_too(
          next?.starts_on,
          is_repeal: next?.wording is none,
          today: today,
        )
        if await dialog.confirm(
          "Call off {@which}?",
          detail: cost_of_calling_off(repeal_on),
          accept: "Call it off",
          decline: "Keep it",
        ) {
          await Server.changes.call_off(@decision.seen, with_repeal_on: repeal_on)
        }
      }
    >
      "Call off"
    </button>
  </div>
}

fn cost_of_calling_off(repeal_on: Date?) -> Text {
  notice_again = "Scheduling it again would take a fresh week's notice."
  day = repeal_on else return notice_again
  "The repeal on {locale.date(day, :long)} goes too, since it would have nothing to repeal. {notice_again}"
}

view FixedNote(last_day: Date) {
  <div class="fixed-note">
    <span class="badge"><Icon name={icons.lock}/>"Fixed"</span>
    <small class="muted">"The last day to change it was {locale.date(last_day)}."</small>
  </div>
}
