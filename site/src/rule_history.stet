// One rule in the rulebook, with a timeline of its wordings from the newest to the oldest.
import locale
import time { Date }
import ../../src/changes { Change }
import ../../src/rulebook { Rule, Version, Wording }
import ./change_dialog { Plan }
import ./owner_buttons { ChangeButtons, RuleButtons }
import ./wordings { MarkedWording, RuleNumber }

// `most_removals` is the highest count in the whole rulebook, so that all the bars share a scale.
pub view RuleHistory(
  rule: Rule,
  most_removals: Int,
  is_marked: Bool,
  is_owner: Bool,
  today: Date,
  on.plan: Plan,
) {
  live title = usual_wording(rule).title

  <article class="card rule" id="rule-{rule.number}">
    <header>
      <RuleNumber number={rule.number}/>
      <h2>{@title}</h2>
      if is_owner { <RuleButtons rule={rule} on.plan={on.plan(value)}/> }
    </header>
    <ol>
      for index, version in reverse rule.versions {
        before = rule.versions.get(index - 1)?.wording
        <VersionRow
          version={version}
          rule_title={@title}
          compared_with={if is_marked { before } else { none }}
        >
          if is_owner and version.standing is :coming {
            change = Change {
              rule: rule.number,
              starts_on: version.starts_on,
              before,
              after: version.wording,
            }
            <ChangeButtons
              change={change}
              next={rule.versions.get(index + 1)}
              today={today}
              on.plan={on.plan(value)}
            />
          } else if version.standing is not :coming and version.wording is not none {
            <Tally version={version} most_removals={most_removals}/>
          }
        </VersionRow>
      }
    </ol>
  </article>
}

// A rule goes by the last wording that took effect, or else by the first that's coming.
fn usual_wording(rule: Rule) -> Wording {
  latest = rule.versions.last_where(it => it.standing != :coming and it.wording is not none)
  latest?.wording else rule.versions.first()?.wording else panic("a rule begins with a wording")
}

view VersionRow(version: Version, rule_title: Str, compared_with: Wording?, children: view()) {
  <li class="version {version.standing.name}" class.repeal={version.wording is none}>
    <div class="when">
      <strong>{standing_label(version.standing, is_repeal: version.wording is none)}</strong>
      <span class="dates">{wordings.date_range(version.starts_on, version.last_day)}</span>
      if version.announced_on == version.starts_on {
        <small>"A founding rule"</small>
      } else {
        <small>"Announced {locale.date(version.announced_on)}"</small>
      }
    </div>
    <div class="what">
      if version.wording is some(wording) {
        if wording.title != rule_title { <small>"Titled “{wording.title}”"</small> }
        if compared_with is some(before) {
          <MarkedWording before={before.text} after={wording.text}/>
        } else {
          <p class="wording">{wording.text}</p>
        }
      } else {
        <p class="muted">"This rule doesn't apply to posts from this time."</p>
      }
    </div>
    children()
  </li>
}

view Tally(version: Version, most_removals: Int) {
  <div class="tally">
    if version.removals == 0 {
      <strong class="muted">"No removals"</strong>
    } else {
      <strong>{version.removals.with_noun("removal", "removals")}</strong>
      <div class="bar"><div style.width="{100 * version.removals / most_removals}%"></div></div>
    }
    if version.overturned > 0 {
      <small>"Not counting {version.overturned} overturned"</small>
    }
    if version.appealed > 0 {
      <small>"{version.appealed.with_noun("appeal", "appeals")}, {version.appeals_won} won"</small>
    }
  </div>
}

table standing_label(standing: rulebook.Standing, is_repeal: Bool) -> Str {
  :coming  | true  => "To be repealed"
  _        | true  => "Repealed"
  :coming  | false => "Coming"
  :current | false => "In force"
  :past    | false => "Earlier wording"
}
