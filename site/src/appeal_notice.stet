// An appeal, as its author and the moderators see it.
import locale
import ../../src/shown_appeals { AppealOutcome, ShownAppeal }

pub view AppealNotice(appeal: ShownAppeal) {
  <div class="inset appeal">
    <strong>"Appealed on {locale.date(appeal.made_on)}"</strong>
    <p class="post-body grounds">{appeal.grounds}</p>
    match appeal.status {
      :waiting => <strong class="ruling">"Waiting for a decision"</strong>
      :closed(outcome, moderator, day) => <strong class="ruling">
        "{outcome_label(outcome)} by {moderator} on {locale.date(day)}"
      </strong>
    }
    if appeal.reason is some(reason) { <p class="post-body reason">{reason}</p> }
    <small class="muted">"Only the author and moderators can read this."</small>
  </div>
}

pub table outcome_label(outcome: AppealOutcome) -> Str {
  :upheld   => "Removal upheld"
  :allowed  => "Allowed"
  :rule_changed => "Rule changed"
  :conceded => "Conceded"
}
