// An appeal, as its author and the moderators see it.
import locale
import ../../src/shown_appeals { AppealOutcome, AppealStatus, ShownAppeal }

pub view AppealNotice(appeal: ShownAppeal) {
  <div class="inset appeal">
    <strong>"Appealed on {locale.date(appeal.made_on)}"</strong>
    <p class="post-body grounds">{appeal.grounds}</p>
    <strong class="ruling">{status_label(appeal.status)}</strong>
    if appeal.reason is some(reason) { <p class="post-body reason">{reason}</p> }
    <small class="muted">"Only the author and moderators can read this."</small>
  </div>
}

pub fn status_label(status: AppealStatus) -> Text {
  :closed(outcome, moderator, day) = status else return "Waiting for a decision"
  "{outcome_label(outcome)} by {moderator} on {locale.date(day)}"
}

pub table outcome_label(outcome: AppealOutcome) -> Str {
  :upheld   => "Removal upheld"
  :allowed  => "Allowed"
  :rule_changed => "Rule changed"
  :conceded => "Conceded"
}
