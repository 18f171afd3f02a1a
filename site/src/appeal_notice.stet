// An appeal, as its author and the moderators see it.
import locale
import ../../share/appeal_status { AppealOutcome, AppealStatus }
import ../../src/badges { Badge }
import ../../src/shown_appeals { ShownAppeal }

pub view AppealNotice(appeal: ShownAppeal, staff: List<Badge>) {
  <div class="inset appeal">
    <strong>"Appealed on {locale.date(appeal.made_on)}"</strong>
    <p class="post-body grounds">{appeal.grounds}</p>
    <strong class="ruling">{status_label(appeal.status)}</strong>
    if appeal.status is :waiting {
      <NoDeciderNote involved_ids={appeal.involved_ids} staff={staff}/>
    }
    if appeal.reason is some(reason) { <p class="post-body reason">{reason}</p> }
    <small class="muted">"Only the author and moderators see grounds and reasons."</small>
  </div>
}

// Draws nothing if any serving moderator or owner may decide the appeal.
pub view NoDeciderNote(involved_ids: List<Text>, staff: List<Badge>) {
  if staff.all(badge => involved_ids.has(badge.member_id)) {
    <span class="no-decider">
      "Nobody can decide it yet. It will wait for a moderator who didn't write the post and has never removed it."
    </span>
  }
}

pub fn status_label(status: AppealStatus) -> Text {
  :closed(outcome, moderator, day) = status else return "Waiting for a decision"
  "{outcome_label(outcome)} by {moderator} on {locale.date(day)}"
}

pub table outcome_label(outcome: AppealOutcome) -> Str {
  :upheld       => "Removal upheld"
  :allowed      => "Allowed"
  :rule_changed => "Rule changed"
  :conceded     => "Conceded"
}
