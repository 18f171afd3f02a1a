// Tells a member that a post of theirs has been removed, and what has come of their appeal, since
// they may not go back to its thread.
import icons { Icon }
import locale
import ../../src/badges { Badge }
import ../../src/removal_log { OwnRemoval }
import ./appeal_notice { NoDeciderNote }
import ./post_card

pub view OwnRemovals(removals: List<OwnRemoval>) {
  live staff = Server.badges.all()

  <div class="alert primary">
    <Icon name={icons.gavel}/>
    <div class="stack" style.gap=".75rem">
      for own in removals key own.entry.id { <OwnRemovalRow own={own} staff={@staff}/> }
    </div>
  </div>
}

view OwnRemovalRow(own: OwnRemoval, staff: List<Badge>?) {
  entry = own.entry

  <div class="stack" style.gap=".15rem">
    <span class="own-removal">
      "{entry.moderator} removed "
      <a href={post_card.address(entry.thread_id, entry.number)}>
        "your post of {locale.date(entry.judged_on, :month_and_day)}"
      </a>
      " under rule {entry.rule}, “{entry.rule_title}”."
    </span>
    if own.last_day_to_appeal is some(last_day) {
      <span class="own-appeal">"Your last day to appeal is {locale.date(last_day, :long)}."</span>
    }
    if entry.appeal is some(status) {
      <span class="own-appeal">
        <a href="/removals/{entry.id}">"Your appeal"</a>
        ": {appeal_notice.status_label(status)}."
        if status is :closed(:upheld, _, _) and entry.overturned_by is some(name) {
          " {name} has since restored the post."
        }
      </span>
    }
    if entry.appeal == :waiting and staff is some(serving) {
      <NoDeciderNote involved_ids={own.involved_ids} staff={serving}/>
    }
    if own.reason is some(reason) { <span class="own-appeal post-body">"“{reason}”"</span> }
  </div>
}
