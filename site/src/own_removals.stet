// Tells a member that a post of theirs has been removed, since they may not go back to its thread.
import icons { Icon }
import locale
import ../../src/removal_log { LogEntry }
import ./post_card

pub view OwnRemovals(entries: List<LogEntry>) {
  if entries.is_empty() { return }
  <div class="alert primary">
    <Icon name={icons.gavel}/>
    <div class="stack" style.gap=".35rem">
      for entry in entries {
        <span class="own-removal">
          "{entry.moderator} removed "
          <a href={post_card.address(entry.thread_id, entry.number)}>
            "your post of {locale.date(entry.judged_on, :month_and_day)}"
          </a>
          " under rule {entry.rule}, “{entry.rule_title}”."
        </span>
      }
    </div>
  </div>
}
