// Tells a member that a post of theirs has been removed, since they may not go back to its thread.
import icons { Icon }
import ../../src/removal_log { LogEntry }
import ./post_card

pub view OwnRemovals(entries: List<LogEntry>) {
  for entry in entries {
    <p class="alert own-removal">
      <Icon name={icons.gavel}/>
      <span>
        "{entry.moderator} removed "
        <a href={post_card.address(entry.thread_id, entry.number)}>"a post of yours"</a>
        " under rule {entry.rule}, “{entry.rule_title}”."
      </span>
    </p>
  }
}
