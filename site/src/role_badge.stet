// Marks a post by an owner or a moderator. A name is plain text, so it can't have the badge's fill
// or its icon.
import icons { Icon }
import ../../src/badges { Badge }

pub view RoleBadge(author_id: Str, staff: List<Badge>) {
  role = staff.first_where(badge => badge.member_id == author_id)?.role else return

  <span class="badge role-badge">
    if role is :owner {
      <Icon name={icons.crown}/>"Owner"
    } else {
      <Icon name={icons.shield_check}/>"Moderator"
    }
  </span>
}
