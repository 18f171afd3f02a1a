// Whose posts carry a badge. A query that reads the posts can't read the accounts too, so the page
// puts the two together.
import server/backend { User }
import ./roles { Role }
import ./state { database }

pub data Badge { key member_id: Text, role: Role }

// Someone who has been disabled, or has only been invited, doesn't speak for the club.
export query all(_user: User) -> List<Badge> {
  serving = database.members().list().items.filter(member => {
    member.role >= Role.moderator.rank() and not member.disabled and not member.invited
  })

  serving.map(member => Badge { member_id: member.id, role: roles.with_rank(member.role) })
}
