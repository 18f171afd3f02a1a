// Opening the forum, which gives the club its name, its calendar and its founding rules.
import calls { Edit }
import time { Date }
import tzdata
import server/backend { Now, Tx, User }
import ./access
import ./characters
import ./state { Club, Revision, State, Wording }

pub type ClubName = state.ClubName

pub data OpenClub { name: ClubName, time_zone: Text, opened_on: Date, today: Date }

// Returns none until the forum has been opened.
export query about(_user: User, db: State, now: Now) -> OpenClub? {
  Club { name, time_zone, opened_on } = try db.club
  OpenClub { name, time_zone, opened_on, today: db.day_at(now) }
}

const not_open = "The forum isn't open yet."

pub fn check_open(db: State) {
  if db.club is none { fail calls.invalid(not_open) }
}

const regions: [Str] = [
  "Africa", "America", "Antarctica", "Asia", "Atlantic", "Australia", "Europe", "Indian", "Pacific",
]

// This leaves out old names such as EST, which don't follow daylight saving time.
export query time_zones(_user: User) -> List<Text> {
  tzdata.names().filter(name => name == "UTC" or regions.has(name.cut('/').0))
}

// The id only tells the form's rows apart. The rules are numbered in the order that they come.
pub data FoundingRule { key id: Int, wording: Wording }

pub data Opening { name: ClubName, time_zone: Text, rules: List<FoundingRule> }

// The founding rules take effect at once, since nobody can have posted without them.
export mutation open(user: User, edit db: State, edit tx: Tx, opening: Opening) {
  access.check_owner(user)
  if db.club is not none { fail calls.invalid("The forum has already been opened.") }

  Opening { name, time_zone, rules } = opening
  characters.check(name, field: "name")
  if rules.is_empty() { fail calls.invalid("Write at least one house rule.") }
  zone = tzdata.load(time_zone) else fail calls.invalid("Choose a time zone.", field: "time_zone")

  today = zone.to_local(tx.now).date
  db.club = Club { name, time_zone, opened_on: today }
  for index, rule in rules {
    invariant every key: state.RevisionKey {
      if (old db).revisions.row(key) is some(revision) { db.revisions.row(key) == revision }
    }

    characters.check(rule.wording.title, field: "rules[{index}].wording.title")
    characters.check(rule.wording.text, field: "rules[{index}].wording.text")
    db.revisions.insert((index + 1, today), Revision { wording: rule.wording, announced_on: today })
  }
}

export mutation rename(user: User, edit db: State, change: Edit<ClubName>) -> ClubName {
  access.check_owner(user)
  club = db.club else fail calls.invalid(not_open)
  name = change.over(club.name)
  if name != club.name { characters.check(name) }
  db.club = Club { ..club, name }
  name
}
