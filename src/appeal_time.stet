// Gives an author back the time to appeal that being disabled would have cost them.
import ./state { Extension, State }

pub fn renew(edit db: State, author_id: Text, now: Moment) {
  claim is_renewed(old db, db, author_id, now)
  claim changes_only_time(old db, db, author_id, now)

  extension = Extension { author_id, last_day: state.last_day_from(db.day_at(now)) }
  ids = db.removals.all().keys().filter(id => is_owed(db, id, extension))
  for done, id in ids {
    invariant every key: Text {
      db.extensions.row(key)
        == if ids[..done].has(key) { extension } else { (old db).extensions.row(key) }
    }

    db.extensions.put(id, extension)
  }

  db.disabled_at.remove(author_id)
  prove every key: Text {
    if is_owed(old db, key, extension) { db.extensions.row(key) == extension }
  }
}

fn is_owed(db: State, id: Str, extension: Extension) -> Bool {
  db.removals.get(id) is some(removal)
    and db.posts.get(removal.post)?.author_id == extension.author_id
    and removal.overturned is none
    and not db.appeals.has(id)
    and not db.ran_out_before_disabling(extension.author_id, id, removal)
    and db.last_day_to_appeal(id, removal) < extension.last_day
}

// The author has fourteen days from now for each removal that they hadn't run out of time for when
// they were disabled. With no record of when that was, it's as if they never had.
pub spec fn is_renewed(before: State, after: State, author_id: Text, now: Moment) -> Bool {
  every id: Text {
    if before.removals.row(id) is some(removal)
        and before.posts.row(removal.post)?.author_id == author_id
        and removal.overturned is none
        and before.appeals.row(id) is none
        and not (before.disabled_at.row(author_id) is some(at)
          and before.last_day_to_appeal(id, removal) < before.day_at(at)) {
      after.last_day_to_appeal(id, removal) >= state.last_day_from(after.day_at(now))
    }
  }
}

// No last day moves unless that's owed, and no disabling is recorded. The guarantees rest on this.
pub spec fn changes_only_time(before: State, after: State, author_id: Text, now: Moment) -> Bool {
  extension = Extension { author_id, last_day: state.last_day_from(before.day_at(now)) }
  every id: Text {
    (after.extensions.row(id) == before.extensions.row(id)
        or (after.extensions.row(id) == extension and is_owed(before, id, extension)))
      and (after.disabled_at.row(id) is none
        or after.disabled_at.row(id) == before.disabled_at.row(id))
  }
}
