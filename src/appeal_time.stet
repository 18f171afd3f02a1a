// How long an author has to appeal a removal: fourteen days, unless they're given an extension.
part of state

const days_to_appeal = 14

// Returns the last day to appeal for someone whose time starts on that day.
fn last_day_from(day: Date) -> Date {
  claim time.days_between(day, result) == 14

  day.plus_days(days_to_appeal) else panic("the calendar runs until the year 9999")
}

pub fn State.last_day_to_appeal(self, id: Str, removal: Removal) -> Date {
  usual = last_day_from(@day_at(removal.removed_at))
  max(usual, @extensions.get(id)?.last_day else usual)
}

// This allows for the rest of the removal's own day, and for a change of the clocks.
const longest_usual_time = 24h * (days_to_appeal + 2)

// Returns the ids of an author's removals that were made that recently or have an extension, so it
// has every one that they still have time to appeal. An id can come twice.
pub fn State.recent_or_extended_removals(self, author_id: Text, now: Moment) -> List<Text> {
  var ids = @extensions.all_with_key(it => it.author, author_id).keys()
  for row in @removals.all().reversed() {
    removal = row.value()
    if now - removal.removed_at > longest_usual_time { break }
    if @posts.get(removal.post)?.author_id == author_id { ids.push(row.key()) }
  }

  ids
}

// ## Extensions

// Gives an author who is being enabled the time that being disabled would have cost them.
pub fn State.extend_time_to_appeal(edit self, author_id: Text, now: Moment) {
  claim is_extended(old self, self, author_id, now)
  claim extends_only_what_is_owed(old self, self, author_id, now)

  extension = Extension { author_id, last_day: last_day_from(@day_at(now)) }
  ids = @removals.all().keys().filter(id => is_owed(self, id, extension))
  for done, id in ids {
    invariant every key: Text {
      @extensions.row(key)
        == if ids[..done].has(key) { extension } else { (old self).extensions.row(key) }
    }

    @extensions.put(id, extension)
  }

  @disabled_at.remove(author_id)
  prove every key: Text {
    if is_owed(old self, key, extension) { @extensions.row(key) == extension }
  }
}

fn is_owed(db: State, id: Str, extension: Extension) -> Bool {
  db.removals.get(id) is some(removal)
    and db.posts.get(removal.post)?.author_id == extension.author_id
    and removal.overturned is none
    and not db.appeals.has(id)
    and not db.ran_out_before_disabling(extension.author_id, id, removal)
    and db.last_day_to_appeal(id, removal) < extension.last_day
}

fn State.ran_out_before_disabling(self, author_id: Str, id: Str, removal: Removal) -> Bool {
  @disabled_at.get(author_id) is some(at) and @last_day_to_appeal(id, removal) < @day_at(at)
}

// ## What's claimed of an extension

// The author has fourteen days from now for each removal that they hadn't run out of time for when
// they were disabled. With no record of when that was, it's as if they never had.
pub spec fn is_extended(before: State, after: State, author_id: Text, now: Moment) -> Bool {
  every id: Text {
    if before.removals.row(id) is some(removal)
        and before.posts.row(removal.post)?.author_id == author_id
        and removal.overturned is none
        and before.appeals.row(id) is none
        and not (before.disabled_at.row(author_id) is some(at)
          and before.last_day_to_appeal(id, removal) < before.day_at(at)) {
      after.last_day_to_appeal(id, removal) >= last_day_from(after.day_at(now))
    }
  }
}

// No last day moves unless that's owed, and no disabling is recorded. The guarantees rest on this.
pub spec fn extends_only_what_is_owed(
  before: State,
  after: State,
  author_id: Text,
  now: Moment,
) -> Bool {
  extension = Extension { author_id, last_day: last_day_from(before.day_at(now)) }
  every id: Text {
    (after.extensions.row(id) == before.extensions.row(id)
        or (after.extensions.row(id) == extension and is_owed(before, id, extension)))
      and (after.disabled_at.row(id) is none
        or after.disabled_at.row(id) == before.disabled_at.row(id))
  }
}
