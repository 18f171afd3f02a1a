// An appeal as a reader is shown it.
import time { Date }
import server/backend { User }
import ../share/appeal_status { AppealStatus }
import ./access
import ./account
import ./state { Appeal, PostKey, State }

// The page compares `involved_ids` with badges.all, to tell whether anyone is left to decide it.
pub data ShownAppeal {
  made_on: Date,
  grounds: Text,
  status: AppealStatus,
  reason: Text?,
  involved_ids: List<Text>,
}

pub fn status(db: State, appeal: Appeal) -> AppealStatus {
  closing = appeal.closing else return :waiting
  :closed(closing.outcome, account.name_of(db, closing.moderator_id), db.day_at(closing.at))
}

// Returns the appeal against one of a post's removals, if there is one and the user may read it.
pub fn in_full(db: State, user: User, id: Str, post: PostKey) -> ShownAppeal? {
  appeal = try db.appeals.get(id)
  grounds = try access.appeal_text(db, user, post, appeal.grounds)
  reason = reason_given(db, user, post, appeal)
  ShownAppeal {
    made_on: db.day_at(appeal.made_at),
    grounds,
    status: status(db, appeal),
    reason,
    involved_ids: db.involved_in(post),
  }
}

pub fn reason_given(db: State, user: User, post: PostKey, appeal: Appeal) -> Text? {
  Text(try access.appeal_text(db, user, post, try appeal.closing?.reason))
}
