// How an appeal stands. Any member may know this much.
import time { Date }

pub type AppealOutcome = upheld | allowed | rule_changed | conceded

// A removal that hasn't been appealed has no status.
pub type AppealStatus = waiting | closed(outcome: AppealOutcome, moderator: Text, day: Date)

// The part of a status that a call can depend on. A restore sends this back, and not the whole
// status, since a moderator's name can change harmlessly.
pub type AppealStage = unappealed | waiting | closed

pub table stage_of(status: AppealStatus?) -> AppealStage {
  none                   => :unappealed
  some(:waiting)         => :waiting
  some(:closed(_, _, _)) => :closed
}
