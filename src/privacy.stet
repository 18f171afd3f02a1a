// Proves that no reply gives away that a post has been reported, or by whom. A report's text is
// private, but any query could read its key, which has its maker's id. Nothing calls this code.
import time { Date }
import server/backend { Now, User }
import server/private_rows { Private }
import ./account
import ./appeal_queue
import ./changes
import ./club
import ./quotes
import ./removal_log
import ./rulebook
import ./search
import ./state { Content, CopyKey, Report, ReportKey, State }
import ./thread_list
import ./threads

// Every query that takes the saved data, apart from those in reports.stet, which have claims of
// their own. Add a case for each new one.
pub type Query =
  | me
  | about(Now)
  | coming(Now)
  | history(Now)
  | on_day(Date)
  | latest(cursor: Text)
  | read(id: Text, page: Int)
  | preview(thread_id: Text, number: Int)
  | find(Text)
  | removals
  | own_removals(Now)
  | appeals(page: Int)
  | appeal_count
  | appeal(id: Text)

// Adding, replacing or clearing a report or its copy makes no difference to any of those queries,
// whoever asks.
pub fn a_report_changes_no_reply(
  before: State,
  user: User,
  asked: Query,
  key: ReportKey,
  report: Private<Report>?,
  copy_key: CopyKey,
  copied: Private<Content>?,
) -> ProofOnly<Bool> fails nothing {
  claim result

  var after = copy before

  // allow(lost-edit): the copy is only made to be asked.
  if report is some(made) { after.reports.put(key, made) } else { after.reports.remove(key) }
  if copied is some(text) {
    after.report_copies.put(copy_key, text)
  } else {
    after.report_copies.remove(copy_key)
  }

  match asked {
    :me => agree(before, after, db => account.me(user, db))
    :about(now) => agree(before, after, db => club.about(user, db, now))
    :coming(now) => agree(before, after, db => changes.coming(user, db, now))
    :history(now) => agree(before, after, db => rulebook.history(user, db, now))
    :on_day(day) => agree(before, after, db => rulebook.on_day(user, db, day))
    :latest(cursor) => agree(before, after, db => thread_list.latest(user, db, cursor))
    :read(id, page) => agree(before, after, db => threads.read(user, db, id, page))
    :preview(id, number) => agree(before, after, db => quotes.preview(user, db, id, number))
    :find(text) => agree(before, after, db => search.find(user, db, text))
    :removals => agree(before, after, db => removal_log.all(user, db))
    :own_removals(now) => agree(before, after, db => removal_log.recent_own(user, db, now))
    :appeals(page) => agree(before, after, db => appeal_queue.waiting(user, db, page))
    :appeal_count => agree(before, after, db => appeal_queue.waiting_count(user, db))
    :appeal(id) => agree(before, after, db => removal_log.appeal_against(user, db, id))
  }
}

type Outcome<T, E> = replied(T) | refused(E)

// A refusal can give a secret away too, so those are compared as well.
fn agree<T, E>(one: State, other: State, ask: fn(State) -> T fails E) -> ProofOnly<Bool> {
  (first, second) = (outcome(one, ask), outcome(other, ask))
  proof_only(identical(first, second))
}

fn outcome<T, E>(db: State, ask: fn(State) -> T fails E) -> Outcome<T, E> {
  :replied(ask(db) catch refusal { return :refused(refusal) })
}
