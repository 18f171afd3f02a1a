// What people do and read in a scene. A name that ends in "ing" makes a call and doesn't send it.
import calls { Edit, ExportCall, Seen }
import test_tabs { BrowserTab, css }
import time { Date }
import server/scenarios { TestClient }
import ../../share/appeal_status
import ../account { signed_in }
import ../appeals { Decision }
import ../people { id_of }
import ../posts
import ../quotes { Answered }
import ../removal_log
import ../removals { Judged }
import ../state { Content, Note, PostBody, ThreadTitle }
import ../threads { ShownPost }
import ./calendar { go_to }

// ## Posts

// Starts a thread that's titled "Slugs", and returns its id.
pub fn started(author: TestClient, body: PostBody = "They ate my beans.") -> Text {
  author.send(Server.posts.start_thread("Slugs", body))
}

pub fn post_in(reader: TestClient, thread: Str, number: Int = 1) -> ShownPost {
  copy reader.send(Server.threads.read(thread, 1)).posts[number - 1]
}

// With no `title`, the post keeps any that it has.
pub fn edit_post(
  editor: TestClient,
  thread: Str,
  body: PostBody,
  title: ThreadTitle? = none,
  number: Int = 1,
) {
  seen = post_in(editor, thread, number).content else panic("they can't read it")
  edited = Content { title: if title is none { seen.title } else { title }, body }
  _ = editor.send(Server.posts.update(thread, number, Edit.of(seen, edited)))
}

// The call that a page makes once it has shown `words` as the quote of that post.
pub fn answering(
  thread: Str,
  number: Int,
  words: Str,
  body: PostBody = "Too early.",
) -> ExportCall<Int> {
  Server.posts.reply(thread, body, answering: Answered { number, words })
}

// Returns a quote's heading and words, and then the reply's own, in the order that they're shown.
pub fn lines_in(tab: BrowserTab, place: Str) -> List<Text> {
  tab.texts(css("{place} figcaption, {place} blockquote, {place} .post-body"))
}

// ## Removals

pub fn removing(post: ShownPost, rule: Int, note: Note = "") -> ExportCall<()> {
  ShownPost { thread_id, number, content, judged_on, .. } = post
  Server.removals.remove(Seen.of(Judged { thread_id, number, content, judged_on }), rule, note)
}

// Removes a post, and returns the removal's id.
pub fn removed(
  moderator: TestClient,
  thread: Str,
  rule: Int,
  number: Int = 1,
  note: Note = "",
) -> Text {
  moderator.send(removing(post_in(moderator, thread, number), rule, note))
  post_in(moderator, thread, number).removal?.id else never
}

pub fn restore_first_post(moderator: TestClient, thread: Str) {
  removal = post_in(moderator, thread).removal else panic("it hasn't been removed")
  stage = appeal_status.stage_of(removal.appeal?.status)
  moderator.send(Server.removals.overturn(removal.id, stage))
}

pub fn choose_rule(tab: BrowserTab, rule: Int) { tab.click(css("input[value='{rule}']")) }

// ## Appeals

pub const no_sale = "Giving isn't selling."

pub fn deciding(id: Str, decision: Decision) -> ExportCall<()> {
  Server.appeals.decide(id, decision, no_sale)
}

// These each sign in afresh, since a session can have run out or been ended.
pub fn disable_ann(on: Date) { set_ann_disabled(on, "mo", true) }
pub fn enable_ann(on: Date) { set_ann_disabled(on, "owner", false) }

fn set_ann_disabled(on: Date, by: Str, is_disabled: Bool) {
  if time.date(Clock.now()) != on { go_to(on) }
  staff = signed_in(by)
  _ = staff.send(Server.people.set_disabled(id_of(staff, "ann"), is_disabled))
}

// Expects that the post and Ann's first screen both give this as her last day.
pub fn expect_last_day(thread: Str, last_day: Date) {
  ann = signed_in("ann")
  expect post_in(ann, thread).removal?.last_day_to_appeal == last_day
  expect ann.send(Server.removal_log.recent_own()).map(it => it.last_day_to_appeal)
    == [some(last_day)]
}
