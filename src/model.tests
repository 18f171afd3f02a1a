// Runs generated steps on the server and on a plain model of NOTES.md, which shares no code with
// it. They have to accept the same steps, and show each person the same things afterward.
import calls { Edit, Seen }
import time { Date }
import server/scenarios { Reply, TestClient, day, kill, start, wait }
import ./account { signed_in }
import ./changes { Change, be_kinder, no_politics }
import ./club { be_kind, march, no_selling }
import ./main { play }
import ./posts { post_in }
import ./removal_log
import ./removals { Forum, after_the_rules_changed, removing }
import ./reports
import ./rulebook
import ./state { Content, Wording }
import ./threads

type Person = owner | mo | ann
type RuleNumber = Int where 1 <= it <= 3
type Pick = Int where 0 <= it <= 2  // This counts back from the newest, and wraps around.
type Days = Int where 7 <= it <= 9  // These lie on both sides of the shortest notice.

type Step =
  | reply(Person)
  | update(Person, Pick)
  | report(Person, Pick)
  | keep(Person, Pick)
  | remove(Person, Pick, RuleNumber)
  | overturn(Person, Pick)
  | reword(RuleNumber, Days)
  | call_off(Pick)
  | pass(Days)
  | restart

type Steps = List<Step> where 8 <= it.size <= 24

data ModelRevision { rule: Int, starts_on: Date, wording: Wording? }

data ModelPost {
  author: Person,
  body: Text,
  judged_on: Date,
  reported_bodies: Map<Person, Text> = Map(),
}

data ModelRemoval { post: Int, cited: ModelRevision, stands: Bool = true }

// This starts as `after_the_rules_changed` leaves the forum. Every post is in its one thread.
data Model {
  today: Date = march(9),
  posts: List<ModelPost> = [
    ModelPost { author: :ann, body: "They ate my beans.", judged_on: march(1) },
  ],
  removals: List<ModelRemoval> = [],
  revisions: List<ModelRevision> = [
    ModelRevision { rule: 1, starts_on: march(1), wording: be_kind },
    ModelRevision { rule: 2, starts_on: march(1), wording: no_selling },
    ModelRevision { rule: 1, starts_on: march(9), wording: be_kinder },
    ModelRevision { rule: 2, starts_on: march(9), wording: none },
    ModelRevision { rule: 3, starts_on: march(9), wording: no_politics },
  ],
}

fn Model.latest(self, rule: Int, date: Date) -> ModelRevision? {
  @revisions.filter(it => it.rule == rule and it.starts_on <= date).max_by(it => it.starts_on)
}

fn Model.removal_of(self, post: Int) -> ModelRemoval? {
  @removals.first_where(removal => removal.post == post and removal.stands)
}

test "the server agrees with a plain model of the forum" (steps: Steps) with scenarios {
  set_time_limit(5m)
  play(() => {
    forum = after_the_rules_changed()
    var model = Model {}, clients = [forum.owner, forum.mo, forum.ann]
    for index, step in steps {
      take_step(edit model, clients, forum.old_thread, step, "Step {index}.")

      // Their sessions would run out in the end.
      if step is :pass(_) {
        clients = [signed_in("owner"), signed_in("mo"), signed_in("ann")]
      }

      for person in Person.all {
        compare_posts(model, person, clients[Int(person)], forum.old_thread)
      }

      compare_rulebook(model, clients[Int(Person.ann)])
    }
  })
}

// `text` is new at each step, so that an edit or a rewording always changes something.
fn take_step(edit model: Model, clients: [TestClient], thread: Text, step: Step, text: Text) {
  owner = clients[Int(Person.owner)]
  match step {
    :reply(person) => {
      model.posts.push(ModelPost { author: person, body: text, judged_on: model.today })
      expect clients[Int(person)].send(Server.posts.reply(thread, text)) == model.posts.size
    }
    :update(person, pick) => {
      at = picked(pick, model.posts.size)
      seen = post_in(owner, thread, at + 1).content else never
      call = Server.posts.update(thread, at + 1, Edit.of(seen, Content { ..seen, body: text }))
      is_allowed = model.posts[at].author == person and model.removal_of(at) is none
      if agreed(clients[Int(person)].post_call(call), is_allowed) {
        model.posts[at].body = text
        model.posts[at].judged_on = model.today
      }
    }
    :report(person, pick) => {
      at = picked(pick, model.posts.size)
      call = Server.reports.add(thread, at + 1, text)
      is_allowed = model.posts[at].author != person and model.removal_of(at) is none
      if agreed(clients[Int(person)].post_call(call), is_allowed) {
        body = copy model.posts[at].body
        _ = model.posts[at].reported_bodies.get_or_insert(person, body)
      }
    }
    :keep(person, pick) => {
      at = picked(pick, model.posts.size)
      author = model.posts[at].author
      judge = if author == :owner { Person.mo } else { Person.owner }
      queue = clients[Int(judge)].send(Server.reports.waiting(1))
      reported = queue.first_where(it => it.post.number == at + 1) else return
      call = Server.reports.dismiss(Seen.of(reported.complaint))
      if agreed(clients[Int(person)].post_call(call), person != :ann and person != author) {
        model.posts[at].reported_bodies = Map()
      }
    }
    :remove(person, pick, rule) => {
      at = picked(pick, model.posts.size)
      cited = model.latest(rule, model.posts[at].judged_on)
      call = removing(post_in(owner, thread, at + 1), rule)
      is_allowed = person != :ann and model.removal_of(at) is none and cited?.wording is not none
      if agreed(clients[Int(person)].post_call(call), is_allowed) {
        model.removals.push(ModelRemoval { post: at, cited: cited else never })
        if model.posts[at].author != person { model.posts[at].reported_bodies = Map() }
      }
    }
    :overturn(person, pick) => if not model.removals.is_empty() {
      at = picked(pick, model.removals.size)
      call = Server.removals.overturn(owner.send(Server.removal_log.all()).reversed()[at].id)
      author = model.posts[model.removals[at].post].author
      is_allowed = person != :ann and person != author and model.removals[at].stands
      if agreed(clients[Int(person)].post_call(call), is_allowed) {
        model.removals[at].stands = false
      }
    }
    :reword(rule, days) => {
      (wording, starts_on) = (Wording { title: "Reworded", text }, later(model.today, days))
      is_taken = model.revisions.any(it => it.rule == rule and it.starts_on == starts_on)
      if agreed(
        owner.post_call(Server.changes.revise(rule, wording, starts_on)),
        days > 7 and not is_taken,
      ) {
        model.revisions.push(ModelRevision { rule, starts_on, wording })
      }
    }
    :call_off(pick) => {
      at = picked(pick, model.revisions.size)
      ModelRevision { rule, starts_on, wording } = copy model.revisions[at]
      before = model.latest(rule, later(starts_on, -1))?.wording
      call = Server.changes.call_off(Seen.of(Change { rule, starts_on, before, after: wording }))
      days_needed = if before is none { 1 } else { 8 }
      if agreed(owner.post_call(call), starts_on >= later(model.today, days_needed)) {
        model.revisions.remove(at)
      }
    }
    :pass(days) => {
      wait(day * days)
      model.today = later(model.today, days)
    }
    :restart => {
      kill()
      start([])
    }
  }
}

// Expects that the server accepted the call just if the model allows it, and returns whether it
// did.
fn agreed(reply: Reply, is_allowed: Bool) -> Bool {
  if is_allowed { expect reply.status() == 200 } else { expect reply.status() is 400 | 403 }
  is_allowed
}

fn picked(pick: Pick, size: Int) -> Int { size - 1 - pick % size }
fn later(date: Date, days: Int) -> Date { date.plus_days(days) else never }

fn compare_posts(model: Model, person: Person, client: TestClient, thread: Text) {
  shown = client.send(Server.threads.read(thread, 1)).posts
  expect shown.size == model.posts.size
  var reported = List<(Int, Int, List<Text>)>()
  for at, post in model.posts {
    removal = model.removal_of(at)
    may_read = removal is none or person != :ann or person == post.author
    expect if may_read { shown[at].content?.body == post.body } else { shown[at].content is none }
    expect shown[at].removal?.cited.wording == removal?.cited.wording
    expect shown[at].judged_on == post.judged_on
    expect time.date(shown[at].edited_at else shown[at].written_at) == post.judged_on
    if person != :ann and person != post.author and post.reported_bodies.size > 0 {
      var copies = List<Text>()
      for _, body in post.reported_bodies {
        if body != post.body and not copies.has(body) { copies.push(body) }
      }

      reported.push((at + 1, post.reported_bodies.size, copies))
    }
  }

  expect client.send(Server.reports.waiting_count()) == reported.size
  if person != :ann {
    queue = client.send(Server.reports.waiting(1))
    listed = queue.map(it => {
      copies = it.copies.contents.map(content => Text(content.body))
      (it.post.number, Int(it.complaint.reports.size), copies)
    })

    expect listed.sorted() == reported
  }
}

fn compare_rulebook(model: Model, client: TestClient) {
  for date in Set.of(model.posts.map(post => post.judged_on) + [model.today]) {
    offered = client.send(Server.rulebook.on_day(date)).map(cited => cited.wording)
    expect offered == [1, 2, 3].filter_map(rule => model.latest(rule, date)?.wording)
  }

  versions = client.send(Server.rulebook.history()).flat_map(rule => rule.versions)
  revisions = model.revisions.sorted_by(it => (it.rule, it.starts_on))
  expect versions.map(it => it.wording) == revisions.map(it => it.wording)
  for at, revision in revisions {
    citing = model.removals.filter(removal => removal.cited == revision)
    expect versions[at].removals == citing.count(removal => removal.stands)
    expect versions[at].overturned == citing.count(removal => not removal.stands)
  }
}
