// Runs generated steps on the server and on a plain model of NOTES.md, which shares no code with
// it. They have to accept the same steps, and show each person the same things afterward.
import calls { Edit, Seen }
import time { Date }
import server/scenarios { Reply, TestClient, day, kill, start, wait }
import ../share/appeal_status { AppealStage }
import ./account { signed_in }
import ./appeal_queue
import ./appeals { Decision }
import ./changes { Change }
import ./helpers/actions { answering, post_in, removing }
import ./helpers/calendar { march }
import ./helpers/forum { after_the_rules_changed, opening }
import ./helpers/wordings { be_kind, be_kinder, no_politics, no_selling }
import ./main { play }
import ./people { id_of }
import ./posts
import ./removal_log
import ./removals
import ./reports
import ./rulebook
import ./state { Content, Wording }
import ./threads { ShownPost }

type Person = owner | mo | ann
type RuleNumber = Int where 1 <= it <= 3
type Pick = Int where 0 <= it <= 2  // This counts back from the newest, and wraps around.
type Days = Int where 7 <= it <= 9  // These lie on both sides of the shortest notice.
type Verdict = uphold | allow | change_to(RuleNumber)

type Step =
  | reply(Person)
  | answer(Person, Pick, is_stale: Bool)
  | update(Person, Pick)
  | report(Person, Pick)
  | keep(Person, Pick)
  | remove(Person, Pick, RuleNumber)
  | overturn(Person, Pick, told: AppealStage?)  // With none, they were told how it stands now.
  | appeal(Person, Pick)
  | decide(Person, Pick, Verdict)
  | reword(RuleNumber, Days)
  | repeal(RuleNumber, Days)
  | correct(Pick, Days)
  | call_off(Pick, is_told_of_repeal: Bool)
  | pass(Days)
  | disable_ann_for(Days)
  | restart

type Steps = List<Step> where 8 <= it.size <= 24

data ModelRevision { rule: Int, starts_on: Date, wording: Wording? }

data ModelQuote { post: Int, words: Text, is_edited_since: Bool = false }

data ModelPost {
  author: Person,
  body: Text,
  judged_on: Date,
  reported_bodies: Map<Person, Text> = Map(),
  rules_beaten: List<Int> = [],
  quote: ModelQuote? = none,
}

type Stage = unappealed | waiting | upheld | allowed | rule_changed | conceded

data ModelRemoval {
  post: Int,
  cited: ModelRevision,
  made_by: Person,
  last_day_to_appeal: Date,
  stands: Bool = true,
  stage: Stage = :unappealed,
}

// This starts as `after_the_rules_changed` leaves the forum. Every post is in its one thread, and
// Max and Bo do nothing.
data Model {
  today: Date = march(9),
  posts: List<ModelPost> = [
    ModelPost { author: :ann, body: "They ate my beans.", judged_on: march(1) },
  ],
  removals: List<ModelRemoval> = [],
  appealed: List<Int> = [],  // These are places in `removals`, in the order of their appeals.
  revisions: List<ModelRevision> = [
    ModelRevision { rule: 1, starts_on: march(1), wording: be_kind },
    ModelRevision { rule: 2, starts_on: march(1), wording: no_selling },
    ModelRevision { rule: 1, starts_on: march(9), wording: be_kinder },
    ModelRevision { rule: 2, starts_on: march(9), wording: none },
    ModelRevision { rule: 3, starts_on: march(9), wording: no_politics },
  ],
}

fn Model.latest(self, rule: Int, date: Date) -> ModelRevision? {
  @revisions.filter(it => it.rule == rule and it.starts_on <= date).max_by(it => it.starts_on)
}

fn Model.replaced_by(self, revision: ModelRevision) -> Wording? {
  @latest(revision.rule, later(revision.starts_on, -1))?.wording
}

fn Model.seen(self, revision: ModelRevision) -> Seen<Change> {
  ModelRevision { rule, starts_on, wording } = revision
  Seen.of(Change { rule, starts_on, before: @replaced_by(revision), after: wording })
}

fn Model.is_open_to_change(self, revision: ModelRevision) -> Bool {
  revision.starts_on >= later(@today, if @replaced_by(revision) is none { 1 } else { 8 })
}

// Each revision has a day of its own, and changes its rule.
fn Model.makes_sense(self) -> Bool {
  Set.of(@revisions.map(it => (it.rule, it.starts_on))).size == @revisions.size
    and @revisions.all(it => it.wording != @replaced_by(it))
}

// Returns the places in `revisions` of each wording and each later repeal of its rule.
fn Model.wordings_before_repeals(self) -> List<(Int, Int)> {
  var pairs = List<(Int, Int)>()
  for i, worded in @revisions {
    for j, repeal in @revisions {
      is_pair = worded.wording is not none and repeal.wording is none and worded.rule == repeal.rule
      if is_pair and worded.starts_on < repeal.starts_on { pairs.push((i, j)) }
    }
  }

  pairs
}

fn Model.removal_of(self, post: Int) -> ModelRemoval? {
  @removals.first_where(removal => removal.post == post and removal.stands)
}

fn Model.may_read(self, person: Person, post: Int) -> Bool {
  @removal_of(post) is none or person != :ann or person == @posts[post].author
}

fn Model.may_decide(self, person: Person, removal: ModelRemoval) -> Bool {
  removal.stage is :waiting
    and person != :ann
    and person != @posts[removal.post].author
    and not @removals.any(it => it.post == removal.post and it.made_by == person)
}

// Returns the removal that would be made, or none if the post can't be removed under that rule.
fn Model.new_removal(self, person: Person, post: Int, rule: Int) -> ModelRemoval? {
  cited = try @latest(rule, @posts[post].judged_on)
  if cited.wording is none or @posts[post].rules_beaten.has(rule) { return none }
  ModelRemoval { post, cited, made_by: person, last_day_to_appeal: later(@today, 14) }
}

fn Model.win(edit self, at: Int, stage: Stage) {
  @removals[at].stage = stage
  @removals[at].stands = false
  @posts[@removals[at].post].rules_beaten.push(@removals[at].cited.rule)
}

test "the server agrees with a plain model of the forum" (steps: Steps) with scenarios {
  set_time_limit(5m)
  compare_steps(steps)
}

// Generated steps seldom get this far by themselves.
test "the server agrees with the model after an appeal" (steps: Steps) with scenarios {
  set_time_limit(5m)
  next = each(
    Step.restart,
    :overturn(:mo, 0, none),
    :decide(:owner, 0, :uphold),
    :decide(:owner, 0, :allow),
    :decide(:owner, 0, :change_to(1)),
  )
  opening: List<Step> = [:remove(:mo, 0, 2), :appeal(:ann, 0), next]
  compare_steps(opening + steps)
}

// Ann is the model's only ordinary member, so it's her quote of someone else that can be hidden
// from her.
test "the server agrees with the model after a quote" (steps: Steps) with scenarios {
  set_time_limit(5m)
  next = each(Step.update(:mo, 1), :remove(:owner, 1, 1))
  opening: List<Step> = [:answer(:mo, 0, false), :answer(:ann, 0, false), next]
  compare_steps(opening + steps)
}

// Rule 2 is to come back for a day, and rule 1 to be reworded for its last.
test "the server agrees with the model after a repeal is scheduled" (steps: Steps) with scenarios {
  set_time_limit(5m)
  (rule, is_fixed) = (each(1, 2), each(false, true))
  var opening: List<Step> = [:reword(rule, 8), :repeal(rule, 9)]
  if is_fixed { opening.push(:pass(7)) }
  opening.push(each(Step.correct(1, 9), :correct(0, 8), :call_off(1, false), :call_off(1, true)))
  compare_steps(opening + steps)
}

fn compare_steps(steps: [Step]) {
  play(() => {
    forum = after_the_rules_changed()
    var model = Model {}, clients = [forum.owner, forum.mo, forum.ann]
    for index, step in steps {
      take_step(edit model, clients, forum.thread, step, "Step {index}.")

      // Their sessions would run out in the end, and being disabled ends Ann's.
      if step is :pass(_) | :disable_ann_for(_) {
        clients = [signed_in("owner"), signed_in("mo"), signed_in("ann")]
      }

      for person in Person.all {
        compare_posts(model, person, clients[Int(person)], forum.thread)
        compare_appeals(model, person, clients[Int(person)])
      }

      compare_rulebook(model, clients[Int(Person.ann)])
    }
  })
}

// `text` is new at each step, so that an edit or a rewording always changes something.
fn take_step(edit model: Model, clients: [TestClient], thread: Text, step: Step, text: Text) {
  owner = clients[Int(Person.owner)]
  match step {
    :reply(person) => {
      model.posts.push(ModelPost { author: person, body: text, judged_on: model.today })
      expect clients[Int(person)].send(Server.posts.reply(thread, text)) == model.posts.size
    }
    :answer(person, pick, is_stale) => {
      at = picked(pick, model.posts.size)
      words: Text = if is_stale { "Other words." } else { model.posts[at].body }
      call = answering(thread, at + 1, words, text)
      if agreed(
        clients[Int(person)].post_call(call),
        not is_stale and model.removal_of(at) is none,
      ) {
        quote = ModelQuote { post: at, words }
        model.posts.push(ModelPost { author: person, body: text, judged_on: model.today, quote })
      }
    }
    :update(person, pick) => {
      at = picked(pick, model.posts.size)
      seen = post_in(owner, thread, at + 1).content else never
      call = Server.posts.update(thread, at + 1, Edit.of(seen, Content { ..seen, body: text }))
      is_allowed = model.posts[at].author == person and model.removal_of(at) is none
      if agreed(clients[Int(person)].post_call(call), is_allowed) {
        model.posts[at].body = text
        model.posts[at].judged_on = model.today
        model.posts[at].rules_beaten = []
        for edit post in model.posts {
          if edit post.quote is some(quote) and quote.post == at { quote.is_edited_since = true }
        }
      }
    }
    :report(person, pick) => {
      at = picked(pick, model.posts.size)
      call = Server.reports.add(thread, at + 1, text)
      is_allowed = model.posts[at].author != person and model.removal_of(at) is none
      if agreed(clients[Int(person)].post_call(call), is_allowed) {
        body = copy model.posts[at].body
        _ = model.posts[at].reported_bodies.get_or_insert(person, body)
      }
    }
    :keep(person, pick) => {
      at = picked(pick, model.posts.size)
      author = model.posts[at].author
      judge = if author == :owner { Person.mo } else { Person.owner }
      queue = clients[Int(judge)].send(Server.reports.waiting(1))
      reported = queue.first_where(it => it.post.number == at + 1) else return
      call = Server.reports.dismiss(Seen.of(reported.complaint))
      if agreed(clients[Int(person)].post_call(call), person != :ann and person != author) {
        model.posts[at].reported_bodies = Map()
      }
    }
    :remove(person, pick, rule) => {
      at = picked(pick, model.posts.size)
      removal = model.new_removal(person, at, rule)
      call = removing(post_in(owner, thread, at + 1), rule)
      is_allowed = person != :ann and model.removal_of(at) is none and removal is not none
      if agreed(clients[Int(person)].post_call(call), is_allowed) {
        model.removals.push(removal else never)
        if model.posts[at].author != person { model.posts[at].reported_bodies = Map() }
      }
    }
    :overturn(person, pick, told) => if not model.removals.is_empty() {
      at = picked(pick, model.removals.size)
      stage: AppealStage = match model.removals[at].stage {
        :unappealed => :unappealed
        :waiting => :waiting
        else => :closed
      }

      call = Server.removals.overturn(removal_id(owner, at), told else stage)
      author = model.posts[model.removals[at].post].author
      is_waiting = model.removals[at].stage is :waiting
      is_allowed = person != :ann
        and person != author
        and model.removals[at].stands
        and (told is none or told == stage)
        and (not is_waiting or model.removals[at].made_by == person)
      if agreed(clients[Int(person)].post_call(call), is_allowed) {
        model.removals[at].stands = false
        if is_waiting { model.win(at, :conceded) }
      }
    }
    :appeal(person, pick) => if not model.removals.is_empty() {
      appeal(edit model, person, clients[Int(person)], picked(pick, model.removals.size))
    }
    :decide(person, pick, verdict) => if not model.removals.is_empty() {
      decide(edit model, person, clients[Int(person)], picked(pick, model.removals.size), verdict)
    }
    :reword(rule, days) =>
      revise(edit model, owner, rule, Wording { title: "Reworded", text }, days)
    :repeal(rule, days) => revise(edit model, owner, rule, none, days)
    :correct(pick, days) =>
      correct(edit model, owner, picked(pick, model.revisions.size), days, text)
    :call_off(pick, is_told) =>
      call_off(edit model, owner, picked(pick, model.revisions.size), is_told)
    :pass(days) => {
      wait(day * days)
      model.today = later(model.today, days)
    }
    :disable_ann_for(days) => {
      ann_id = id_of(owner, "ann")
      _ = owner.send(Server.people.set_disabled(ann_id, true))
      wait(day * days)
      _ = owner.send(Server.people.set_disabled(ann_id, false))
      for edit removal in model.removals {
        if model.posts[removal.post].author == :ann and model.today <= removal.last_day_to_appeal {
          removal.last_day_to_appeal = later(model.today, days + 14)
        }
      }

      model.today = later(model.today, days)
    }
    :restart => {
      kill()
      start([])
    }
  }
}

fn revise(edit model: Model, owner: TestClient, rule: Int, wording: Wording?, days: Days) {
  starts_on = later(model.today, days)
  var revised = copy model
  revised.revisions.push(ModelRevision { rule, starts_on, wording })
  call = Server.changes.revise(rule, wording, starts_on)
  if agreed(owner.post_call(call), days > 7 and revised.makes_sense()) { model = revised }
}

fn correct(edit model: Model, owner: TestClient, at: Int, days: Days, text: Text) {
  was = copy model.revisions[at]
  wording = was.wording.map(it => Wording { ..it, text })
  var corrected = copy model
  corrected.revisions[at] = ModelRevision { ..was, starts_on: later(model.today, days), wording }
  keeps_order =
    model.wordings_before_repeals().all(it => corrected.wordings_before_repeals().has(it))
  call = Server.changes.correct(model.seen(was), wording, later(model.today, days))
  is_allowed = model.is_open_to_change(was) and days > 7 and keeps_order and corrected.makes_sense()
  if agreed(owner.post_call(call), is_allowed) { model = corrected }
}

fn call_off(edit model: Model, owner: TestClient, at: Int, is_told_of_repeal: Bool) {
  was = copy model.revisions[at]
  following = model.revisions.filter(it => it.rule == was.rule and it.starts_on > was.starts_on)
  next = following.min_by(it => it.starts_on)
  takes_repeal = next is some(it) and it.wording is none and not model.is_open_to_change(it)
  var left = copy model
  left.revisions.retain(it => it != was and not (takes_repeal and it == next))
  told = if takes_repeal and is_told_of_repeal { next?.starts_on } else { none }
  call = Server.changes.call_off(model.seen(was), with_repeal_on: told)
  is_allowed =
    model.is_open_to_change(was) and (is_told_of_repeal or not takes_repeal) and left.makes_sense()
  if agreed(owner.post_call(call), is_allowed) { model = left }
}

fn appeal(edit model: Model, person: Person, client: TestClient, at: Int) {
  removal = copy model.removals[at]
  is_allowed = removal.stands
    and removal.stage is :unappealed
    and model.posts[removal.post].author == person
    and removal.made_by != person
    and model.today <= removal.last_day_to_appeal
  if agreed(client.post_call(Server.appeals.add(removal_id(client, at), "Unfair.")), is_allowed) {
    model.removals[at].stage = :waiting
    model.appealed.push(at)
  }
}

fn decide(edit model: Model, person: Person, client: TestClient, at: Int, verdict: Verdict) {
  removal = copy model.removals[at]
  decision: Decision = match verdict {
    :uphold => :uphold
    :allow => :allow
    :change_to(rule) => :change_rule(rule)
  }

  var decided = copy model, is_allowed = model.may_decide(person, removal)
  match verdict {
    :uphold => decided.removals[at].stage = :upheld
    :allow => decided.win(at, :allowed)
    :change_to(rule) => {
      decided.win(at, :rule_changed)
      if decided.new_removal(person, removal.post, rule) is some(replacement) {
        decided.removals.push(replacement)
      } else {
        is_allowed = false
      }
    }
  }

  call = Server.appeals.decide(removal_id(client, at), decision, "On balance.")
  if agreed(client.post_call(call), is_allowed) { model = decided }
}

fn removal_id(client: TestClient, at: Int) -> Text {
  copy client.send(Server.removal_log.all()).reversed()[at].id
}

// Expects that the server accepted the call just if the model allows it, and returns whether it
// did.
fn agreed(reply: Reply, is_allowed: Bool) -> Bool {
  if is_allowed { expect reply.status() == 200 } else { expect reply.status() is 400 | 403 }
  is_allowed
}

fn picked(pick: Pick, size: Int) -> Int { size - 1 - pick % size }
fn later(date: Date, days: Int) -> Date { date.plus_days(days) else never }

fn compare_posts(model: Model, person: Person, client: TestClient, thread: Text) {
  shown = client.send(Server.threads.read(thread, 1)).posts
  expect shown.size == model.posts.size
  var reported = List<(Int, Int, List<Text>)>()
  for at, post in model.posts {
    removal = model.removal_of(at)
    may_read = model.may_read(person, at)
    expect if may_read { shown[at].content?.body == post.body } else { shown[at].content is none }
    expect shown[at].removal?.cited.wording == removal?.cited.wording
    if shown[at].removal?.last_day_to_appeal is some(last_day) {
      expect last_day == removal?.last_day_to_appeal
    }

    compare_quote(model, person, if may_read { post.quote } else { none }, shown[at])
    expect shown[at].judged_on == post.judged_on
    expect shown[at].ruled_out == post.rules_beaten
    expect time.date(shown[at].edited_at else shown[at].written_at) == post.judged_on
    if person != :ann and person != post.author and post.reported_bodies.size > 0 {
      var copies = List<Text>()
      for _, body in post.reported_bodies {
        if body != post.body and not copies.has(body) { copies.push(body) }
      }

      reported.push((at + 1, post.reported_bodies.size, copies))
    }
  }

  expect client.send(Server.reports.waiting_count()) == reported.size
  if person != :ann {
    queue = client.send(Server.reports.waiting(1))
    listed = queue.map(it => {
      copies = it.copies.contents.map(content => Text(content.body))
      (it.post.number, Int(it.complaint.reports.size), copies)
    })

    expect listed.sorted() == reported
  }
}

fn compare_quote(model: Model, person: Person, expected: ModelQuote?, post: ShownPost) {
  expect (post.quote is none) == (expected is none)
  (some(quote), some(shown)) = (expected, post.quote) else return
  author = model.posts[quote.post].author
  expect shown.number == quote.post + 1 and shown.author.lower_ascii() == author.name
  expect shown.is_edited_since == quote.is_edited_since
  expect shown.removed_under == model.removal_of(quote.post)?.cited.rule
  if model.may_read(person, quote.post) {
    expect shown.excerpt?.words == quote.words
  } else {
    expect shown.excerpt is none
  }
}

fn compare_appeals(model: Model, person: Person, client: TestClient) {
  log = client.send(Server.removal_log.all()).reversed()
  expect log.size == model.removals.size
  for at, removal in model.removals {
    expect removal.stage.name == match log[at].appeal {
      none => "unappealed"
      some(:waiting) => "waiting"
      some(:closed(outcome, _, _)) => outcome.name
    }

    is_party = person != :ann or model.posts[removal.post].author == person
    expect log[at].may_read_appeal == (is_party and removal.stage is not :unappealed)
  }

  if person == :ann { return }
  queue = model.appealed.filter(at => model.may_decide(person, model.removals[at]))
  expect client.send(Server.appeal_queue.waiting(1)).map(it => it.id) == queue.map(at => log[at].id)
}

fn compare_rulebook(model: Model, client: TestClient) {
  for date in Set.of(model.posts.map(post => post.judged_on) + [model.today]) {
    offered = client.send(Server.rulebook.on_day(date)).map(cited => cited.wording)
    expect offered == [1, 2, 3].filter_map(rule => model.latest(rule, date)?.wording)
  }

  versions = client.send(Server.rulebook.history()).flat_map(rule => rule.versions)
  revisions = model.revisions.sorted_by(it => (it.rule, it.starts_on))
  expect versions.map(it => it.wording) == revisions.map(it => it.wording)
  for at, revision in revisions {
    citing = model.removals.filter(removal => removal.cited == revision)
    expect versions[at].removals == citing.count(removal => removal.stands)
    expect versions[at].overturned == citing.count(removal => not removal.stands)
    expect versions[at].appealed == citing.count(removal => removal.stage is not :unappealed)
    expect versions[at].appeals_won
      == citing.count(removal => removal.stage is :allowed | :rule_changed | :conceded)
  }
}
