import server/access_test { Customer }
import server/request_search
import server/scenarios { Reply, TestClient, anonymous }
import server/two_worlds
import ./account { joined, signed_in }
import ./appeals
import ./changes
import ./club
import ./helpers/actions { answering, edit_post, post_in, removed, removing, started }
import ./helpers/calendar { march }
import ./helpers/forum { no_trading, opened }
import ./helpers/wordings { be_kinder }
import ./main { play }
import ./people { invited, pending }
import ./posts { PostBody }
import ./quotes
import ./removal_log
import ./removals
import ./reports
import ./thread_list
import ./threads { ShownPost }

// This fails if a user can see or change what's another's, or use what's only for staff. It finds
// each export by itself, so whatever the forum is meant to share has to be listed here.
test "each route keeps users apart" with scenarios {
  set_time_limit(5m)
  access_test.run(play_when_open, set_up_users, [
    :shared("/_calls/account/join"),
    :shared("/_calls/reset/*"),
    :shared("/_calls/club/about"),
    :shared("/_calls/thread_list/latest"),
    :shared("/_calls/threads/*"),
    :shared("/_calls/badges/all"),
    :shared("/_calls/search/find"),
    :shared("/_calls/removal_log/all"),
    :shared("/_calls/posts/reply"),
    :shared("/_calls/quotes/preview"),
    :shared("/_calls/reports/add"),
    :shared("/_calls/rulebook/*"),
    :shared("/_calls/changes/coming"),
  ])
}

test "no request breaks a guarantee or panics" (seed: request_search.Seed) with scenarios {
  set_time_limit(10m)
  request_search.run(play_when_open, seed, set_up_users)
}

// The first test lets a `:shared` route send anything. This one plays a scene twice, changing only
// a secret, and fails if any route then sends an outsider something different.
test "only moderators can tell what a member's email address is" with scenarios {
  set_time_limit(5m)
  two_worlds.run(play, worlds => {
    (owner, (bo, _)) = (signed_in("owner"), invited("bo"))
    _ = worlds.secretly_either(
      owner: owner,
      outsiders: [bo, anonymous()],
      () => owner.post_call(Server.people.invite("Ann", "ann@example.com", :member)),
      () => owner.post_call(Server.people.invite("Ann", "amy@example.com", :member)),
    )

    _ = bo.post_call(Server.removals.overturn("none", :unappealed))
  })
}

test "other members can't tell what a removed post or its note says" with scenarios {
  set_time_limit(5m)
  two_worlds.run(play_when_open, worlds => {
    (owner, ann, bo) = (signed_in("owner"), joined("ann"), joined("bo"))
    _ = worlds.secretly_either(
      owner: ann,
      outsiders: [bo, anonymous()],
      () => post_and_remove(ann, owner, "turnip"),
      () => post_and_remove(ann, owner, "radish"),
    )

    // These calls compare what was seen with what's saved, so they could confirm a guess.
    id = bo.send(Server.thread_list.latest("")).threads[0].id
    guess = Content { title: "Bo is a turnip", body: "A real turnip." }
    _ = bo.post_call(Server.posts.update(id, 1, calls.Edit.of(guess, Content {
      ..guess,
      body: "No.",
    })))

    _ = bo.post_call(removing(ShownPost { ..post_in(bo, id), content: guess }, 1))
    complaint = reports.Complaint { thread_id: id, number: 1, content: guess, reports: [] }
    _ = bo.post_call(Server.reports.dismiss(calls.Seen.of(complaint)))
  })
}

test "other members can't tell what a quote of a removed post says" with scenarios {
  set_time_limit(5m)
  two_worlds.run(play_when_open, worlds => {
    (owner, ann, bo) = (signed_in("owner"), joined("ann"), joined("bo"))
    id = started(ann)
    _ = worlds.secretly_either(
      owner: ann,
      outsiders: [bo, anonymous()],
      () => quote_and_remove(ann, owner, id, "Bo is a turnip."),
      () => quote_and_remove(ann, owner, id, "Bo is a radish."),
    )

    _ = bo.post_call(answering(id, 1, "Bo is a turnip."))
    _ = bo.post_call(Server.quotes.preview(id, 1))
  })
}

test "neither its author nor other members can tell that a post has been reported" with scenarios {
  set_time_limit(5m)
  two_worlds.run(play_when_open, worlds => {
    ((mo, _), ann, bo) = (invited("mo", :moderator), joined("ann"), joined("bo"))
    (id, probed) = (started(mo), started(mo))
    _ = worlds.secretly(owner: signed_in("owner"), outsiders: [mo, bo], () => {
      ann.send(Server.reports.add(probed, 1, "Rude."))
      ann.post_call(Server.reports.add(id, 1, "Rude."))
    })

    // Mo's removal clears this post's reports, and the other's is left for the reads that follow.
    no_reports = calls.Seen.of(reports.Complaint {
      thread_id: probed,
      number: 1,
      content: post_in(bo, probed).content,
      reports: [],
    })

    for outsider in [bo, mo] {
      _ = outsider.post_call(Server.reports.dismiss(no_reports))
      _ = outsider.post_call(removing(post_in(outsider, probed), 1))
    }
  })
}

test "neither its author nor other members can tell what a report's copy says" with scenarios {
  set_time_limit(5m)
  two_worlds.run(play_when_open, worlds => {
    ((mo, _), ann, bo) = (invited("mo", :moderator), joined("ann"), joined("bo"))
    id = started(mo)
    _ = worlds.secretly_either(
      owner: signed_in("owner"),
      outsiders: [mo, ann, bo],
      () => report_and_edit_away(mo, bo, id, "Bo is a turnip."),
      () => report_and_edit_away(mo, bo, id, "Bo is a radish."),
    )

    for outsider in [ann, bo, mo] {
      _ = outsider.post_call(Server.reports.copies(id, 1, 1))
      _ = outsider.post_call(removing(post_in(outsider, id), 1))
    }
  })
}

test "other members can't tell what an appeal's grounds or reason say" with scenarios {
  set_time_limit(5m)
  two_worlds.run(play_when_open, worlds => {
    (owner, (mo, _)) = (signed_in("owner"), invited("mo", :moderator))
    (ann, bo) = (joined("ann"), joined("bo"))
    ids = List.filled_by(3, _ => removed(mo, started(ann), 2, note: no_trading))
    _ = worlds.secretly_either(
      owner: ann,
      outsiders: [bo, anonymous()],
      () => appeal_and_decide(ann, owner, ids, "turnip"),
      () => appeal_and_decide(ann, owner, ids, "radish"),
    )

    _ = bo.post_call(Server.account.rename(calls.Edit.of("bo", "Bo")))
    for id in ids {
      _ = bo.post_call(Server.removal_log.appeal_against(id))
      _ = bo.post_call(Server.appeals.add(id, "It was a turnip."))
      _ = bo.post_call(Server.appeals.decide(id, :allow, "It was no turnip."))
    }
  })
}

fn appeal_and_decide(author: TestClient, decider: TestClient, ids: [Text], word: Str) -> Reply {
  for id in ids { author.send(Server.appeals.add(id, "It was a {word}.")) }
  decider.send(Server.appeals.decide(ids[0], :uphold, "It was no {word}."))
  decider.send(Server.appeals.decide(ids[1], :change_rule(1), "It was no {word}."))
  decider.post_call(Server.appeals.decide(ids[2], :allow, "It was no {word}."))
}

fn report_and_edit_away(
  author: TestClient,
  reporter: TestClient,
  id: Str,
  insult: PostBody,
) -> Reply {
  edit_post(author, id, insult)
  reply = reporter.post_call(Server.reports.add(id, 1, "Rude."))
  edit_post(author, id, "Nice beans.")
  reply
}

fn quote_and_remove(author: TestClient, moderator: TestClient, id: Str, insult: PostBody) -> Reply {
  edit_post(author, id, insult)
  _ = moderator.send(answering(id, 1, insult))
  moderator.post_call(removing(post_in(moderator, id), 1))
}

fn post_and_remove(author: TestClient, moderator: TestClient, insult: Str) -> Reply {
  id = author.send(Server.posts.start_thread("Bo is a {insult}", "A real {insult}."))
  moderator.post_call(removing(post_in(moderator, id), 1, note: "Nobody is a {insult}."))
}

// List what a lower role may use after `except`, so that a route that's added later is refused too.
const only_for_owners = """
  /_calls/club/open /_calls/club/rename /_calls/changes/*
  /_calls/people/* except /_calls/people/list /_calls/people/invite /_calls/people/withdraw
  /_calls/people/set_disabled /_calls/changes/coming
  """

const only_for_members = """
  /_calls/* except /_calls/account/join /_calls/account/sign_in /_calls/reset/*
  /_calls/session /_calls/sign_out
  """

fn play_when_open(scene: fn()) {
  play(() => {
    owner = opened()
    owner.send(Server.changes.revise(1, be_kinder, march(20)))

    // This gives the searches an example that works however often they replay it.
    _ = owner.send(Server.club.rename(calls.Edit.of("Allotment Society", "Allotment Society")))
    scene()
  })
}

// This is called for each of two users, on one server. If the test can't make an export work, it
// prints a line to add here, and a release waits for that.
fn set_up_users(name: Str) -> Customer {
  (user, signed_out, owner) = (joined(name), joined("old-{name}"), signed_in("owner"))
  expect signed_out.post("/_calls/sign_out", "").status() == 204
  ((clerk, _), (leaver, leaver_id)) =
    (invited("clerk-{name}", :moderator), invited("left-{name}", :moderator))
  edit_post(user, started(user, "Hello from {name}."), "Hello again from {name}.")
  rude_thread = started(user, "Rudeness from {name}.")
  _ = user.send(answering(rude_thread, 1, "Rudeness from {name}.", "Sorry, says {name}."))
  _ = user.send(Server.quotes.preview(rude_thread, 1))
  restored = removed(owner, started(user, "A swap from {name}."), 1, note: no_trading)
  conceded = removed(clerk, started(user, "A loan from {name}."), 2, note: no_trading)
  owner.send(removing(post_in(owner, started(user, "An advert from {name}.")), 2))
  (unwanted_id, _) = pending("unwanted-{name}")
  _ = owner.send(Server.people.set_role(pending("waiting-{name}", :moderator).0, :member))
  appealed = removed(owner, started(user, "A gift from {name}."), 2, note: no_trading)
  user.send(Server.appeals.add(appealed, "It was free, says {name}."))
  user.send(Server.appeals.add(conceded, "It was lent, says {name}."))
  clerk.send(Server.reports.add(rude_thread, 1, "Dull, {name}."))
  dull = clerk.send(Server.reports.waiting(1)).last() else never
  clerk.send(Server.reports.dismiss(calls.Seen.of(dull.complaint)))
  clerk.send(Server.reports.add(rude_thread, 1, "Still rude, {name}."))
  clerk.send(Server.appeals.decide(appealed, :uphold, "It had a price, {name}."))
  clerk.send(Server.removals.overturn(restored, :unappealed))
  clerk.send(Server.removals.overturn(conceded, :waiting))
  clerk.send(Server.people.withdraw(unwanted_id))
  Customer {
    people: [user],
    staff: [copy owner, copy clerk],  // They may see every user's data.
    staff_only: [
      "/_calls/people/*",
      "/_calls/club/open",
      "/_calls/club/rename",
      "/_calls/removals/*",
      "/_calls/appeal_queue/waiting",
      "/_calls/appeals/decide",
      "/_calls/reports/waiting",
      "/_calls/reports/copies",
      "/_calls/reports/dismiss",
      "/_calls/changes/* except /_calls/changes/coming",
    ],
    refused: [(signed_out, only_for_members), (clerk, only_for_owners)],
    leavers: [(leaver, owner.new_call(Server.people.set_disabled(leaver_id, true)))],
  }
}
