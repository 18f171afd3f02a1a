import tasks
import test_tabs { css }
import server/saved_state
import server/scenarios { TestClient, anonymous, day, kill, start, wait }
import ./account { joined }
import ./changes
import ./helpers/actions { edit_post, post_in, started }
import ./helpers/calendar { march }
import ./helpers/forum { opened }
import ./helpers/wordings { be_kinder }
import ./main { play }
import ./thread_list
import ./threads { ShownPost }

test "a post is judged by the club's day on which it was last changed" with scenarios {
  play(() => {
    (_, ann) = (opened("Pacific/Auckland"), joined("ann"))
    wait(3h)  // It's now March 2 in Auckland, and still March 1 in UTC.
    id = started(ann)
    wait(day)
    edit_post(ann, id, "They ate my beans.")
    expect post_in(ann, id).judged_on == march(2) and post_in(ann, id).edited_at is none

    edit_post(ann, id, "They ate my peas.")
    expect post_in(ann, id).judged_on == march(3)
    wait(day)
    edit_post(ann, id, "They ate my beans.")
    expect post_in(ann, id).judged_on == march(4)
  })
}

test "nobody edits another's post, not even an owner" with scenarios {
  play(() => {
    (owner, id) = (opened(), started(joined("ann")))
    for other in [owner, joined("bo")] {
      expect not post_in(other, id).allowed.has(:update)
      expect edit_post(other, id, "Mine.") fails e and e.message == "That isn't your post."
    }
  })
}

test "a post needs an open forum, a member and a thread that has a title" with scenarios {
  play(() => {
    ann = joined("ann")
    expect started(ann) fails e and e.message == "The forum isn't open yet."
    (_, id) = (opened(), started(ann))
    expect started(anonymous()) fails e and e.kind is :signed_out
    expect post_in(anonymous(), id) fails e and e.kind is :signed_out
    expect ann.send(Server.posts.reply("nowhere", "Hello?")) fails e and e.kind is :not_found

    seen = post_in(ann, id).content else never
    untitled = Edit.of(seen, Content { ..seen, title: none })
    expect ann.send(Server.posts.update(id, 1, untitled)) fails e
      and e.message.contains("needs a title")
  })
}

// This stands in for a mutation that's added later, and calls add_post with no check of its own.
test "a first post with no title is never saved, and nor is a reply that has one" {
  now = march(1).start_of_day()
  var tx = saved_state.fake_tx("ann", now)
  var saved = State { club: state.Club { name: "Growers", time_zone: "UTC", opened_on: march(1) } }
  _ = add_post(edit saved, tx, "slugs", Content { title: "Slugs", body: "They ate my beans." })

  thread_id = each("unused", "slugs")
  title: ThreadTitle? = each(none, some("Moles"))
  var changed = copy saved
  _ = add_post(edit changed, tx, thread_id, Content { title, body: "Hello" })
  saved_state.run_rules(saved, changed, edit tx)
  if tx.broken_rule is none { saved = changed }

  listed = thread_list.latest(backend.fake_user("bo"), saved, "").threads
  expect listed.any(thread => thread.title == "Slugs")
  expect (tx.broken_rule is none) == ((thread_id == "unused") == (title is not none))
}

test "replies that are sent at once each get a number of their own" with scenarios {
  play(() => {
    members = [opened(), joined("ann"), joined("bo")]
    id = started(members[0])
    simulate(only: [], () => {
      numbers = tasks.map_index(3, i => members[i].send(Server.posts.reply(id, "Me too.")))
      expect numbers.sorted() == [2, 3, 4]
    })
  })
}

test "a reply is saved once, even if it's sent again after a restart" with scenarios {
  play(() => {
    owner = opened()
    (id, same_call) = (started(owner), owner.with_header("idempotency-key", "k1"))
    expect same_call.send(Server.posts.reply(id, "Try beer.")) == 2
    kill()
    start([])
    expect same_call.send(Server.posts.reply(id, "Try beer.")) == 2
    expect owner.send(Server.threads.read(id, 1)).posts.size == 2
  })
}

test "a member can add 200 of the longest posts in a day, and then only edit" with scenarios {
  play(() => {
    (owner, ann) = (opened(), joined("ann"))
    (id, longest) = (started(ann), PostBody.of("😀".repeat(10_000)) else never)
    for number in 2..=200 { expect ann.send(Server.posts.reply(id, longest)) == number }
    kill()
    start([])
    expect ann.send(Server.posts.reply(id, "More.")) fails e and e.message.contains("tomorrow")
    expect started(ann) fails e and e.message.contains("tomorrow")

    edit_post(ann, id, "They ate my peas.")
    expect owner.send(Server.posts.reply(id, "Steady on.")) == 201
    wait(15h)
    expect ann.send(Server.posts.reply(id, "Sorry.")) == 202
  })
}

// ## Through the page

test "an author is shown the newer rules before an edit brings their post under them"
    with scenarios, test_tabs {
  play(() => {
    (owner, ann) = (opened(), joined("ann"))
    id = started(owner)
    _ = ann.send(Server.posts.reply(id, "Try bear."))
    owner.send(Server.changes.revise(1, be_kinder, march(9)))
    wait(day * 8)

    tab = ann.open_tab("/threads/{id}")
    expect not tab.is_visible("Edit post 1")
    tab.click("Edit post 2")
    expect tab.texts(css(".newer-rules .wording")) == ["No insults or sarcasm."]
    tab.type("Your post", "Try beer.")
    tab.click("Save edit")
    expect tab.texts(css(".post-body")) == ["They ate my beans.", "Try beer."]
    expect tab.texts(css(".judged-by")) == ["Rules of Mar 1, 2027", "Rules of Mar 9, 2027"]
    expect tab.has_text(css("#post-2 .written"), "edited Mar 9, 2027")

    tab.click("Rules of Mar 1, 2027")
    expect tab.texts(css(".wording")) == ["No insults.", "No adverts."]
  })
}

test "an edit doesn't overwrite one from another device unasked" with scenarios, test_tabs {
  play(() => {
    owner = opened()
    id = started(owner)
    (laptop, phone) =
      (owner.open_tab("/threads/{id}"), owner.open_tab("/threads/{id}", browser: "phone"))
    for (tab, title) in [(laptop, "Snails"), (phone, "Pigeons")] {
      tab.click("Edit post 1")
      tab.type("Title", title)
    }

    laptop.click("Save edit")
    wait(2s)
    phone.click("Save edit")
    expect phone.has_text(css("body"), "This changed to “Snails” while you were editing")
    expect laptop.texts(css("h1")) == ["Snails"]
  })
}
