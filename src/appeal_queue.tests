import test_tabs { css }
import server/scenarios { TestClient, becomes_true, kill, start, wait }
import ./account { signed_in }
import ./appeals
import ./changes
import ./helpers/actions {
  choose_rule, deciding, no_sale, post_in, removed, restore_first_post, started,
}
import ./helpers/calendar { april, go_to, march }
import ./helpers/forum { Forum, spade, spade_offered }
import ./main { play }
import ./people { id_of, pending }

fn queue_of(moderator: TestClient) -> List<Text> {
  ids = moderator.send(Server.appeal_queue.waiting(1)).map(it => it.id)
  expect moderator.send(Server.appeal_queue.waiting_count()) == ids.size
  ids
}

test "an appeal is in the queues of those who may decide it, until it's closed" with scenarios {
  play(() => {
    forum = spade_offered()
    Forum { owner, mo, max, ann, thread, .. } = forum
    id = forum.appeal_spade()
    expect queue_of(max) == [id] and queue_of(owner) == [id] and queue_of(mo).is_empty()
    expect ann.send(Server.appeal_queue.waiting_count()) == 0
    expect ann.send(Server.appeal_queue.waiting(1)) fails e and e.kind is :forbidden

    if each(true, false) { restore_first_post(mo, thread) } else { max.send(deciding(id, :uphold)) }
    expect queue_of(max).is_empty() and queue_of(owner).is_empty()
  })
}

test "the wait runs from the appeal, and not from the removal" with scenarios {
  play(() => {
    Forum { mo, max, ann, thread, .. } = spade_offered()
    (first, second) = (removed(mo, thread, 2), removed(mo, started(ann), 2))
    for id in [second, first] { ann.send(Server.appeals.add(id, "It was a gift.")) }
    expect queue_of(max) == [second, first]
  })
}

test "an appeal never lapses, and waits until someone can decide it" with scenarios {
  play(() => {
    forum = spade_offered()
    Forum { owner, mo, .. } = forum
    _ = owner.send(Server.people.set_role(id_of(owner, "max"), :member))
    mos = removed(owner, started(mo), 1)
    mo.send(Server.appeals.add(mos, "It was kind."))
    anns = forum.appeal_spade()
    _ = mo.send(Server.people.set_disabled(id_of(mo, "ann"), true))

    go_to(april(30))
    kill()
    start([])
    owner_again = signed_in("owner")
    expect queue_of(owner_again) == [anns] and queue_of(signed_in("mo")).is_empty()
    _ = owner_again.send(Server.people.set_role(id_of(owner_again, "bo"), :moderator))
    bo = signed_in("bo")
    expect queue_of(bo) == [mos, anns]
    for id in [mos, anns] { bo.send(deciding(id, :allow)) }
  })
}

// ## Through the page

test "the queue shows the post, the wording, the note and the grounds, and takes a decision"
    with scenarios, test_tabs {
  play(() => {
    forum = spade_offered()
    _ = forum.appeal_spade()
    (tab, mo) = (forum.max.open_tab("/appeals"), forum.mo.open_tab("/appeals"))
    expect mo.is_visible("Nothing is waiting") and mo.count(css("nav .badge")) == 0
    expect not forum.ann.open_tab("/").is_visible("Appeals")
    expect tab.texts(css("nav [href='/appeals'] .badge")) == ["1"]
    expect tab.is_visible(spade) and tab.texts(css(".wording")) == ["No adverts."]
    expect tab.has_text(css(".note"), "No trading here.") and tab.is_visible("It was a gift.")

    tab.click("Allow")
    tab.click("Allow the appeal")
    expect tab.count(css(".field-error")) == 1
    tab.type("Your reason", no_sale)
    tab.set_network(each(:ok, :lost_reply(1)))
    tab.click("Allow the appeal")
    wait(40s)
    expect tab.is_visible("Nothing is waiting") and tab.count(css("dialog, nav .badge")) == 0
    expect post_in(forum.bo, forum.thread).content?.body == spade
  })
}

test "a repealed wording is still shown, and whoever decides second is told why not"
    with scenarios, test_tabs {
  play(() => {
    forum = spade_offered()
    forum.owner.send(Server.changes.revise(2, none, march(9)))
    id = forum.remove_spade()
    go_to(march(10))
    forum.ann.send(Server.appeals.add(id, "It was a gift."))
    (max, owner) = (forum.max.open_tab("/appeals"), forum.owner.open_tab("/appeals"))
    expect max.texts(css(".wording")) == ["No adverts."]

    owner.click("Allow")
    owner.type("Your reason", no_sale)
    max.click("Uphold")
    max.type("Your reason", "It was an advert.")
    max.click("Uphold the removal")
    wait(2s)
    owner.click("Allow the appeal")
    expect owner.is_visible("This appeal is closed, since max has already upheld the removal.")
    expect post_in(forum.bo, forum.thread).content is none
  })
}

test "a decider is offered the other rules of the post's day, if there are any"
    with scenarios, test_tabs {
  play(() => {
    forum = spade_offered()
    _ = forum.appeal_as_rules_change()
    max = forum.max.open_tab("/appeals")
    max.click("Change the rule")
    expect max.texts(css("dialog .wording")) == ["No insults."]
    choose_rule(max, 1)
    max.type("Your reason", "It was a dig at Bo.")
    max.click("Remove under this rule")

    ann = forum.ann.open_tab("/threads/{forum.thread}")
    expect ann.texts(css(".removal .wording")) == ["No insults."]
    expect ann.has_text(css(".note"), "It was a dig at Bo.")
    expect ann.is_visible("Your last day to appeal is March 24, 2027.")
    ann.click("Appeal")
    ann.type("Your grounds", "It was kind.")
    ann.click("Send appeal")

    owner = forum.owner.open_tab("/appeals")
    owner.click("Change the rule")
    expect owner.is_visible("Rule 2, “No selling”, is unavailable.")
    expect owner.is_visible("There's no other rule to change it to.")
    expect owner.is_disabled("Remove under this rule") and queue_of(forum.max).is_empty()
  })
}

test "the queue has 30 appeals to a page" with scenarios, test_tabs {
  play(() => {
    forum = spade_offered()
    _ = forum.appeal_spade()
    go_to(march(4))
    for count in 1..=30 {
      id = removed(forum.mo, started(forum.bo), 1)
      forum.bo.send(Server.appeals.add(id, "Bo's appeal {count}."))
    }

    tab = forum.max.open_tab("/appeals")
    grounds = tab.texts(css(".grounds"))
    expect tab.texts(css("nav .badge")) == ["31"]
    expect grounds.size == 30 and grounds[..2] == ["It was a gift.", "Bo's appeal 1."]
    tab.click("Page 2")
    expect tab.texts(css(".grounds")) == ["Bo's appeal 30."]

    // That leaves only one page.
    tab.click("Uphold")
    tab.type("Your reason", "It was rude.")
    tab.click("Uphold the removal")
    expect tab.texts(css(".grounds")) == grounds
  })
}

test "an author is told if nobody can decide their appeal yet" with scenarios, test_tabs {
  is_disabled = each(false, true)
  play(() => {
    Forum { owner, mo, .. } = spade_offered()
    max_id = id_of(owner, "max")
    _ = owner.send(
      if is_disabled {
        Server.people.set_disabled(max_id, true)
      } else {
        Server.people.set_role(max_id, :member)
      }
    )

    _ = pending("cy", :moderator)
    thread = started(mo)
    id = removed(owner, thread, 1)
    mo.send(Server.appeals.add(id, "It was kind."))
    tabs = [mo.open_tab("/"), mo.open_tab("/threads/{thread}"), mo.open_tab("/removals/{id}")]
    for tab in tabs {
      expect tab.has_text(css(".no-decider"), "Nobody can decide it yet.")
    }

    _ = owner.send(Server.people.set_role(id_of(owner, "bo"), :moderator))
    for tab in tabs {
      expect becomes_true(5s, () => tab.count(css(".no-decider")) == 0)
      expect tab.screen().contains("Waiting for a decision")
    }
  })
}
