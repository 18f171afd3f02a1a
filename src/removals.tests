import tasks
import test_tabs { BrowserTab, css }
import server/scenarios { TestClient, day, kill, move_clock, start, wait }
import ./account { joined }
import ./changes
import ./helpers/actions {
  choose_rule, edit_post, post_in, removed, removing, restore_first_post, started,
}
import ./helpers/calendar { march }
import ./helpers/forum { Forum, after_the_rules_changed, opened, spade_offered }
import ./helpers/wordings { be_kind, be_kinder, no_selling }
import ./main { play }
import ./people { invited }
import ./posts
import ./rulebook
import ./removal_log

test "a removal cites the wording of its post's day, and lasts through a restart" with scenarios {
  play(() => {
    Forum { mo, ann, thread, .. } = after_the_rules_changed()
    new_thread = started(ann)
    for id in [thread, new_thread] { _ = removed(mo, id, 1) }
    kill()
    start([])
    expect post_in(ann, thread).removal?.cited.wording == be_kind
    expect post_in(ann, new_thread).removal?.cited.wording == be_kinder
  })
}

test "a newer rule can't be cited, and a repealed one only for an older post" with scenarios {
  play(() => {
    Forum { mo, ann, thread, .. } = after_the_rules_changed()
    for (id, rule) in [(thread, 3), (thread, 99), (started(ann), 2)] {
      expect removed(mo, id, rule) fails e and e.message.contains("wasn't in force")
    }

    _ = removed(mo, thread, 2)
    expect post_in(ann, thread).removal?.cited.wording == no_selling
  })
}

test "an edit stops a removal that's under way, and brings in that day's rules" with scenarios {
  play(() => {
    Forum { mo, ann, thread, .. } = after_the_rules_changed()
    for body in ["Vote for slugs.", "Vote for snails."] {
      as_it_was = post_in(mo, thread)
      edit_post(ann, thread, body)
      expect mo.send(removing(as_it_was, 1)) fails e and e.message.contains("has been edited since")
    }

    expect removed(mo, thread, 2) fails e and e.message.contains("wasn't in force")
    _ = removed(mo, thread, 3)
    expect edit_post(ann, thread, "Sorry.") fails e
      and e.message == "This post has been removed, so it can't be edited."
  })
}

test "of two moderators who remove a post at once, one is told that it's gone" with scenarios {
  play(() => {
    moderators = [opened(), invited("mo", :moderator).0]
    post = post_in(moderators[0], started(joined("ann")))
    simulate(only: [], () => {
      replies = tasks.map_index(2, i => moderators[i].post_call(removing(post, i + 1)))
      expect replies.count(reply => reply.status() == 200) == 1
      expect replies.count(reply => reply.contains("has already been removed")) == 1
    })
  })
}

test "when an edit races a removal, exactly one of them is saved" with scenarios {
  play(() => {
    Forum { mo, ann, thread, .. } = after_the_rules_changed()
    post = post_in(mo, thread)
    content = post.content else never
    editing =
      Server.posts.update(thread, 1, calls.Edit.of(content, Content { ..content, body: "Sorry." }))

    simulate(only: [], () => {
      replies = tasks.map_index(2, i => if i == 0 {
        ann.post_call(editing)
      } else {
        mo.post_call(removing(post, 2))
      })

      expect replies.count(reply => reply.status() == 200) == 1
      saved = post_in(mo, thread)
      expect (saved.removal is none) == (saved.judged_on == march(9))
    })
  })
}

test "a removal is counted once, even if the server crashes or its disk fails" with scenarios {
  set_time_limit(2m)
  play(() => {
    owner = opened()
    removal = removing(post_in(owner, started(joined("ann"))), 1)
    same_call = owner.with_header("idempotency-key", "k1")
    _ = simulate(() => same_call.post_call(removal))
    same_call.send(removal)
    expect owner.send(Server.rulebook.history())[0].versions[0].removals == 1
  })
}

test "a member can't remove or restore, and a moderator can't restore their own" with scenarios {
  play(() => {
    (owner, ann, (mo, _)) = (opened(), joined("ann"), invited("mo", :moderator))
    id = started(mo)
    expect removed(ann, id, 1) fails e and e.message == "Only a moderator can do that."
    _ = removed(owner, id, 1)
    expect restore_first_post(ann, id) fails e and e.message == "Only a moderator can do that."
    expect restore_first_post(mo, id) fails e and e.message.starts_with("Only another moderator")
    expect post_in(ann, id).content is none
    restore_first_post(owner, id)
    expect post_in(ann, id).content?.body == "They ate my beans."
  })
}

test "a late call to restore a post doesn't undo a newer removal" with scenarios {
  play(() => {
    (owner, id) = (opened(), started(joined("ann")))
    _ = removed(owner, id, 1)
    first = post_in(owner, id).removal else never
    restore_first_post(owner, id)
    _ = removed(owner, id, 2)
    expect owner.send(Server.removals.overturn(first.id, :unappealed)) fails e
      and e.message == "That removal has already been overturned."
  })
}

test "a cited wording can't be called off, even if the clock is set back" with scenarios {
  play(() => {
    Forum { owner, mo, ann, .. } = after_the_rules_changed()
    _ = removed(mo, started(ann), 1)
    move_clock(-12h)
    rewording = Seen.of(owner.send(Server.changes.coming())[0])
    expect owner.send(Server.changes.call_off(rewording)) fails e
      and e.message.contains("has taken effect")
  })
}

// ## Through the page

test "a moderator is offered that day's wordings, and the chosen one takes the post's place"
    with scenarios, test_tabs {
  play(() => {
    Forum { mo, ann, bo, thread, .. } = after_the_rules_changed()
    address = "/threads/{thread}"
    (tab, author, other) = (mo.open_tab(address), ann.open_tab(address), bo.open_tab(address))
    expect not other.is_visible("Remove post 1")
    tab.click("Remove post 1")
    expect tab.texts(css("dialog .wording")) == ["No insults.", "No adverts."]
    tab.click("Remove post")
    expect tab.count(css(".field-error")) == 1

    choose_rule(tab, 1)
    tab.type("Note to the author (optional)", "Slugs have feelings.")
    tab.set_network(each(:ok, :lost_reply(1)))
    tab.click("Remove post")
    wait(40s)
    expect tab.count(css("dialog")) == 0
    expect other.texts(css(".verdict")) == ["Removed by mo on Mar 9, 2027 under rule 1"]
    expect other.texts(css(".removal .wording")) == ["No insults."]
    expect other.texts(css("h1")) == ["Title removed under rule 1"]
    expect other.count(css("details")) == 0 and not other.screen().contains("feelings")

    author.click(css("summary"))
    expect author.is_visible("They ate my beans.") and author.screen().contains("feelings")
    expect not author.is_visible("Edit post 1")

    tab.click("Restore post 1")
    tab.click("Restore it")
    wait(1s)
    expect other.texts(css(".post-body")) == ["They ate my beans."]
      and tab.count(css("dialog")) == 0
  })
}

test "a moderator who confirms Restore after another has restored the post is told so"
    with scenarios, test_tabs {
  play(() => {
    forum = spade_offered()
    _ = forum.remove_spade()
    tab = forum.mo.open_tab("/threads/{forum.thread}")
    tab.click("Restore post 1")
    restore_first_post(forum.max, forum.thread)
    wait(each(0s, 20s))  // His page may have heard of it by then, or not.
    tab.click("Restore it")
    expect tab.is_visible("That removal has already been overturned.")
    [entry] = forum.bo.send(Server.removal_log.all()) else never
    expect entry.overturned_by == "max"
  })
}

test "the wordings on offer follow an edit that's made while the dialog is open"
    with scenarios, test_tabs {
  play(() => {
    Forum { mo, ann, thread, .. } = after_the_rules_changed()
    tab = mo.open_tab("/threads/{thread}")
    tab.click("Remove post 1")
    edit_post(ann, thread, "Vote for slugs.")
    wait(2s)
    expect tab.texts(css("dialog .wording")) == ["No insults or sarcasm.", "Stick to gardening."]
    expect tab.has_text(css("legend"), "It was last edited on March 9, 2027.")

    choose_rule(tab, 3)
    tab.click("Remove post")
    expect tab.screen().contains("has changed since") and post_in(mo, thread).removal is none
    tab.click("Remove post")
    expect tab.texts(css(".removal .wording")) == ["Stick to gardening."]
  })
}

test "an author whose post is removed as they edit it doesn't lose their words"
    with scenarios, test_tabs {
  play(() => {
    (owner, ann) = (opened(), joined("ann"))
    id = started(ann)
    tab = ann.open_tab("/threads/{id}")
    tab.click("Edit post 1")
    tab.type("Your post", "A long apology.")
    _ = removed(owner, id, 1)
    wait(2s)
    expect tab.texts(css(".removal .wording")) == ["No insults."]
    expect tab.screen().contains("A long apology.")
  })
}

test "a post from a day that had no rules can't be removed" with scenarios, test_tabs {
  play(() => {
    owner = opened()
    for rule in [1, 2] { owner.send(Server.changes.revise(rule, none, march(9))) }
    wait(day * 8)
    tab = owner.open_tab("/threads/{started(joined("ann"))}")
    tab.click("Remove post 1")
    expect tab.screen().contains("No rule was in force that day") and tab.is_disabled("Remove post")
  })
}
