import json
import tasks
import test_tabs { css }
import server/scenarios { TestClient, kill, main_host, move_clock, start, wait }
import ./helpers/actions {
  deciding, edit_post, no_sale, post_in, removed, restore_first_post, started,
}
import ./helpers/calendar { go_to, march }
import ./helpers/forum { Forum, spade, spade_offered }
import ./helpers/wordings { be_kind }
import ./main { play }
import ./people { id_of, invited }
import ./posts
import ./removal_log
import ./removals
import ./search
import ./threads
import ./appeal_queue
import ./reports

test "an author appeals once, until the fourteenth day ends by the club's calendar" with scenarios {
  (time_zone, ahead_by) = each(("UTC", 0h), ("Pacific/Auckland", 13h))
  play(() => {
    forum = spade_offered(time_zone)
    (id, other) = (forum.remove_spade(), removed(forum.mo, started(forum.ann), 2))
    go_to(march(16), 23h + 59m - ahead_by)
    forum.ann.send(Server.appeals.add(id, "It was a gift."))
    expect forum.ann.send(Server.appeals.add(id, "It really was.")) fails e
      and e.message == "You've already appealed this removal."

    go_to(march(17), -ahead_by)
    expect forum.ann.send(Server.appeals.add(other, "It was a gift.")) fails e
      and e.message == "The last day to appeal this removal has passed."
  })
}

test "grounds are up to 1,000 characters, and not blank" with scenarios {
  play(() => {
    forum = spade_offered()
    id = forum.remove_spade()
    statuses = ["", " \n\u{3000}", "é".repeat(1_001), "é".repeat(1_000)].map(grounds => {
      body = json.fill(`{"id": ?, "grounds": ?}`, id, grounds)
      forum.ann.post("/_calls/appeals/add", body).status()
    })

    expect statuses == [400, 400, 400, 200]
  })
}

test "only its author appeals, and only a standing removal that someone else made" with scenarios {
  play(() => {
    forum = spade_offered()
    Forum { owner, mo, ann, bo, thread, .. } = forum
    id = forum.remove_spade()
    for other in [bo, mo, owner] {
      expect other.send(Server.appeals.add(id, "Unfair.")) fails e
        and e.message == "Only a post's author can appeal its removal."
    }

    expect mo.send(Server.appeals.add(removed(mo, started(mo), 1), "I was hasty.")) fails e
      and e.message == "You can't appeal a removal that you made."

    restore_first_post(mo, thread)
    expect ann.send(Server.appeals.add(id, "It was a gift.")) fails e
      and e.message == "That removal has already been overturned."
  })
}

test "of two appeals of one removal at once, only one is saved" with scenarios {
  play(() => {
    forum = spade_offered()
    id = forum.remove_spade()
    simulate(only: [], () => {
      replies = tasks.map_index(2, _ => forum.ann.post_call(Server.appeals.add(id, "A gift.")))
      expect replies.count(reply => reply.status() == 200) == 1
      expect replies.count(reply => reply.contains("already appealed")) == 1
    })
  })
}

// ## Deciding

const not_impartial = "You can't decide an appeal about a post that you wrote or have removed."

test "an allowed appeal brings the post back" with scenarios {
  play(() => {
    forum = spade_offered()
    Forum { max, bo, thread, .. } = forum
    id = forum.appeal_spade()
    expect post_in(bo, thread).content is none
    max.send(deciding(id, :allow))
    expect post_in(bo, thread).content?.body == spade
    expect bo.send(Server.search.find("spade")).matches.map(it => it.excerpt) == [spade]
  })
}

test "an upheld removal stands and isn't heard again, but can be restored" with scenarios {
  play(() => {
    forum = spade_offered()
    Forum { owner, mo, max, ann, bo, thread } = forum
    id = forum.appeal_spade()
    max.send(deciding(id, :uphold))
    expect owner.send(deciding(id, :allow)) fails e
      and e.message == "This appeal is closed, since max has already upheld the removal."
    expect ann.send(Server.appeals.add(id, "Please.")) fails e
      and e.message == "You've already appealed this removal."
    expect post_in(bo, thread).removal?.id == id

    restore_first_post(owner, thread)
    expect removed(mo, thread, 2) != id
  })
}

test "only a moderator who didn't write the post and has never removed it decides" with scenarios {
  play(() => {
    Forum { owner, mo, max, bo, .. } = spade_offered()
    thread = started(mo)
    _ = removed(max, thread, 1)
    restore_first_post(max, thread)
    id = removed(owner, thread, 2)
    (cy, _) = invited("cy", :moderator)
    expect cy.send(deciding(id, :allow)) fails e
      and e.message == "That removal hasn't been appealed."

    mo.send(Server.appeals.add(id, "Not an advert."))
    for decision in [Decision.uphold, :allow] {
      expect bo.send(deciding(id, decision)) fails e
        and e.message == "Only a moderator can do that."
      for involved in [mo, max, owner] {
        expect involved.send(deciding(id, decision)) fails e and e.message == not_impartial
      }
    }

    cy.send(deciding(id, :allow))
  })
}

test "a reason is up to 500 characters, and not blank" with scenarios {
  play(() => {
    forum = spade_offered()
    id = forum.appeal_spade()
    statuses = ["", " \n", "é".repeat(501), "é".repeat(500)].map(reason => {
      body = json.fill(`{"id": ?, "decision": "uphold", "reason": ?}`, id, reason)
      forum.max.post("/_calls/appeals/decide", body).status()
    })

    expect statuses == [400, 400, 400, 200]
  })
}

test "of two who decide at once, the second is refused and told why" with scenarios {
  play(() => {
    forum = spade_offered()
    id = forum.appeal_spade()
    (deciders, decisions) = ([copy forum.max, copy forum.owner], [Decision.uphold, :allow])
    simulate(only: [], () => {
      replies = tasks.map_index(2, i => deciders[i].post_call(deciding(id, decisions[i])))
      expect replies.count(reply => reply.status() == 200) == 1
      expect replies.count(reply => reply.contains("This appeal is closed, since")) == 1
      expect (post_in(forum.bo, forum.thread).removal is none) == (replies[1].status() == 200)
    })
  })
}

test "while an appeal waits, only its remover can restore the post, which concedes it"
    with scenarios, test_tabs {
  play(() => {
    forum = spade_offered()
    Forum { owner, mo, max, bo, thread, .. } = forum
    id = forum.appeal_spade()
    for other in [max, owner] {
      expect not post_in(other, thread).allowed.has(:restore)
      expect restore_first_post(other, thread) fails e
        and e.message.starts_with("While an appeal waits, only the moderator who removed")
    }

    tab = mo.open_tab("/threads/{thread}")
    tab.click("Restore post 1")
    expect tab.screen().contains("This concedes the appeal")
    tab.click("Restore it")
    expect post_in(bo, thread).content?.body == spade
    expect max.send(deciding(id, :uphold)) fails e
      and e.message == "This appeal is closed, since mo has already conceded it."
  })
}

test "a remover can't concede while he's a member, but can once he's a moderator again"
    with scenarios {
  play(() => {
    forum = spade_offered()
    Forum { owner, mo, bo, thread, .. } = forum
    (id, mo_id) = (forum.appeal_spade(), id_of(owner, "mo"))
    _ = owner.send(Server.people.set_role(mo_id, :member))
    for reader in [mo, owner] { expect not post_in(reader, thread).allowed.has(:restore) }
    conceding = Server.removals.overturn(id, :waiting)
    expect mo.send(conceding) fails e and e.message == "Only a moderator can do that."

    _ = owner.send(Server.people.set_role(mo_id, :moderator))
    expect mo.send(Server.appeal_queue.waiting_count()) == 0
    mo.send(conceding)
    expect bo.send(Server.removal_log.all())[0].appeal == :closed(:conceded, "mo", march(3))
  })
}

test "when a concession races the appeal's being allowed, just one closes it" with scenarios {
  play(() => {
    forum = spade_offered()
    id = forum.appeal_spade()
    simulate(only: [], () => {
      replies = tasks.map_index(2, i => if i == 0 {
        forum.mo.post_call(Server.removals.overturn(id, :waiting))
      } else {
        forum.max.post_call(deciding(id, :allow))
      })

      expect replies.map(reply => reply.status()).sorted() == [200, 400]
    })
  })
}

// ## Winning

const settled = "This post won an appeal under rule 2, and hasn't been edited since."

test "a won appeal protects its post from that rule until it's edited" with scenarios {
  is_conceded = each(false, true)
  play(() => {
    forum = spade_offered()
    Forum { owner, mo, max, ann, thread, .. } = forum
    id = forum.appeal_spade()
    if is_conceded { restore_first_post(mo, thread) } else { max.send(deciding(id, :allow)) }
    for moderator in [mo, owner, max] {
      expect removed(moderator, thread, 2) fails e and e.message == settled
      edit_post(ann, thread, spade)
    }

    // Her other posts aren't protected, and nor is this one from other rules.
    _ = removed(mo, thread, 2, number: ann.send(Server.posts.reply(thread, spade)))
    _ = removed(mo, thread, 1)
    restore_first_post(mo, thread)
    expect removed(mo, thread, 2) fails e and e.message == settled

    edit_post(ann, thread, "Spade, 5 pounds.")
    second = removed(mo, thread, 2)
    ann.send(Server.appeals.add(second, "That's its weight."))
    max.send(deciding(second, :allow))
    expect removed(mo, thread, 2) fails e and e.message == settled
  })
}

test "a post that has won can be reported, and a new title alone ends its protection"
    with scenarios, test_tabs {
  play(() => {
    forum = spade_offered()
    Forum { mo, max, ann, bo, thread, .. } = forum
    max.send(deciding(forum.appeal_spade(), :allow))
    bo.send(Server.reports.add(thread, 1, "Still an advert."))
    go_to(march(4))
    edit_post(ann, thread, spade, title: "Spade")
    expect post_in(bo, thread).judged_on == march(4)
    expect mo.open_tab("/reports").texts(css(".reported-copy > *"))
      == ["What was reported", "Slugs", spade]
    _ = removed(mo, thread, 2)
  })
}

test "an edit ends the protection even if it's undone, or the clock was set back" with scenarios {
  play(() => {
    forum = spade_offered()
    Forum { mo, max, ann, thread, .. } = forum
    max.send(deciding(forum.appeal_spade(), :allow))
    move_clock(each(0s, -48h))
    edit_post(ann, thread, "Spade, 5 pounds.")
    edit_post(ann, thread, spade)
    expect post_in(mo, thread).ruled_out.is_empty()
    _ = removed(mo, thread, 2)
  })
}

test "restoring a post with no appeal waiting doesn't protect it" with scenarios {
  play(() => {
    forum = spade_offered()
    id = forum.remove_spade()
    restore_first_post(forum.mo, forum.thread)
    expect removed(forum.mo, forum.thread, 2) != id
  })
}

// ## Changing the rule

test "a decider changes the rule to another of the post's day, which can be appealed in turn"
    with scenarios {
  play(() => {
    forum = spade_offered()
    Forum { owner, mo, max, ann, thread, .. } = forum
    id = forum.appeal_as_rules_change()
    for (rule, why) in [(2, "Choose a different rule"), (3, "Rule 3 wasn't in force")] {
      expect max.send(deciding(id, :change_rule(rule))) fails e and e.message.starts_with(why)
    }

    max.send(deciding(id, :change_rule(1)))
    second = post_in(ann, thread).removal else never
    expect second.cited.wording == be_kind and second.moderator == "max" and second.note == no_sale
    expect second.last_day_to_appeal == march(24)

    go_to(march(24), 23h + 59m)
    ann.send(Server.appeals.add(second.id, "It was kind."))
    for remover in [mo, max] {
      expect remover.send(deciding(second.id, :uphold)) fails e and e.message == not_impartial
    }

    expect owner.send(deciding(second.id, :change_rule(2))) fails e and e.message == settled
    owner.send(deciding(second.id, :allow))
  })
}

test "a member can't read the post at any moment while its rule is changed" with scenarios {
  play(() => {
    forum = spade_offered()
    id = forum.appeal_spade()
    simulate(only: [], () => {
      replies = tasks.map_index(3, i => if i == 0 {
        forum.max.post_call(deciding(id, :change_rule(1)))
      } else {
        forum.bo.post_call(Server.threads.read(forum.thread, 1))
      })

      expect replies.all(reply => reply.status() == 200 and not reply.contains("spade"))
    })
  })
}

test "a change of rule is saved whole and once, even if the server crashes" with scenarios {
  set_time_limit(5m)
  play(() => {
    forum = spade_offered()
    decision = deciding(forum.appeal_spade(), :change_rule(1))
    same_call = forum.max.with_header("idempotency-key", "k1")
    _ = simulate(() => same_call.post_call(decision))
    expect post_in(forum.bo, forum.thread).content is none
    same_call.send(decision)
    expect forum.bo.send(Server.removal_log.all()).map(it => (it.rule, it.outcome))
      == [(1, :stands), (2, :overturned)]
  })
}

// ## Through the page

test "a removed post tells its author their last day, and takes their appeal"
    with scenarios, test_tabs {
  play(() => {
    forum = spade_offered()
    _ = forum.remove_spade()
    address = "/threads/{forum.thread}"
    (ann, mo, bo) =
      (forum.ann.open_tab(address), forum.mo.open_tab(address), forum.bo.open_tab(address))
    expect ann.is_visible("Your last day to appeal is March 16, 2027.")
    expect mo.count(css(".appeal-offer")) == 0 and bo.count(css(".appeal-offer")) == 0

    ann.click("Appeal")
    for grounds in [" ", "x".repeat(1_001)] {
      ann.type("Your grounds", grounds)
      ann.click("Send appeal")
      expect ann.count(css(".field-error")) == 1
    }

    ann.type("Your grounds", "It was a gift.")
    ann.set_network(each(:ok, :lost_reply(1)))
    ann.click("Send appeal")
    wait(40s)
    expect ann.count(css("dialog")) == 0 and not ann.is_visible("Appeal")
    for tab in [ann, mo] { expect tab.texts(css(".grounds")) == ["It was a gift."] }
    expect bo.count(css(".appeal")) == 0
  })
}

test "an appeal is refused at the club's midnight, even from a page that was opened earlier"
    with scenarios, test_tabs {
  (time_zone, ahead_by) = each(("UTC", 0h), ("Pacific/Auckland", 13h))
  play(() => {
    forum = spade_offered(time_zone)
    go_to(march(2), 1h - ahead_by)  // In Auckland's case, it's still March 1 in UTC.
    _ = removed(forum.mo, forum.thread, 2)
    go_to(march(16), 23h + 59m - ahead_by)
    tab = forum.ann.open_tab("/threads/{forum.thread}")
    expect tab.is_visible("Your last day to appeal is March 16, 2027.")
    tab.click("Appeal")
    tab.type("Your grounds", "It was a gift.")
    wait(1m)
    tab.click("Send appeal")
    expect tab.is_visible("The last day to appeal this removal has passed.")
    tab.click("Cancel")
    wait(1m)
    expect tab.texts(css(".appeal-offer")) == ["Your last day to appeal was March 16, 2027."]
  })
}

test "a post whose removal was upheld shows its author the reason" with scenarios, test_tabs {
  play(() => {
    forum = spade_offered()
    forum.max.send(Server.appeals.decide(forum.appeal_spade(), :uphold, "It had a price."))
    tab = forum.ann.open_tab("/threads/{forum.thread}")
    expect tab.texts(css(".ruling")) == ["Removal upheld by max on Mar 3, 2027"]
    expect tab.texts(css(".reason")) == ["It had a price."] and not tab.is_visible("Appeal")
  })
}

test "a moderator who is choosing a rule sees why one is unavailable" with scenarios, test_tabs {
  play(() => {
    forum = spade_offered()
    Forum { owner, mo, max, ann, thread, .. } = forum
    max.send(deciding(forum.appeal_spade(), :allow))
    for moderator in [mo, owner] {
      tab = moderator.open_tab("/threads/{thread}")
      tab.click("Remove post 1")
      expect tab.texts(css("dialog label .wording")) == ["No insults."]
      expect tab.texts(css(".ruled-out > *")) == [
        "Rule 2, “No selling”, is unavailable.",
        "This post won an appeal under it, and hasn't been edited since.",
      ]
      expect not tab.is_disabled("Remove post")
      tab.close()
    }

    ann.send(Server.appeals.add(removed(mo, thread, 1), "It was kind."))
    restore_first_post(mo, thread)
    tab = mo.open_tab("/threads/{thread}")
    tab.click("Remove post 1")
    expect tab.count(css(".ruled-out")) == 2 and tab.is_disabled("Remove post")
  })
}

// ## Restoring from a question that's out of date

test "a moderator who confirms Restore after an appeal has come is told, and concedes nothing"
    with scenarios, test_tabs {
  play(() => {
    forum = spade_offered()
    Forum { mo, max, ann, bo, thread, .. } = forum
    id = forum.remove_spade()
    tab = mo.open_tab("/threads/{thread}")
    tab.click("Restore post 1")
    ann.send(Server.appeals.add(id, "It was a gift."))
    wait(20s)
    tab.click("Restore it")
    expect post_in(bo, thread).content is none
    expect bo.send(Server.removal_log.all())[0].appeal == :waiting
    expect tab.screen().contains("Nothing was restored, since ann has now appealed this removal.")

    tab.click("Restore post 1")
    expect tab.screen().contains("This concedes the appeal")
    is_upheld = each(false, true)
    if is_upheld { max.send(deciding(id, :uphold)) }
    tab.click("Restore it")
    expect (post_in(bo, thread).content is none) == is_upheld
    expect tab.screen().contains("Nothing was restored") == is_upheld
    if is_upheld {
      expect tab.screen()
        .contains("This appeal is closed, since max has already upheld the removal.")
    } else {
      expect bo.send(Server.removal_log.all())[0].appeal == :closed(:conceded, "mo", march(2))
    }
  })
}

test "whatever has become of an appeal since the question, confirming only says what"
    with scenarios, test_tabs {
  play(() => {
    forum = spade_offered()
    Forum { owner, mo, max, ann, bo, thread } = forum
    id = forum.remove_spade()
    (asker, is_waiting_when_asked) = each((mo, true), (mo, false), (owner, false))
    if is_waiting_when_asked { ann.send(Server.appeals.add(id, "It was a gift.")) }
    tab = asker.open_tab("/threads/{thread}")
    tab.click("Restore post 1")

    if not is_waiting_when_asked { ann.send(Server.appeals.add(id, "It was a gift.")) }
    (decision, news) = each(
      (none, "ann has now appealed this removal"),
      (some(Decision.uphold), "max has already upheld the removal"),
      (some(:allow), "max has already allowed it"),
      (some(:change_rule(1)), "max has already changed the rule"),
    )
    if decision is some(made) {
      max.send(deciding(id, made))
    } else if is_waiting_when_asked {
      return
    }

    // The page may have heard of it by then, or not.
    wait(each(0s, 20s))
    log = bo.send(Server.removal_log.all())
    tab.click("Restore it")
    expect bo.send(Server.removal_log.all()) == log
    expect tab.screen().contains(news)
  })
}

test "when a restore races an appeal, just one is saved, and nothing is conceded" with scenarios {
  play(() => {
    forum = spade_offered()
    id = forum.remove_spade()
    simulate(only: [], () => {
      replies = tasks.map_index(2, i => if i == 0 {
        forum.mo.post_call(Server.removals.overturn(id, :unappealed))
      } else {
        forum.ann.post_call(Server.appeals.add(id, "It was a gift."))
      })

      entry = copy forum.bo.send(Server.removal_log.all())[0]
      statuses = replies.map(reply => reply.status())
      expect if entry.outcome is :stands {
        statuses == [400, 200] and entry.appeal == :waiting
      } else {
        statuses == [200, 403] and entry.appeal is none
      }
    })
  })
}
