import test_tabs { css }
import server/scenarios { TestClient, becomes_true, kill, main_host, start, stored_rows, wait }
import ./account { joined, signed_in }
import ./helpers/actions { choose_rule, edit_post, post_in, removed, removing, started }
import ./helpers/forum { Forum, after_the_rules_changed, opened, spade_offered }
import ./main { play }
import ./people { invited }
import ./posts
import ./search
import ./state { Club, Content, Post, PostBody, ReportKey, Thread }

test "reports wait for a moderator, who removes one post and keeps another"
    with scenarios, test_tabs {
  play(() => {
    (owner, ann, bo) = (opened(), joined("ann"), joined("bo"))
    id = started(ann)
    _ = ann.send(Server.posts.reply(id, "Pellets for sale."))
    member = bo.open_tab("/threads/{id}")
    member.click("Report post 2")
    member.type("What's wrong with it?", "An advert.")
    member.click("Send report")
    wait(2m)
    bo.send(Server.reports.add(id, 1, "Dull."))
    joined("cy").send(Server.reports.add(id, 2, "Spam."))
    wait(1m)

    tab = owner.open_tab("/reports")
    expect tab.texts(css(".report p")) == ["An advert.", "Spam.", "Dull."]
    expect tab.texts(css(".report small"))
      == ["bo, 3 minutes ago", "cy, 1 minute ago", "bo, 1 minute ago"]
    expect tab.texts(css("nav .badge")) == ["2"]
    tab.click("Remove post 2")
    choose_rule(tab, 2)
    tab.click("Remove post")
    expect tab.texts(css(".report p")) == ["Dull."] and tab.texts(css("nav .badge")) == ["1"]

    tab.click("Keep the post")
    expect tab.is_visible("Nothing is waiting") and tab.count(css("nav .badge")) == 0
    expect member.texts(css(".post-body")) == ["They ate my beans."]
  })
}

test "neither a member nor the post's author can read or dismiss a report" with scenarios {
  play(() => {
    (owner, bo, (mo, _)) = (opened(), joined("bo"), invited("mo", :moderator))
    bo.send(Server.reports.add(started(mo), 1, "Rude."))
    expect bo.send(Server.reports.waiting(1)) fails e and e.kind is :forbidden
    expect mo.send(Server.reports.waiting(1)).is_empty()

    seen = Seen.of(owner.send(Server.reports.waiting(1))[0].complaint)
    for other in [bo, mo] {
      expect other.send(Server.reports.waiting_count()) == 0
      expect other.send(Server.reports.dismiss(seen)) fails e and e.kind is :forbidden
    }
  })
}

test "a report that the moderator hasn't seen isn't dismissed" with scenarios {
  play(() => {
    (owner, id) = (opened(), started(joined("ann")))
    joined("bo").send(Server.reports.add(id, 1, "Dull."))
    seen = Seen.of(owner.send(Server.reports.waiting(1))[0].complaint)
    joined("cy").send(Server.reports.add(id, 1, "It has my address in it."))
    expect owner.send(Server.reports.dismiss(seen)) fails e and e.message.contains("new report")
  })
}

type Verdict = keep | remove

test "either verdict is accepted just if the post still says what the moderator read"
    with scenarios {
  play(() => {
    (owner, ann) = (opened(), joined("ann"))
    id = started(ann, "Beans.")
    joined("bo").send(Server.reports.add(id, 1, "Rude."))
    [seen] = owner.send(Server.reports.waiting(1)) else never
    as_read = seen.post.content else never
    edited = Content { title: each("Slugs", "Turnips"), body: each("Beans.", "Bo is one.") }
    _ = ann.send(Server.posts.update(id, 1, calls.Edit.of(as_read, edited)))

    reply = owner.post_call(match each(Verdict.keep, Verdict.remove) {
      :keep => Server.reports.dismiss(Seen.of(seen.complaint))
      :remove => removing(seen.post, 1)
    })

    expect if edited == as_read { reply.status() == 200 } else { reply.contains("been edited") }
    expect owner.send(Server.reports.waiting_count()) == if edited == as_read { 0 } else { 1 }
  })
}

test "a post that has just been edited is only kept on a second press" with scenarios, test_tabs {
  play(() => {
    (owner, ann) = (opened(), joined("ann"))
    id = started(ann)
    joined("bo").send(Server.reports.add(id, 1, "Rude."))
    tab = owner.open_tab("/reports")
    edit_post(ann, id, "Bo is a turnip.")
    wait(2s)
    tab.click("Keep the post")
    expect tab.screen().contains("has changed since") and tab.texts(css(".report p")) == ["Rude."]
    tab.click("Keep the post")
    expect tab.is_visible("Nothing is waiting")
  })
}

test "nobody reports their own post, or one that has been removed" with scenarios {
  play(() => {
    (owner, ann) = (opened(), joined("ann"))
    id = started(ann)
    reporting = Server.reports.add(id, 1, "Rude.")
    expect ann.send(reporting) fails e and e.message.contains("your own post")
    _ = removed(owner, id, 1)
    expect joined("bo").send(reporting) fails e and e.message.contains("already been removed")
  })
}

test "a second report replaces its maker's first, and nobody else's" with scenarios {
  play(() => {
    (owner, bo, id) = (opened(), joined("bo"), started(joined("ann")))
    for (member, reason) in [(bo, "Dull."), (joined("cy"), "Spam."), (bo, "Rude.")] {
      member.send(Server.reports.add(id, 1, reason))
      wait(1m)
    }

    [reported] = owner.send(Server.reports.waiting(1)) else never
    expect reported.complaint.reports.map(it => "{it.reporter}: {it.reason}")
      == ["cy: Spam.", "bo: Rude."]
  })
}

test "reports about a moderator who removes their own post still reach the others"
    with scenarios, test_tabs {
  play(() => {
    (owner, (mo, _)) = (opened(), invited("mo", :moderator))
    id = started(mo, "I know where Bo lives.")
    joined("bo").send(Server.reports.add(id, 1, "That's a threat."))
    _ = removed(mo, id, 2)
    expect mo.send(Server.reports.waiting_count()) == 0

    tab = owner.open_tab("/reports")
    expect tab.texts(css(".report p")) == ["That's a threat."]
    tab.click(css("summary"))
    expect tab.is_visible("I know where Bo lives.")
    tab.click("Leave it removed")
    expect tab.is_visible("Nothing is waiting") and post_in(owner, id).removal is not none
  })
}

test "a long queue goes on to a second page, until that has been dealt with"
    with scenarios, test_tabs {
  play(() => {
    (owner, ann, bo) = (opened(), joined("ann"), joined("bo"))
    threads = List.filled_by(31, _ => started(ann))
    for index, id in threads.reversed() {
      bo.send(Server.reports.add(id, 1, "Report {index + 1}"))
      wait(1s)
    }

    tab = owner.open_tab("/reports")
    expect tab.texts(css(".report p")) == List.filled_by(30, index => "Report {index + 1}")
    expect tab.texts(css("nav .badge")) == ["31"]
    tab.click("Page 2")
    expect tab.texts(css(".report p")) == ["Report 31"]
    tab.click("Keep the post")
    expect tab.count(css(".report")) == 30 and not tab.is_visible("Page 2")
  })
}

test "a member can have 100 reports waiting, and another once one is dealt with" with scenarios {
  play(() => {
    (owner, ann, bo) = (opened(), joined("ann"), joined("bo"))
    threads = List.filled_by(101, _ => started(ann))
    for id in threads[..100] { bo.send(Server.reports.add(id, 1, "Spam.")) }
    one_more = Server.reports.add(threads[100], 1, "Spam.")
    expect bo.send(one_more) fails e and e.message.contains("100 reports waiting")

    bo.send(Server.reports.add(threads[0], 1, "Worse than spam."))
    joined("cy").send(one_more)
    _ = removed(owner, threads[0], 2)
    expect bo.send(one_more) succeeds
  })
}

// ## What was reported

test "a moderator sees what was reported, though it has been edited away"
    with scenarios, test_tabs {
  play(() => {
    (_, ann, bo, (mo, _)) = (opened(), joined("ann"), joined("bo"), invited("mo", :moderator))
    id = started(ann, "Bo is a fool.")
    for member in [bo, joined("cy")] { member.send(Server.reports.add(id, 1, "Rude.")) }
    tab = mo.open_tab("/reports")
    expect tab.screen().split_text("Bo is a fool.").list().size == 2

    edit_post(ann, id, "Nice beans.")
    wait(1m)
    bo.send(Server.reports.add(id, 1, "She has edited it."))
    tab.reload()
    expect tab.texts(css(".post .post-body")) == ["Nice beans."]
    expect tab.texts(css(".report p")) == ["Rude.", "She has edited it."]
    expect tab.texts(css(".reported-copy > *")) == ["What was reported", "Slugs", "Bo is a fool."]
    expect mo.send(Server.search.find("fool")).matches.is_empty()

    tab.click("Keep the post")
    bo.send(Server.reports.add(id, 1, "Still rude."))
    tab.reload()
    expect tab.is_visible("Still rude.") and not tab.screen().contains("fool")
  })
}

test "a moderator can't get at the copy of their own post by editing and removing it"
    with scenarios, test_tabs {
  play(() => {
    (owner, ann, bo, (mo, _)) = (opened(), joined("ann"), joined("bo"), invited("mo", :moderator))
    id = started(mo, "Bo is a fool.")
    bo.send(Server.reports.add(id, 1, "Rude."))
    edit_post(mo, id, "Nice beans.")
    _ = removed(mo, id, 2)

    tab = owner.open_tab("/reports")
    expect tab.texts(css(".report p")) == ["Rude."]
    expect tab.texts(css(".reported-copy p")) == ["Bo is a fool."]
    for other in [mo, bo, ann] {
      for address in ["/reports", "/threads/{id}"] {
        screen = other.open_tab(address).screen()
        expect not screen.contains("fool") and not screen.contains("Rude.")
      }
    }
  })
}

test "each different copy is shown once, unless the post says that again" with scenarios {
  play(() => {
    (owner, ann) = (opened(), joined("ann"))
    id = started(ann, "Beans.")
    [first, retitled, reworded] = [
      Content { title: "Slugs", body: "Beans." },
      Content { title: "Bo is a fool", body: "Beans." },
      Content { title: "Slugs", body: "Peas." },
    ]
    for (content, name) in [(first, "di"), (retitled, "cy"), (first, "bo")] {
      edit_post(ann, id, content.body, title: content.title)
      joined(name).send(Server.reports.add(id, 1, "Rude."))
    }

    for current in [reworded, first, retitled, reworded] {
      edit_post(ann, id, current.body, title: current.title)
      kill()
      start([])
      expect owner.send(Server.reports.waiting(1))[0].copies.contents
        == [first, retitled].filter(content => content != current)
    }
  })
}

test "a removal judges the post by its latest edit, and clears its copy" with scenarios {
  play(() => {
    Forum { owner, mo, ann, thread, .. } = after_the_rules_changed()
    owner.send(Server.reports.add(thread, 1, "An advert."))
    edit_post(ann, thread, "Nice beans.")
    expect removed(mo, thread, 2) fails e and e.message.contains("wasn't in force")
    expect stored_rows("report_copies").size == 1
    _ = removed(mo, thread, 3)
    expect stored_rows("report_copies").is_empty()
  })
}

test "a post's many long copies come three at a time" with scenarios, test_tabs {
  play(() => {
    (owner, ann) = (opened(), joined("ann"))
    (id, bodies) = (started(ann), List.filled_by(7, index => "{"😀".repeat(9_999)}{index}"))
    for index, body in bodies {
      edit_post(ann, id, PostBody.of(body) else never)
      joined("member{index}").send(Server.reports.add(id, 1, "Rude."))
    }

    edit_post(ann, id, "Nice beans.")
    tab = owner.open_tab("/reports")
    expect tab.texts(css(".reported-copy p")) == bodies[..3]
    tab.click("Page 2")
    expect tab.texts(css(".reported-copy p")) == bodies[3..6]
    tab.click("Page 3")
    expect tab.texts(css(".reported-copy p")) == bodies[6..]

    // That leaves only two pages.
    edit_post(ann, id, PostBody.of(bodies[0]) else never)
    expect becomes_true(5s, () => tab.texts(css(".reported-copy p")) == bodies[4..])
  })
}

test "a page of copies that's out of range gives the nearest one" with scenarios {
  play(() => {
    Forum { mo, ann, thread, .. } = spade_offered()
    for letter in ["a", "b", "c", "d"] {
      edit_post(ann, thread, "Spade {letter}")
      joined("member-{letter}").send(Server.reports.add(thread, 1, "An advert."))
    }

    edit_post(ann, thread, "Gone.")
    for page in [-1, 0, 1, 2, 99] {
      shown = mo.send(Server.reports.copies(thread, 1, page))
      expect shown.page_count == 2
      expect shown.contents.map(it => Text(it.body)).join(", ")
        == if page <= 1 { "Spade a, Spade b, Spade c" } else { "Spade d" }
    }
  })
}
