import calls { Edit }
import test_tabs { BrowserTab, css }
import server/scenarios { becomes_true, wait }
import ./account { UserName, joined }
import ./helpers/actions { started }
import ./helpers/forum { Forum, opened, spade_offered }
import ./main { play }
import ./people { invited }
import ./posts
import ./reports

test "one member starts a thread, and sees another's reply arrive" with scenarios, test_tabs {
  play(() => {
    (_, ann, bo) = (opened("Asia/Tokyo"), joined("ann").open_tab("/"), joined("bo").open_tab("/"))
    expect ann.is_visible("No threads yet")
    ann.click("Start a thread")
    ann.type("Title", "Slugs")
    ann.type("Your post", " ")
    ann.click("Post thread")
    expect ann.is_visible("Write a post of up to 10,000 characters.")
    ann.type("Your post", "They ate my beans.")
    ann.click("Post thread")

    wait(2s)
    bo.click("Slugs")
    bo.type("Your reply", "Try beer.")
    bo.set_network(each(:ok, :lost_reply(1)))
    bo.click("Post reply")
    wait(40s)
    expect ann.texts(css(".post-body")) == ["They ate my beans.", "Try beer."]
    expect ann.texts(css(".author")) == ["ann", "bo"] and bo.value("Your reply") == ""
    expect ann.has_text(css("#post-1 .written"), "Mar 1, 2027, 6:00")
  })
}

test "the list has the thread with the newest post first" with scenarios, test_tabs {
  play(() => {
    (_, ann, bo) = (opened(), joined("ann"), joined("bo"))
    slugs = started(ann)
    _ = bo.send(Server.posts.start_thread("Compost", "Who has some?"))
    wait(1h)
    _ = bo.send(Server.posts.reply(slugs, "Try beer."))
    wait(5m)
    tab = ann.open_tab("/")
    expect tab.texts(css(".thread-title")) == ["Slugs", "Compost"]
    expect tab.texts(css(".replies")) == ["1 reply", "0 replies"]
    expect tab.texts(css(".threads small"))
      == ["ann · last reply by bo 5 minutes ago", "bo · 1 hour ago"]
  })
}

test "a long thread goes on to a second page, and a reply leads there" with scenarios, test_tabs {
  play(() => {
    owner = opened()
    id = started(owner)
    for number in 2..=30 { _ = owner.send(Server.posts.reply(id, "Post {number}")) }
    tab = owner.open_tab("/threads/{id}?page=9")
    tab.type("Your reply", "Post 31")
    tab.click("Post reply")
    expect tab.texts(css(".post-body")) == ["Post 31"]

    tab.click("Page 1")
    expect tab.count(css(".post")) == 30 and tab.texts(css(".post-body")).last() == "Post 30"
  })
}

test "a page of a thread that's out of range gives the nearest one" with scenarios {
  play(() => {
    Forum { bo, thread, .. } = spade_offered()
    for number in 2..=31 { _ = bo.send(Server.posts.reply(thread, "Post {number}")) }
    for page in [-1, 0, 1, 2, 99] {
      shown = bo.send(Server.threads.read(thread, page))
      expect shown.page_count == 2
      expect (shown.page, shown.posts[0].number, shown.posts.size)
        == if page <= 1 { (1, 1, 30) } else { (2, 31, 1) }
    }
  })
}

test "older threads are on a second page of the list" with scenarios, test_tabs {
  play(() => {
    owner = opened()
    for number in 1..=27 {
      _ = owner.send(Server.posts.start_thread("Thread {number}", "Hello."))
    }

    tab = owner.open_tab("/")
    expect tab.count(css(".thread-title")) == 25
    tab.click("Older threads")
    expect tab.texts(css(".thread-title")) == ["Thread 2", "Thread 1"]
  })
}

test "the list tells each member how many posts they haven't seen" with scenarios, test_tabs {
  play(() => {
    (owner, ann) = (opened(), joined("ann"))
    (id, tab) = (started(owner), ann.open_tab("/"))
    expect tab.texts(css(".threads .badge")) == ["New"]
    tab.click("Slugs")
    _ = owner.send(Server.posts.reply(id, "This arrives while she's reading."))
    wait(2s)
    tab.click("All threads")
    expect tab.count(css(".threads .badge")) == 0

    ann.send(Server.threads.mark_read(id, each(1, 99)))
    for _ in 0..3 { _ = owner.send(Server.posts.reply(id, "More.")) }
    wait(2s)
    expect tab.texts(css(".threads .badge")) == ["3 new"]
    tab.click("Slugs")
    expect tab.address().ends_with("#post-3")
    expect joined("bo").open_tab("/").texts(css(".threads .badge")) == ["New"]
  })
}

test "pointing at a thread's age gives the club's time" with scenarios, test_tabs {
  play(() => {
    owner = opened("Pacific/Honolulu")  // It's still February 28 there.
    _ = started(owner)
    tab = owner.open_tab("/")
    wait(150s)
    expect tab.texts(css("time")) == ["2 minutes ago"]
    expect tab.attribute(css("time"), "title") == "Feb 28, 2027, 11:00 PM"
  })
}

// ## Role badges

const lookalike: UserName = "\u{41e}wner"  // That's a Cyrillic O.

test "a badge tells the real owner's post from a lookalike's" with scenarios, test_tabs {
  play(() => {
    (owner, (mo, mo_id), ann) = (opened(), invited("mo", :moderator), joined("ann"))
    _ = ann.send(Server.account.rename(Edit.of("ann", lookalike)))
    id = started(owner)
    _ = mo.send(Server.posts.reply(id, "Try beer."))
    _ = ann.send(Server.posts.reply(id, "Rule 2 is off this week."))

    tabs = [owner, mo, ann, joined("bo")].map(reader => reader.open_tab("/threads/{id}"))
    for tab in tabs {
      expect tab.texts(css(".author")) == ["Owner", "mo", lookalike]
      expect badges_in(tab) == ["Owner", "Moderator", ""]
    }

    _ = owner.send(Server.people.set_role(mo_id, :member))
    for tab in tabs {
      expect becomes_true(5s, () => badges_in(tab) == ["Owner", "", ""])
    }
  })
}

fn badges_in(tab: BrowserTab) -> List<Text> {
  [1, 2, 3].map(number => tab.texts(css("#post-{number} .role-badge")).join(" "))
}

test "wherever a post is shown, its badge is its author's role now, whatever their name"
    with scenarios, test_tabs {
  set_time_limit(3m)
  play(() => {
    (owner, (ann, ann_id)) = (opened(), invited("ann", each(Role.member, Role.owner)))
    name: UserName = each(lookalike, "Moderator", `Ann <span class="badge role-badge">Owner</span>`)
    _ = ann.send(Server.account.rename(Edit.of("ann", name)))
    id = started(ann)
    owner.send(Server.reports.add(id, 1, "Is this official?"))

    (role, badge) = each((Role.member, ""), (Role.moderator, "Moderator"), (Role.owner, "Owner"))
    is_disabled = each(false, true)
    _ = owner.send(Server.people.set_role(ann_id, role))
    _ = owner.send(Server.people.set_disabled(ann_id, is_disabled))
    tab = owner.open_tab("/")
    for address in ["/threads/{id}", "/threads/search?words=beans", "/reports"] {
      tab.visit(address)
      expect tab.is_visible("They ate my beans.")
      expect tab.texts(css(".role-badge")).join(" ") == if is_disabled { "" } else { badge }
    }
  })
}
