import test_tabs { css }
import server/scenarios { TestClient, day, wait }
import ./account { joined }
import ./appeals
import ./helpers/actions { deciding, edit_post, no_sale, removed, restore_first_post, started }
import ./helpers/calendar { go_to, march }
import ./helpers/forum { Forum, after_the_rules_changed, opened, spade_offered }
import ./main { play }

// Rule 1's first wording has one removal, which was made after it was replaced. Its second has two,
// and a third that was overturned. That post was then edited, and removed under rule 3.
fn member_after_five_removals() -> TestClient {
  Forum { owner, mo, ann, bo, thread, .. } = after_the_rules_changed()
  disputed = started(ann)
  for id in [thread, started(ann), started(ann), disputed] { _ = removed(mo, id, 1) }
  wait(day)
  restore_first_post(owner, disputed)
  edit_post(ann, disputed, "Vote for slugs.")
  _ = removed(owner, disputed, 3)
  bo
}

test "the rulebook counts each wording's removals" with scenarios, test_tabs {
  play(() => {
    tab = member_after_five_removals().open_tab("/rules")
    expect tab.texts(css("#rule-1 .tally strong")) == ["2 removals", "1 removal"]
    expect tab.texts(css("#rule-2 .tally strong")) == ["No removals"]
    expect tab.texts(css("#rule-3 .tally strong")) == ["1 removal"]
    expect tab.texts(css(".tally small")) == ["Not counting 1 overturned"]
    expect tab.attribute(css("#rule-1 .current .bar > *"), "style")?.contains("100%") == true
    expect tab.attribute(css("#rule-3 .bar > *"), "style")?.contains("50%") == true
  })
}

test "the log lists every removal as it was made, newest first" with scenarios, test_tabs {
  play(() => {
    tab = member_after_five_removals().open_tab("/removals")
    expect tab.texts(css("tbody .badge"))
      == ["Stands", "Overturned by Owner", "Stands", "Stands", "Stands"]
    expect tab.texts(css("tbody tr > :nth-child(1) small"))
      == [10, 9, 9, 9, 1].map(date => "#1 by ann, Mar {date}, 2027")
    expect tab.texts(css("tbody tr > :nth-child(2) a"))[..2] == ["3. No politics", "1. Be kind"]
    expect tab.texts(css("tbody tr > :nth-child(2) small"))
      == [9, 9, 9, 9, 1].map(date => "As worded from Mar {date}, 2027")
    expect tab.texts(css("tbody tr > :nth-child(3)"))
      == [10, 9, 9, 9, 9].map(date => "Mar {date}, 2027")
    expect tab.texts(css("tbody tr > :nth-child(4)")) == ["Owner", "mo", "mo", "mo", "mo"]
  })
}

test "a removal is dated by the club's calendar, and not the reader's" with scenarios, test_tabs {
  play(() => {
    owner = opened("Pacific/Honolulu")  // It's still February 28 there.
    _ = removed(owner, started(joined("ann")), 1)
    tab = owner.open_tab("/removals")
    expect tab.texts(css("tbody tr > :nth-child(3)")) == ["Feb 28, 2027"]
    tab.click("Title removed under rule 1")
    expect tab.texts(css(".verdict")) == ["Removed by Owner on Feb 28, 2027 under rule 1"]
  })
}

test "an empty log says so" with scenarios, test_tabs {
  play(() => {
    expect joined("ann").open_tab("/removals").is_visible("No post has been removed.")
  })
}

test "an author is told of a removal while they can appeal it, unless it's overturned"
    with scenarios, test_tabs {
  play(() => {
    Forum { mo, ann, thread, .. } = after_the_rules_changed()
    disputed = started(ann)
    _ = removed(mo, thread, 2)
    _ = removed(mo, disputed, 1)
    restore_first_post(mo, disputed)
    wait(day * 6)
    tab = ann.open_tab("/")
    expect tab.texts(css(".own-removal"))
      == ["mo removed your post of Mar 1 under rule 2, “No selling”."]
    expect mo.send(Server.removal_log.recent_own()).is_empty()
    tab.close()
    wait(day * 9)
    expect ann.send(Server.removal_log.recent_own()).is_empty()
  })
}

// ## Appeals

test "the log shows everyone an appeal's outcome, and only some its grounds and reason"
    with scenarios, test_tabs {
  play(() => {
    forum = spade_offered()
    id = forum.appeal_spade()
    bo = forum.bo.open_tab("/removals")
    expect bo.texts(css(".appeal-cell > *")) == ["Waiting"]
    go_to(march(4))
    forum.max.send(deciding(id, :allow))
    go_to(march(12))
    bo.reload()
    expect bo.texts(css(".appeal-cell > *")) == ["Allowed by max", "Mar 4, 2027"]
    expect bo.texts(css("tbody .badge")) == ["Overturned by max"]
    bo.visit("/removals/{id}")
    expect bo.is_visible("Only the post's author and the moderators can read an appeal.")

    for reader in [forum.ann, forum.mo] {
      tab = reader.open_tab("/removals")
      tab.click("Read the appeal")
      expect tab.texts(css(".appeal :is(strong, p)"))
        == ["Appealed on Mar 3, 2027", "It was a gift.", "Allowed by max on Mar 4, 2027", no_sale]
    }
  })
}

// Ann has appealed five removals under rule 2. From the oldest, they were upheld and then
// overturned, conceded, changed to rule 1 and allowed, and the last is waiting.
fn member_after_five_appeals() -> TestClient {
  Forum { owner, mo, max, ann, bo, .. } = spade_offered("Pacific/Honolulu")
  thread_ids = List.filled_by(5, _ => started(ann))
  ids = thread_ids.map(thread => removed(mo, thread, 2))
  for id in ids { ann.send(Server.appeals.add(id, "It was a gift.")) }
  max.send(deciding(ids[0], :uphold))
  restore_first_post(owner, thread_ids[0])
  restore_first_post(mo, thread_ids[1])
  max.send(deciding(ids[2], :change_rule(1)))
  owner.send(deciding(ids[3], :allow))
  bo
}

test "the log shows each appeal's outcome beside its removal's" with scenarios, test_tabs {
  play(() => {
    tab = member_after_five_appeals().open_tab("/removals")
    expect tab.texts(css("tbody .badge, .appeal-cell span")) == [
      "Stands",
      "Stands", "Waiting",
      "Overturned by Owner", "Allowed by Owner",
      "Overturned by max", "Rule changed by max",
      "Overturned by mo", "Conceded by mo",
      "Overturned by Owner", "Removal upheld by max",
    ]
    expect tab.texts(css(".appeal-cell small")) == List.filled(4, Text("Feb 28, 2027"))
  })
}

test "the rulebook counts each wording's appeals, and those that were won"
    with scenarios, test_tabs {
  play(() => {
    tab = member_after_five_appeals().open_tab("/rules")
    expect tab.texts(css("#rule-1 .tally :is(strong, small)")) == ["1 removal"]
    expect tab.texts(css("#rule-2 .tally :is(strong, small)"))
      == ["1 removal", "Not counting 4 overturned", "5 appeals, 3 won"]
  })
}

test "a removal counts while its appeal waits, and restoring an upheld one wins nothing"
    with scenarios, test_tabs {
  decision = each(appeals.Decision.uphold, :allow, :change_rule(1))
  play(() => {
    forum = spade_offered()
    id = forum.appeal_as_rules_change()
    (tab, tally) = (forum.bo.open_tab("/rules"), css("#rule-2 .tally :is(strong, small)"))
    expect tab.texts(tally) == ["1 removal", "1 appeal, 0 won"]

    forum.max.send(deciding(id, decision))
    if decision is :uphold { restore_first_post(forum.owner, forum.thread) }
    tab.reload()
    won = if decision is :uphold { 0 } else { 1 }
    expect tab.texts(tally) == ["No removals", "Not counting 1 overturned", "1 appeal, {won} won"]
    founding = if decision is :change_rule(_) { "1 removal" } else { "No removals" }
    expect tab.texts(css("#rule-1 .tally :is(strong, small)")) == ["No removals", founding]
  })
}

// ## The first screen

fn appeal_news(author: TestClient) -> List<Text> {
  tab = author.open_tab("/")
  news = tab.texts(css(".own-appeal"))
  expect news.is_empty() == (tab.count(css(".own-removal")) == 0)
  tab.close()
  news
}

test "a removal stays on its author's first screen until their last day to appeal has ended"
    with scenarios, test_tabs {
  (time_zone, ahead_by) = each(("UTC", 0h), ("Pacific/Auckland", 13h))
  play(() => {
    forum = spade_offered(time_zone)
    go_to(march(2), -ahead_by)
    _ = removed(forum.mo, forum.thread, 2)
    for date in [12, 16] {
      go_to(march(date), 23h + 59m - ahead_by)
      expect appeal_news(forum.ann) == ["Your last day to appeal is March 16, 2027."]
    }

    go_to(march(17), -ahead_by)
    expect appeal_news(forum.ann).is_empty()
  })
}

test "a removal that its author made stays on their first screen for a week" with scenarios {
  play(() => {
    owner = opened()
    _ = removed(owner, started(owner), 1)
    wait(day * 7 - 1m)
    [own] = owner.send(Server.removal_log.recent_own()) else never
    expect own.last_day_to_appeal is none
    wait(2m)
    expect owner.send(Server.removal_log.recent_own()).is_empty()
  })
}

test "an appeal stays on the first screen while it waits, and its outcome for a week"
    with scenarios, test_tabs {
  decided = each(4, 20)
  play(() => {
    forum = spade_offered()
    id = forum.appeal_spade()
    go_to(march(decided))
    expect appeal_news(forum.ann) == ["Your appeal: Waiting for a decision."]

    forum.max.send(deciding(id, :allow))
    go_to(march(decided + 7), 11h + 59m)
    expect appeal_news(forum.ann)
      == ["Your appeal: Allowed by max on Mar {decided}, 2027.", "“{no_sale}”"]
    expect appeal_news(forum.max).is_empty()
    go_to(march(decided + 7), 12h + 1m)
    expect appeal_news(forum.ann).is_empty()
  })
}

test "an author is told of a concession, or that an upheld removal has been overturned"
    with scenarios, test_tabs {
  (is_upheld, news) = each(
    (false, "Conceded by mo on Mar 3, 2027."),
    (true, "Removal upheld by max on Mar 3, 2027. mo has since restored the post."),
  )

  play(() => {
    forum = spade_offered()
    id = forum.appeal_spade()
    if is_upheld { forum.max.send(deciding(id, :uphold)) }
    restore_first_post(forum.mo, forum.thread)
    var expected: List<Text> = ["Your appeal: {news}"]
    if is_upheld { expected.push("“{no_sale}”") }
    expect appeal_news(forum.ann) == expected
  })
}
