import tasks
import test_tabs { css }
import server/scenarios { TestClient, day, move_clock, wait }
import ./account { joined, signed_in }
import ./helpers/actions { post_in, removed, started }
import ./helpers/calendar { go_to, march }
import ./helpers/forum { opened }
import ./helpers/wordings { be_kind, be_kinder, no_politics, no_selling }
import ./main { play }
import ./people { invited }
import ./rulebook

fn coming_changes(client: TestClient) -> List<Change> { client.send(Server.changes.coming()) }

fn texts_on(client: TestClient, day_of_march: Int) -> List<Text> {
  in_force = client.send(Server.rulebook.on_day(march(day_of_march)))
  in_force.map(cited => "{cited.rule}. {cited.wording.text}")
}

test "a new rule, a rewording and a repeal each take effect on their day" with scenarios {
  play(() => {
    owner = opened()
    owner.send(Server.changes.revise(1, be_kinder, march(11)))
    owner.send(Server.changes.revise(2, none, march(10)))
    owner.send(Server.changes.add_rule(no_politics, march(9)))
    expect texts_on(owner, 8) == ["1. No insults.", "2. No adverts."]
    expect texts_on(owner, 9) == ["1. No insults.", "2. No adverts.", "3. Stick to gardening."]
    expect texts_on(owner, 10) == ["1. No insults.", "3. Stick to gardening."]
    expect texts_on(owner, 11) == ["1. No insults or sarcasm.", "3. Stick to gardening."]
    expect coming_changes(owner) == [
      Change { rule: 3, starts_on: march(9), before: none, after: no_politics },
      Change { rule: 2, starts_on: march(10), before: no_selling, after: none },
      Change { rule: 1, starts_on: march(11), before: be_kind, after: be_kinder },
    ]

    wait(day * 9)
    expect coming_changes(owner).map(change => change.rule) == [1]
  })
}

test "a new rule that's called off leaves its number to the next" with scenarios {
  play(() => {
    owner = opened()
    owner.send(Server.changes.add_rule(no_politics, march(9)))
    owner.send(Server.changes.call_off(Seen.of(coming_changes(owner)[0])))
    no_dogs = Wording { title: "No dogs", text: "Leave them at the gate." }
    owner.send(Server.changes.add_rule(no_dogs, march(10)))

    rules = owner.send(Server.rulebook.history())
    expect rules.map(rule => rule.number) == [1, 2, 3]
    expect rules[2].versions.map(it => (it.starts_on, it.wording)) == [(march(10), some(no_dogs))]
  })
}

test "a change is refused unless it leaves seven whole days" with scenarios {
  play(() => {
    owner = opened()
    wait(day)
    for too_soon in [march(1), march(2), march(9)] {
      for call in [
        Server.changes.add_rule(no_politics, too_soon),
        Server.changes.revise(1, be_kinder, too_soon),
        Server.changes.revise(1, none, too_soon),
      ] {
        expect owner.send(call) fails e
          and e.message == "Members need a full week's notice, so choose March 10, 2027 or later."
      }
    }
  })
}

test "a correction needs a fresh week, and the change stays if that's refused" with scenarios {
  play(() => {
    owner = opened()
    owner.send(Server.changes.add_rule(be_kinder, march(9)))
    first = copy coming_changes(owner)[0]
    wait(day)
    expect owner.send(Server.changes.correct(Seen.of(first), no_politics, march(9))) fails e
      and e.message.contains("week's notice")
    expect coming_changes(owner) == [first]

    owner.send(Server.changes.correct(Seen.of(first), no_politics, march(10)))
    expect coming_changes(owner) == [Change { ..first, starts_on: march(10), after: no_politics }]
    expect owner.send(Server.changes.call_off(Seen.of(first))) fails e
      and e.message == "That change has been moved or called off."
  })
}

test "a change isn't called off if it has been corrected since it was seen" with scenarios {
  play(() => {
    owner = opened()
    owner.send(Server.changes.revise(1, be_kinder, march(9)))
    seen = Seen.of(coming_changes(owner)[0])
    owner.send(Server.changes.correct(seen, no_politics, march(9)))
    expect owner.send(Server.changes.call_off(seen)) fails e and e.code == "changed_elsewhere"
  })
}

test "a new rule can be called off until the club's midnight, and never after" with scenarios {
  play(() => {
    owner = opened("Pacific/Auckland")  // It's just after 22:00 there.
    owner.send(Server.changes.add_rule(no_politics, march(9)))
    owner.send(Server.changes.add_rule(be_kinder, march(9)))
    [rule_3, rule_4] = coming_changes(owner) else never
    wait(day * 7 + 110m)
    owner.send(Server.changes.call_off(Seen.of(rule_4)))

    wait(10m)
    seen = Seen.of(rule_3)
    for call in [
      Server.changes.call_off(seen),
      Server.changes.correct(seen, no_politics, march(30)),
    ] {
      expect owner.send(call) fails e and e.message.contains("has taken effect")
    }

    expect texts_on(owner, 9) == ["1. No insults.", "2. No adverts.", "3. Stick to gardening."]
  })
}

const fixed_since_march_1 = "That change is fixed, since it's too late to give members a week's notice. The last day to call it off or correct it was March 1, 2027."

test "a repeal can be called off until it's too late to give notice for its day" with scenarios {
  play(() => {
    (time_zone, until_23_59) = each(("UTC", 14h + 59m), ("Pacific/Auckland", 1h + 59m))
    owner = opened(time_zone)
    owner.send(Server.changes.revise(2, none, march(9)))
    seen = Seen.of(coming_changes(owner)[0])
    wait(until_23_59)
    owner.send(Server.changes.call_off(seen))
    owner.send(Server.changes.revise(2, none, march(9)))

    // These lead to 00:00 on March 2, and then to 23:55 on March 8.
    for delay in [1m, day * 7 - 5m] {
      wait(delay)
      for call in [Server.changes.call_off(seen), Server.changes.correct(seen, none, march(30))] {
        expect owner.send(call) fails e and e.message == fixed_since_march_1
      }
    }

    wait(5m)
    advert = post_in(owner, started(joined("ann"), "Spade for sale."))
    expect advert.judged_on == march(9) and texts_on(owner, 9) == ["1. No insults."]
  })
}

test "a rule's start or return can be called off at the last, but not its repeal" with scenarios {
  play(() => {
    owner = opened()
    owner.send(Server.changes.add_rule(no_politics, march(9)))
    owner.send(Server.changes.revise(2, none, march(9)))
    owner.send(Server.changes.revise(2, no_selling, march(11)))
    [repeal, new_rule, comeback] = coming_changes(owner) else never
    wait(day * 7)
    for change in [new_rule, comeback] { owner.send(Server.changes.call_off(Seen.of(change))) }

    // A caller can't pass a change off as a start.
    seen = Seen.of(Change { ..repeal, before: each(some(no_selling), none) })
    expect owner.send(Server.changes.call_off(seen)) fails e and e.message == fixed_since_march_1
    expect coming_changes(owner) == [repeal] and texts_on(owner, 11) == ["1. No insults."]
  })
}

test "a rule's start can be called off whatever fixed change follows it, or moved past a rewording"
    with scenarios {
  play(() => {
    owner = opened()
    (next_wording, is_moved) =
      each<(Wording?, Bool)>((none, false), (some(be_kinder), false), (some(be_kinder), true))
    owner.send(Server.changes.add_rule(no_politics, march(9)))
    owner.send(Server.changes.revise(3, next_wording, march(15)))
    seen = Seen.of(coming_changes(owner)[0])
    wait(day * 7)
    owner.send(
      if is_moved {
        Server.changes.correct(seen, no_politics, march(16))
      } else if next_wording is none {
        Server.changes.call_off(seen, with_repeal_on: march(15))
      } else {
        Server.changes.call_off(seen)
      }
    )

    var left = List<Change>()
    if next_wording is not none {
      left.push(Change { rule: 3, starts_on: march(15), before: none, after: next_wording })
    }

    if is_moved {
      left.push(Change { rule: 3, starts_on: march(16), before: next_wording, after: no_politics })
    }

    expect coming_changes(owner) == left
  })
}

test "a change that a post was written under stays, even if the clock is set back" with scenarios {
  play(() => {
    owner = opened()
    owner.send(Server.changes.revise(1, be_kinder, march(9)))
    owner.send(Server.changes.revise(2, none, march(9)))
    owner.send(Server.changes.add_rule(no_politics, march(9)))
    scheduled = coming_changes(owner)
    wait(day * 8)
    _ = started(joined("ann"))
    move_clock(-12h)
    for change in scheduled {
      for call in [
        Server.changes.call_off(Seen.of(change)),
        Server.changes.correct(Seen.of(change), no_politics, march(30)),
      ] {
        expect owner.send(call) fails e and e.message.contains("has taken effect")
      }
    }

    expect texts_on(owner, 9) == ["1. No insults or sarcasm.", "3. Stick to gardening."]
  })
}

test "a change that would change nothing is refused" with scenarios {
  play(() => {
    owner = opened()
    expect owner.send(Server.changes.revise(1, be_kind, march(9))) fails e
      and e.message == "That's what rule 1 will already say on March 9, 2027."
    expect owner.send(Server.changes.revise(3, none, march(9))) fails e
      and e.message == "There's no rule 3."

    owner.send(Server.changes.add_rule(no_politics, march(12)))
    expect owner.send(Server.changes.revise(3, none, march(9))) fails e
      and e.message.contains("nothing to repeal")
    owner.send(Server.changes.revise(3, none, march(20)))
    expect owner.send(Server.changes.call_off(Seen.of(coming_changes(owner)[0]))) fails e
      and e.message.starts_with("The change on March 20, 2027 would have nothing left")
  })
}

test "of two owners who reword a rule for the same day at once, one is refused" with scenarios {
  play(() => {
    owners = [opened(), invited("olga", :owner).0]
    wordings = [be_kinder, no_politics]
    simulate(only: [], () => {
      replies = tasks.map_index(
        2,
        i => owners[i].post_call(Server.changes.revise(1, wordings[i], march(9))),
      )
      expect replies.count(reply => reply.contains("already changes on that day")) == 1
      expect coming_changes(owners[0]).size == 1
    })
  })
}

test "only an owner changes the rules, and only once the forum is open" with scenarios {
  play(() => {
    expect signed_in("owner").send(Server.changes.add_rule(no_politics, march(9))) fails e
      and e.message == "The forum isn't open yet."

    opened().send(Server.changes.revise(1, be_kinder, march(9)))
    for other in [joined("ann"), invited("mo", :moderator).0] {
      seen = Seen.of(coming_changes(other)[0])
      for call in [
        Server.changes.add_rule(no_politics, march(9)),
        Server.changes.revise(2, none, march(9)),
        Server.changes.correct(seen, no_politics, march(9)),
        Server.changes.call_off(seen),
      ] {
        expect other.send(call) fails e and e.kind is :forbidden
      }
    }
  })
}

// ## Through the page

test "an owner rewords a rule, corrects that, and calls it off" with scenarios, test_tabs {
  play(() => {
    tab = opened().open_tab("/rules")
    tab.click("Reword rule 1")
    expect tab.value("Wording") == "No insults." and tab.value("Takes effect on") == "2027-03-09"
    tab.type("Wording", "No insults or sarcsam.")
    expect tab.has_text(css(".preview ins"), "or sarcsam")
    tab.type("Takes effect on", "2027-03-11")
    tab.click("Announce it")
    expect tab.texts(css(".coming .wording")) == ["No insults or sarcsam."]

    wait(day * 2)
    tab.click("Correct the change to rule 1 on Mar 11, 2027")
    tab.type("Wording", "No insults or sarcasm.")
    tab.click("Announce it")
    expect tab.texts(css(".coming .wording")) == ["No insults or sarcasm."]

    tab.click("Call off the change to rule 1 on Mar 11, 2027")
    tab.click("Call it off")
    expect tab.texts(css("#rule-1 .dates")) == ["From Mar 1, 2027"]
  })
}

fn last_day_is(day_of_march: Int) -> Text {
  "The last day to call this off or correct it is March {day_of_march}, 2027. After that it's fixed."
}

test "an owner is told a repeal's last day, and a dialog that's left open gains no time"
    with scenarios, test_tabs {
  play(() => {
    owner = opened()
    wait(14h + 58m)
    tab = owner.open_tab("/rules")
    tab.click("Repeal rule 2")
    expect tab.texts(css(".deadline")) == [last_day_is(1)]
    tab.click("Announce it")

    (button, accept) = each(("Call off", "Call it off"), ("Correct", "Announce it"))
    tab.click("{button} the change to rule 2 on Mar 9, 2027")
    if button == "Correct" { tab.type("Takes effect on", "2027-03-30") }
    tab.set_network(:offline)  // Otherwise the page would withdraw its question at midnight.
    wait(3m)
    tab.click(accept)
    tab.set_network(:ok)
    wait(3s)
    expect tab.screen().contains(fixed_since_march_1)
    expect coming_changes(owner).map(change => change.starts_on) == [march(9)]
  })
}

test "a rewording is shown as fixed after its last day, and can still be followed by another"
    with scenarios, test_tabs {
  play(() => {
    (owner, ann) = (opened(), joined("ann"))
    owner.send(Server.changes.revise(1, be_kinder, march(20)))
    wait(day * 11 + 14h + 58m)
    tab = owner.open_tab("/rules")
    tab.click("Correct the change to rule 1 on Mar 20, 2027")
    expect tab.texts(css(".deadline")) == [last_day_is(12)] and not tab.is_visible("Fixed")
    tab.type("Wording", "No insults or threats.")
    tab.click("Announce it")

    wait(3m)
    expect tab.texts(css(".fixed-note > *"))
      == ["Fixed", "The last day to change it was Mar 12, 2027."]
    expect tab.count(css(".coming button")) == 0
    tab.click("Reword rule 1")
    expect tab.value("Takes effect on") == "2027-03-21"
    tab.type("Wording", "No insults.")
    tab.click("Announce it")
    tab.close()

    for (delay, wording) in [(day * 7, "No insults or threats."), (day, "No insults.")] {
      wait(delay)
      id = started(ann)
      _ = removed(owner, id, 1)
      expect post_in(ann, id).removal?.cited.wording.text == wording
    }
  })
}

test "the last day that an owner is told follows the day that they choose"
    with scenarios, test_tabs {
  play(() => {
    owner = opened()
    owner.send(Server.changes.revise(2, none, march(20)))
    tab = owner.open_tab("/rules")
    tab.click("Bring back rule 2")
    expect tab.texts(css(".deadline")) == [until_it_starts]
    tab.type("Takes effect on", "2027-03-19")  // That makes it a rewording.
    expect tab.texts(css(".deadline")) == [last_day_is(11)]
    tab.type("Takes effect on", "2027-03-08")
    expect tab.count(css(".deadline")) == 0
  })
}

const until_it_starts = "You can call this off or correct it until it takes effect."

test "an owner corrects a new rule on its eve, which gives it a fresh week"
    with scenarios, test_tabs {
  play(() => {
    owner = opened()
    owner.send(Server.changes.add_rule(no_politics, march(9)))
    wait(day * 7)
    tab = owner.open_tab("/rules")
    tab.click("Correct the change to rule 3 on Mar 9, 2027")
    expect tab.texts(css(".deadline")) == [until_it_starts]
    tab.click("Announce it")
    expect tab.texts(css("#rule-3 .dates")) == ["From Mar 16, 2027"]
  })
}

test "an owner adds a rule, repeals one, and brings it back" with scenarios, test_tabs {
  play(() => {
    owner = opened()
    tab = owner.open_tab("/rules")
    tab.click("Add a rule")
    tab.type("Title", "No politics")
    tab.type("Wording", "Stick to gardening.")
    tab.click("Announce it")
    tab.click("Repeal rule 2")
    tab.click("Announce it")

    tab.click("Bring back rule 2")
    expect tab.value("Takes effect on") == "2027-03-10"
    tab.type("Takes effect on", "2027-03-09")
    tab.click("Announce it")
    expect tab.has_text(css("dialog"), "Rule 2 already changes on that day.")
    tab.type("Takes effect on", "2027-03-20")
    tab.click("Announce it")
    expect coming_changes(owner) == [
      Change { rule: 2, starts_on: march(9), before: no_selling, after: none },
      Change { rule: 3, starts_on: march(9), before: none, after: no_politics },
      Change { rule: 2, starts_on: march(20), before: none, after: no_selling },
    ]
  })
}

test "an owner puts off a repeal, starting from the day that it has" with scenarios, test_tabs {
  play(() => {
    owner = opened()
    owner.send(Server.changes.revise(2, none, march(20)))
    tab = owner.open_tab("/rules")
    tab.click("Correct the change to rule 2 on Mar 20, 2027")
    expect tab.value("Takes effect on") == "2027-03-20"
    tab.type("Takes effect on", "2027-03-25")
    tab.click("Announce it")
    expect tab.texts(css(".coming .when strong")) == ["To be repealed"]
    expect tab.texts(css(".coming .dates")) == ["From Mar 25, 2027"]
  })
}

test "a rewording on the suggested day isn't undone by one that was already waiting"
    with scenarios, test_tabs {
  play(() => {
    owner = opened()
    owner.send(Server.changes.revise(1, be_kinder, march(20)))
    tab = owner.open_tab("/rules")
    tab.click("Reword rule 1")
    tab.type("Wording", "No insults, threats or sarcasm.")
    tab.click("Announce it")
    expect texts_on(owner, 19)[0] == "1. No insults."
    expect texts_on(owner, 31)[0] == "1. No insults, threats or sarcasm."
  })
}

test "whatever the change and its day, the dialog shows what members are then told"
    with scenarios, test_tabs {
  play(() => {
    owner = opened()
    (first_waiting, button) = each(
      (some(no_politics), "Reword rule 1"),
      (some(no_politics), "Correct the change to rule 1 on Mar 12, 2027"),
      (some(no_politics), "Correct the change to rule 1 on Mar 20, 2027"),
      (none, "Reword rule 1"),
      (none, "Correct the change to rule 1 on Mar 20, 2027"),
    )

    owner.send(Server.changes.revise(1, first_waiting, march(12)))
    owner.send(Server.changes.revise(1, be_kinder, march(20)))
    tab = owner.open_tab("/rules")
    tab.click(button)
    tab.type("Wording", "No insults or threats.")
    if each(none, some(9), some(15), some(25)) is some(chosen) {
      tab.type("Takes effect on", "{march(chosen)}")
    }

    (preview, warnings) = (tab.texts(css(".preview .marked")), tab.texts(css("dialog .warning")))
    tab.click("Announce it")
    tab.visit("/")

    coming = coming_changes(owner)
    at = coming.find_where(it => it.after?.text == "No insults or threats.") else never
    expect preview == tab.texts(css(".change:nth-of-type({at + 1}) .marked"))
    expect warnings
      == coming[at + 1..min(at + 2, coming.size)].map(next => lasts_until(next.starts_on))
  })
}

test "a repeal is for good unless the owner is told otherwise" with scenarios, test_tabs {
  play(() => {
    owner = opened()
    owner.send(Server.changes.revise(1, be_kinder, march(20)))
    tab = owner.open_tab("/rules")
    tab.click("Repeal rule 1")
    expect tab.value("Takes effect on") == "2027-03-21" and tab.count(css("dialog .warning")) == 0
    tab.type("Takes effect on", "2027-03-19")
    expect tab.texts(css("dialog .warning")) == [lasts_until(march(20))]
  })
}

fn lasts_until(next: Date) -> Text {
  "This will only last until March {next.day}, 2027, when another change is to replace it."
}

test "a rewording that's left blank isn't taken for a repeal" with scenarios, test_tabs {
  play(() => {
    owner = opened()
    (tab, blank) = (owner.open_tab("/rules"), each("", " "))
    tab.click("Reword rule 1")
    tab.type("Title", blank)
    tab.type("Wording", blank)
    tab.click("Announce it")
    expect coming_changes(owner).is_empty() and tab.count(css(".field-error")) > 0
  })
}

test "a moderator's rulebook has no buttons to change it" with scenarios, test_tabs {
  play(() => {
    opened().send(Server.changes.revise(1, be_kinder, march(9)))
    tab = invited("mo", :moderator).0.open_tab("/rules")
    expect tab.texts(css("main button")) == ["Show"]
  })
}

// ## A temporary rule

// Rule 3 is to start on March 9, and be repealed on that day of March. It's now March 6.
fn with_temporary_rule(repealed: Int, is_reworded: Bool = false) -> TestClient {
  owner = opened()
  owner.send(Server.changes.add_rule(no_politics, march(9)))
  owner.send(Server.changes.revise(3, none, march(repealed)))
  if is_reworded { owner.send(Server.changes.revise(3, be_kinder, march(10))) }
  wait(day * 5)
  owner
}

test "correcting a temporary rule's wording doesn't make it permanent" with scenarios, test_tabs {
  play(() => {
    owner = with_temporary_rule(12, is_reworded: each(false, true))
    (scheduled, tab) = (coming_changes(owner), owner.open_tab("/rules"))
    tab.click("Correct the change to rule 3 on Mar 9, 2027")
    tab.type("Wording", "Stick to gardens.")
    expect tab.value("Takes effect on") == "2027-03-14"
    tab.click("Announce it")
    expect coming_changes(owner) == scheduled
    expect tab.has_text(css("dialog"), "repeal on March 12, 2027")
    expect tab.has_text(css("dialog"), "Call the change off and schedule it afresh.")
  })
}

test "a temporary rule's start can be put off to any day before its repeal" with scenarios {
  play(() => {
    owner = with_temporary_rule(20)
    owner.send(Server.changes.correct(Seen.of(coming_changes(owner)[0]), be_kinder, march(14)))
    expect [13, 14, 19, 20].map(date => texts_on(owner, date).size) == [2, 3, 3, 2]
  })
}

test "an owner who calls off a temporary rule is told first that its fixed repeal goes too"
    with scenarios, test_tabs {
  play(() => {
    owner = with_temporary_rule(12)
    tab = owner.open_tab("/rules")
    tab.click("Call off the change to rule 3 on Mar 9, 2027")
    expect tab.has_text(css("dialog"), "The repeal on March 12, 2027 goes too")
    tab.click("Call it off")
    expect coming_changes(owner).is_empty()
  })
}

test "a rule's return stays when its start and its fixed repeal are called off"
    with scenarios, test_tabs {
  play(() => {
    owner = opened()
    owner.send(Server.changes.add_rule(no_politics, march(9)))
    owner.send(Server.changes.revise(3, none, march(12)))
    owner.send(Server.changes.revise(3, no_politics, march(20)))
    go_to(march(6))
    tab = owner.open_tab("/rules")
    tab.click("Call off the change to rule 3 on Mar 9, 2027")
    expect tab.has_text(css("dialog"), "The repeal on March 12, 2027 goes too")
    tab.click("Call it off")
    expect coming_changes(owner)
      == [Change { rule: 3, starts_on: march(20), before: none, after: no_politics }]
  })
}

test "no correction drops a repeal, or puts it ahead of a wording that it was to end"
    with scenarios {
  play(() => {
    (repealed, at, wording, date) = each(
      (12, 0, some(be_kinder), 9),  // The repeal is fixed, so no other day would do either.
      (12, 0, none, 30),
      (20, 0, some(be_kinder), 21),
      (20, 1, some(be_kinder), 20),
      (20, 1, some(be_kinder), 25),
    )
    owner = with_temporary_rule(repealed)
    scheduled = coming_changes(owner)
    expect owner.send(Server.changes.correct(Seen.of(scheduled[at]), wording, march(date))) fails e
      and e.message.contains("undo the repeal on March {repealed}, 2027")
    expect coming_changes(owner) == scheduled
  })
}

test "a repeal can be brought forward, but not past a rewording" with scenarios {
  play(() => {
    owner = with_temporary_rule(20)
    owner.send(Server.changes.revise(3, be_kinder, march(16)))
    repeal = Seen.of(coming_changes(owner)[2])
    expect owner.send(Server.changes.correct(repeal, none, march(15))) fails e
      and e.message.contains("undo the repeal on March 20, 2027")
    owner.send(Server.changes.correct(repeal, none, march(17)))
    expect coming_changes(owner).map(it => it.starts_on) == [9, 16, 17].map(march)
  })
}

test "a repeal that's fixed while the question is open doesn't go until the owner is asked again"
    with scenarios, test_tabs {
  play(() => {
    owner = with_temporary_rule(14)
    wait(14h + 58m)
    tab = owner.open_tab("/rules")
    tab.click("Call off the change to rule 3 on Mar 9, 2027")
    expect not tab.has_text(css("dialog"), "goes too")
    tab.set_network(:offline)  // Otherwise the page might hear of midnight first.
    wait(3m)
    tab.click("Call it off")
    tab.set_network(:ok)
    wait(1m)
    expect tab.screen().contains("the repeal on March 14, 2027 would now go too")
    expect coming_changes(owner).size == 2

    tab.click("Call off the change to rule 3 on Mar 9, 2027")
    expect tab.has_text(css("dialog"), "The repeal on March 14, 2027 goes too")
    tab.click("Call it off")
    expect coming_changes(owner).is_empty()
  })
}
