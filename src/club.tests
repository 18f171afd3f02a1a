import test_tabs { css, open_blank_tab }
import server/scenarios { TestClient, becomes_true, wait }
import ./account { joined, sign_in_by_form, signed_in }
import ./helpers/actions { edit_post, post_in, removing, started }
import ./helpers/calendar { march }
import ./helpers/forum { opened, opening }
import ./main { play }
import ./posts
import ./reports

test "a member waits until the owner has opened the forum" with scenarios, test_tabs {
  play(() => {
    (ann, owner) = (joined("ann").open_tab("/"), signed_in("owner").open_tab("/"))
    expect ann.is_visible("The forum isn't open yet") and not ann.is_visible("Open the forum")

    owner.type("Club name", "Allotment Society")
    owner.type("Time zone", "Europe/London")
    owner.click("Open the forum")
    owner.click("Open it")
    expect becomes_true(5s, () => ann.texts(css(".brand")) == ["Allotment Society"])
  })
}

test "only an owner opens the forum, once, with a rule and a real time zone" with scenarios {
  play(() => {
    owner = signed_in("owner")
    expect joined("ann").send(Server.club.open(opening())) fails e and e.kind is :forbidden
    expect owner.send(Server.club.open(opening("Mars/Olympus"))) fails e
      and e.message == "Choose a time zone."
    expect owner.send(Server.club.open(Opening { ..opening(), rules: [] })) fails e
      and e.message == "Write at least one house rule."

    owner.send(Server.club.open(opening()))
    expect owner.send(Server.club.open(opening())) fails e
      and e.message == "The forum has already been opened."
  })
}

test "the club's day begins at midnight in its own time zone" with scenarios {
  play(() => {
    owner = opened("Pacific/Auckland")  // It's just after 22:00 there.
    wait(110m)
    expect owner.send(Server.club.about())?.today == march(1)
    wait(10m)
    expect owner.send(Server.club.about())?.today == march(2)
  })
}

test "the club's day follows its clocks as they go forward and back" {
  for (time_zone, midnight, day) in [
    ("Europe/London", "2027-03-28T00:00:00Z", "2027-03-28"),
    ("Europe/London", "2027-03-28T23:00:00Z", "2027-03-29"),
    ("Europe/London", "2027-10-30T23:00:00Z", "2027-10-31"),
    ("Europe/London", "2027-11-01T00:00:00Z", "2027-11-01"),
    ("Asia/Kathmandu", "2028-02-28T18:15:00Z", "2028-02-29"),
    ("America/New_York", "2090-07-01T04:00:00Z", "2090-07-01"),
  ] {
    db = State { club: Club { name: "Growers", time_zone, opened_on: march(1) } }
    (some(at), some(date)) = (time.parse(midnight), Date.parse(day)) else never
    expect db.day_at(at) == date and db.day_at(at - 1ms) == date.plus_days(-1)
  }
}

test "every screen gives the club's dates, wherever its reader is" with scenarios, test_tabs {
  play(() => {
    (owner, ann) = (opened(), joined("ann"))
    id = started(ann)
    edit_post(ann, id, "They ate my peas.")
    owner.send(Server.reports.add(id, 1, "Dull."))
    owner.send(removing(post_in(owner, id, owner.send(Server.posts.reply(id, "For sale."))), 2))

    address =
      each("/", "/threads/{id}", "/threads/search?words=peas", "/rules", "/removals", "/reports")
    tab = open_blank_tab()
    tab.set_time_zone("Pacific/Honolulu")  // It's still February 28 there.
    tab.visit(address)
    sign_in_by_form(tab, "owner", "a-password")
    hint = if tab.count(css("time")) > 0 { tab.attribute(css("time"), "title") } else { none }
    shown = "{tab.screen()} {hint else ""}"
    expect shown.contains("Mar 1, 2027") and not shown.contains("Feb")
  })
}

test "only an owner renames the club" with scenarios, test_tabs {
  play(() => {
    (tab, ann) = (opened().open_tab("/account"), joined("ann"))
    tab.type("Club name", "Diggers")
    tab.click("Rename the club")
    expect tab.texts(css(".brand")) == ["Diggers"]
    expect not ann.open_tab("/account").is_visible("Rename the club")
    expect ann.send(Server.club.rename(Edit.of("Diggers", "Ann's"))) fails e
      and e.kind is :forbidden
  })
}
