// Scenes get their users from `joined`, `signed_in` and `join_by_form`, and from people.tests.
import test_tabs { BrowserTab, open_tab }
import server/scenarios {
  Checkpoint, Reply, TestClient, anonymous, as_user, becomes_true, checkpoint, kill, last_as_reply,
  start,
}
import ./main { play }
import ./people { invited }
import ./state { name_taken }

// `Server.FILE.NAME(…)` makes the call that the page would. A client's `send` sends it and returns
// the result, or fails as it would on the page. `post_call` returns the whole reply.
pub fn joined(name: Str) -> TestClient {
  if not anyone_may_join { return invited(name).0 }
  since = checkpoint()
  _ = post_join(name, none)
  as_user(name).with_login(post_join(name, mailed_code(name, since)))
}

fn post_join(name: Str, code: Text?) -> Reply {
  anonymous().post_call(Server.account.join(name, "{name}@example.com", "a-password", code))
}

// Returns the code in the newest mail to them, which starts with that or with a link that ends in
// it.
pub fn mailed_code(name: Str, since: Checkpoint) -> Text {
  to_them: Text = "MAIL {name.lower_ascii()}@example.com"
  expect becomes_true(20s, () => not since.outgoing_calls(to_them).is_empty())
  line = copy last_as_reply(since.outgoing_calls(to_them)).body.lines()[0]
  Text(line.cut('#').1 else line)
}

// The settings in `play` add an owner, who is `signed_in("owner")`.
pub fn signed_in(name: Str) -> TestClient {
  signing_in = Server.account.sign_in("{name}@example.com", "a-password")
  as_user(name).with_login(anonymous().post_call(signing_in))
}

pub fn join_by_form(tab: BrowserTab, name: Str) {
  if not anyone_may_join {
    _ = invited(name)
    return sign_in_by_form(tab, name, "a-password")
  }

  tab.click("Create an account")
  tab.type("Email", "{name}@example.com")
  tab.type("Name", name)
  tab.type("Password", "a-password")
  since = checkpoint()
  tab.click("Join")
  tab.type("Code", mailed_code(name, since))
  tab.click("Join")
}

pub fn sign_in_by_form(tab: BrowserTab, name: Str, password: Str) {
  tab.type("Email", "{name}@example.com")
  tab.type("Password", password)
  tab.click("Sign in")
}

test "signing in takes the right password, which its owner can change" with scenarios, test_tabs {
  play(() => {
    (_, tab) = (joined("ann"), open_tab("/"))
    sign_in_by_form(tab, "ann", "a-wrong-one")
    expect tab.is_visible("Those details don't match an account.")
    sign_in_by_form(tab, "ann", "a-password")
    tab.visit("/account")
    tab.type("Current password", "a-password")
    tab.type("New password", "another-password")
    tab.click("Change password")
    expect tab.is_visible("Your password has been changed.")
  })
}

test "nobody joins without the code that was mailed to their address" with scenarios {
  play(() => {
    since = checkpoint()
    _ = post_join("ann", none)
    code = if anyone_may_join { mailed_code("ann", since) } else { "" }
    refusal = if anyone_may_join { "That code is wrong" } else { "You need an invitation" }
    expect post_join("bo", code).contains(refusal)
    expect anonymous().send(Server.account.sign_in("bo@example.com", "a-password")) fails _
  })
}

test "a member changes their name, but nobody takes another's" with scenarios, test_tabs {
  play(() => {
    (ann, _) = (joined("ann"), joined("bo"))
    tab = ann.open_tab("/account")
    tab.type("Your name", " BO")
    tab.click("Change your name")
    expect tab.is_visible(name_taken.text())
    tab.type("Your name", "Cy")
    tab.click("Change your name")
    expect ann.send(Server.account.me()).name == "Cy"

    inviting = Server.people.invite("cy", "cy@example.com", :member)
    expect signed_in("owner").send(inviting) fails e and e.message == name_taken.text()
    if anyone_may_join {
      since = checkpoint()
      _ = post_join("cy", none)
      expect post_join("cy", mailed_code("cy", since)).contains(name_taken.text())
    }
  })
}

test "nobody passes for another member by spacing, or by what can't be seen" with scenarios {
  play(() => {
    ann = joined("ann")
    _ = joined("bo").send(Server.account.rename(Edit.of("bo", "Bo Lee")))
    disguises: List<UserName> = [
      "Bo  Lee",
      "Bo\u{a0}Lee",
      "Bo\nLee",
      "Own\u{200b}er",
      "Own\u{ad}er",
      "\u{202e}renwO",
      "\u{3164}",
    ]
    for name in disguises {
      expect ann.send(Server.account.rename(Edit.of("ann", name))) fails e and e.kind is :invalid
    }
  })
}

test "nobody renames themselves, joins or is invited as another's name with its spaces changed"
    with scenarios {
  play(() => {
    (owner, ann, since) = (signed_in("owner"), joined("ann"), checkpoint())
    _ = joined("bo").send(Server.account.rename(Edit.of("bo", "Bo Lee")))
    name = each<UserName>(
      "BoLee",
      "Own er",
      "Own\u{200a}er",
      "Own\u{202f}er",
      "Owner\u{fffc}",
      "\u{fffc}",
    )
    why = if name == "\u{fffc}" {
      "Enter a name without hidden characters."
    } else {
      name_taken.text()
    }

    expect ann.send(Server.account.rename(Edit.of("ann", name))) fails e and e.message == why
    expect owner.send(Server.people.invite(name, "cy@example.com", :member)) fails e
      and e.message == why
    if anyone_may_join {
      _ = post_join("cy", none)
      joining = Server.account.join(name, "cy@example.com", "a-password", mailed_code("cy", since))
      expect anonymous().send(joining) fails e and e.message == why
    }
  })
}

test "a name is shown with its spaces, and a member can change those of their own" with scenarios {
  play(() => {
    (ann, bo) = (joined("ann"), joined("bo"))
    _ = bo.send(Server.account.rename(Edit.of("bo", "Bo Lee")))
    _ = ann.send(Server.account.rename(Edit.of("ann", "Bo Leigh")))
    _ = bo.send(Server.account.rename(Edit.of("Bo Lee", "BoLee")))
    expect signed_in("owner").send(Server.people.list()).map(it => it.name)
      == ["Owner", "Bo Leigh", "BoLee"]
  })
}

test "an owner whom the settings add later gets a name of their own" with scenarios {
  play(() => {
    kill()
    start(["ADMIN_EMAIL=olga@example.com"])
    expect signed_in("olga").send(Server.people.list()).map(it => it.name) == ["Owner", "Owner 2"]
  })
}

test "someone joins by the form, and signing out clears every tab" with scenarios, test_tabs {
  play(() => {
    tab = open_tab("/")
    expect tab.is_visible("The Rules at the Time")
    join_by_form(tab, "ann")
    other_tab = open_tab("/rules")
    other_tab.click("Account menu")
    other_tab.click("Sign out")
    expect tab.is_visible("Sign in") and not tab.is_visible("Account menu")
  })
}
