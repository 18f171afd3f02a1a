import calls { Edit, Seen }
import test_tabs { BrowserTab, css }
import server/scenarios { anonymous, checkpoint }
import ./account { joined, mailed_code, signed_in }
import ./appeals
import ./changes
import ./helpers/actions { post_in, removed, started }
import ./helpers/calendar { march }
import ./helpers/forum { Forum, opened, spade_offered }
import ./helpers/wordings { no_politics }
import ./main { play }
import ./people
import ./posts { PostBody }

pub const skin_tone = "\u{1f3fd}"

test "a character of any kind can be made of 32, and no more" {
  (first, next) = each(
    ("a", skin_tone),
    ("a", "\u{301}"),            // an accent
    ("a", "\u{200d}"),           // a joiner
    ("a", "\u{fe0f}"),           // a variation selector
    ("\u{1f3f4}", "\u{e0067}"),  // a flag's tag
    ("\u{1100}", "\u{1100}"),    // a Korean consonant
    (skin_tone, skin_tone),
  )
  (ahead, behind) = (each("", "Look:\n"), each("", " See?"))
  expect are_drawable("{ahead}{first}{next.repeat(31)}{behind}")
  expect not are_drawable("{ahead}{first}{next.repeat(32)}{behind}")
}

// Joined emoji and joined consonants are each one character too.
expect not are_drawable("\u{1f468}\u{200d}".repeat(17))
expect not are_drawable("\u{915}\u{94d}".repeat(17))

test "a reply in which one character has over 32 parts is refused, and its draft is kept"
    with scenarios, test_tabs {
  play(() => {
    id = started(opened())
    tab = joined("bo").open_tab("/threads/{id}")
    for marks in [skin_tone.repeat(32), skin_tone.repeat(9_900), "\u{301}".repeat(32)] {
      tab.type("Your reply", "")
      tab.paste("Your reply", "a{marks}")
      tab.click("Post reply")
      expect tab.count(css(".post")) == 1 and tab.value("Your reply") == "a{marks}"
      expect tab.has_text(css(".field-error"), "is made of more than 32")
    }

    tab.type("Your reply", "a{skin_tone.repeat(31)}")
    tab.click("Post reply")
    expect tab.texts(css("#post-2 .post-body")) == ["a{skin_tone.repeat(31)}"]
  })
}

test "a reply can be all emoji, up to its limit" with scenarios {
  play(() => {
    (id, bo) = (started(opened()), joined("bo"))
    family = "\u{1f468}\u{200d}\u{1f469}\u{200d}\u{1f467}\u{200d}\u{1f466}"
    flag = "\u{1f1f3}\u{1f1ff}"
    for text in ["\u{1f600}".repeat(10_000), family.repeat(1_000), flag.repeat(5_000)] {
      number = bo.send(Server.posts.reply(id, PostBody.of(text) else never))
      expect post_in(bo, id, number).content?.body == text
    }
  })
}

const pile = "a" + skin_tone.repeat(32)

// Sends the form with too much in one field, and expects to be told why and to still have it.
fn expect_refusal(tab: BrowserTab, field: Str, button: Str) {
  tab.type(field, pile)
  tab.click(button)
  if tab.is_visible("Open it") { tab.click("Open it") }
  expect tab.is_visible(too_many_parts.text()) and tab.value(field) == pile
}

test "every form for a post refuses it, says why and keeps the draft" with scenarios, test_tabs {
  play(() => {
    Forum { ann, thread, .. } = spade_offered()
    (is_new, field) = (each(true, false), each("Title", "Your post"))
    tab = ann.open_tab(if is_new { "/threads/new" } else { "/threads/{thread}" })
    if not is_new { tab.click("Edit post 1") }
    tab.type("Title", "Spade")
    tab.type("Your post", "Taken.")
    expect_refusal(tab, field, if is_new { "Post thread" } else { "Save edit" })
    expect tab.count(css("[aria-invalid=true]")) == 1
  })
}

test "so do a report, a removal, an appeal and its decision" with scenarios, test_tabs {
  play(() => {
    Forum { mo, max, ann, bo, thread, .. } = spade_offered()
    reporter = bo.open_tab("/threads/{thread}")
    reporter.click("Report post 1")
    expect_refusal(reporter, "What's wrong with it?", "Send report")

    remover = mo.open_tab("/threads/{thread}")
    remover.click("Remove post 1")
    remover.click(css("dialog input[value='2']"))
    expect_refusal(remover, "Note to the author (optional)", "Remove post")

    id = removed(mo, thread, 2)
    author = ann.open_tab("/threads/{thread}")
    author.click("Appeal")
    expect_refusal(author, "Your grounds", "Send appeal")

    ann.send(Server.appeals.add(id, "It was a gift."))
    decider = max.open_tab("/appeals")
    decider.click(css("button", text: "Uphold"))
    expect_refusal(decider, "Your reason", "Uphold the removal")
  })
}

test "so does a house rule, whether it's added, reworded or corrected" with scenarios, test_tabs {
  play(() => {
    owner = spade_offered().owner
    owner.send(Server.changes.add_rule(no_politics, march(9)))
    tab = owner.open_tab("/rules")
    tab.click(each("Add a rule", "Reword rule 1", "Correct the change to rule 3 on Mar 9, 2027"))
    tab.type("Title", "No slugs")
    tab.type("Wording", "Leave them outside.")
    expect_refusal(tab, each("Title", "Wording"), "Announce it")
  })
}

test "so does the form that opens the forum" with scenarios, test_tabs {
  play(() => {
    tab = signed_in("owner").open_tab("/")
    tab.type("Club name", "Growers")
    expect_refusal(tab, each("Club name", "Title of rule 1", "Wording of rule 2"), "Open the forum")
  })
}

test "so do the forms for a member's name and the club's" with scenarios, test_tabs {
  play(() => {
    tab = spade_offered().owner.open_tab("/account")
    (field, button) = each(("Your name", "Change your name"), ("Club name", "Rename the club"))
    expect_refusal(tab, field, button)
  })
}

test "nobody joins or is invited with it in their name or their address" with scenarios {
  play(() => {
    (owner, since) = (signed_in("owner"), checkpoint())
    address = "cy@a{"\u{301}".repeat(32)}.example"
    anonymous().send(Server.account.join("Cy", "cy@example.com", "a-password", none))
    for (name, email) in [(pile, "cy@example.com"), ("Cy", address)] {
      joining = Server.account.join(name, email, "a-password", mailed_code("cy", since))
      expect anonymous().send(joining) fails e and e.message == too_many_parts.text()
      expect owner.send(Server.people.invite(name, email, :member)) fails e
        and e.message == too_many_parts.text()
    }
  })
}
