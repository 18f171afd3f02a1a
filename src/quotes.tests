import tasks
import test_tabs { BrowserTab, css }
import server/scenarios { TestClient, kill, main_host, move_clock, start, wait }
import ./account { joined }
import ./appeals
import ./changes
import ./helpers/actions { answering, edit_post, lines_in, post_in, removed, started }
import ./helpers/calendar { go_to, march }
import ./helpers/forum { Forum, forum_with, opening }
import ./helpers/wordings { no_politics }
import ./main { play }
import ./posts { Content, PostBody }
import ./removals
import ./reports
import ./search
import ./threads

const in_march = "Sow them in March."
const in_may = "Sow them in May."

fn beans() -> Forum { forum_with("Beans", in_march) }

fn quote_by(author: Str, words: Str, number: Int = 1, has_more: Bool = false) -> ShownQuote {
  ShownQuote { number, author, excerpt: Excerpt { words, has_more } }
}

fn post_count(reader: TestClient, thread: Str) -> Int {
  reader.send(Server.threads.read(thread, 1)).posts.size
}

test "no request quotes a post that isn't in the thread, or words that weren't said"
    with scenarios {
  play(() => {
    Forum { ann, bo, thread, .. } = beans()
    other = started(ann, "I hate beans.")
    _ = ann.send(Server.posts.reply(other, "I hate beans."))
    for number in [99, 2, 0, -1, Int.max_value()] {
      expect bo.send(answering(thread, number, "I hate beans.", "I hate beans.")) fails e
        and e.kind is :not_found
    }

    for words in ["I hate beans.", "Sow them", "Beans", ""] {
      expect bo.send(answering(thread, 1, words)) fails e and e.kind is :invalid
    }

    expect post_count(bo, thread) == 1
    expect bo.send(answering(thread, 1, in_march)) == 2
  })
}

test "a reply is refused if an edit has changed the words that it answers" with scenarios {
  play(() => {
    Forum { ann, bo, thread, .. } = beans()
    edit_post(ann, thread, in_may)
    expect bo.send(answering(thread, 1, in_march)) fails e and e.message.contains("has been edited")
    expect bo.send(answering(thread, 1, in_may)) == 2
  })
}

test "nobody quotes a removed post, and a refusal doesn't confirm a guess at it" with scenarios {
  play(() => {
    Forum { mo, ann, bo, thread, .. } = beans()
    id = removed(mo, thread, 1)
    for writer in [mo, ann, bo] {
      for words in [in_march, in_may] {
        expect writer.send(answering(thread, 1, words)) fails e
          and e.message.starts_with("That post has been removed")
      }
    }

    mo.send(Server.removals.overturn(id, :unappealed))
    expect bo.send(answering(thread, 1, in_march)) == 2
  })
}

test "a quote keeps its words through edits of either post, a new name and a restart"
    with scenarios {
  play(() => {
    Forum { ann, bo, thread, .. } = beans()
    _ = bo.send(answering(thread, 1, in_march))
    edit_post(ann, thread, in_march)
    expect post_in(bo, thread, 2).quote == quote_by("ann", in_march)

    go_to(march(2))
    edit_post(ann, thread, in_may)
    _ = ann.send(Server.account.rename(calls.Edit.of("ann", "Annie")))
    marked = ShownQuote { ..quote_by("Annie", in_march), is_edited_since: true }
    expect post_in(bo, thread, 2).quote == marked and post_in(bo, thread, 2).judged_on == march(1)

    go_to(march(3))
    edit_post(bo, thread, "Far too early.", number: 2)
    kill()
    start([])
    reply = post_in(ann, thread, 2)
    expect reply.quote == marked and reply.content?.body == "Far too early."
  })
}

test "a quote leaves out the post's own quote, and may be of the writer's post" with scenarios {
  play(() => {
    Forum { ann, bo, thread, .. } = beans()
    _ = bo.send(answering(thread, 1, in_march))
    go_to(march(2))
    unquoted = post_in(bo, thread, 2)
    for writer in [ann, bo] {
      number = writer.send(answering(thread, 2, "Too early.", "Not under glass."))
      expect post_in(ann, thread, number).quote == quote_by("bo", "Too early.", number: 2)
    }

    expect post_in(bo, thread, 2) == unquoted
  })
}

test "a search doesn't look in a quote" with scenarios {
  play(() => {
    Forum { bo, thread, .. } = beans()
    _ = bo.send(answering(thread, 1, in_march))
    expect bo.send(Server.search.find("sow")).matches.map(it => it.number) == [1]
    expect bo.send(Server.search.find("early")).matches.map(it => it.excerpt) == ["Too early."]
  })
}

test "an edit that leaves the words alone doesn't stop a reply, but does mark an earlier quote"
    with scenarios {
  play(() => {
    Forum { ann, bo, thread, .. } = beans()
    opening = "a".repeat(300)
    edit_post(ann, thread, opening)
    _ = bo.send(answering(thread, 1, opening))
    go_to(march(2))
    (title, rest) = each<(Text, Text)>(("Peas", ""), ("Beans", " Or not."), ("Beans", ""))
    edit_post(ann, thread, in_may)
    edit_post(ann, thread, opening + rest, title: title)
    _ = bo.send(answering(thread, 1, opening))
    expect post_in(bo, thread, 2).quote
      == ShownQuote { ..quote_by("ann", opening), is_edited_since: true }
    expect post_in(bo, thread, 3).quote == quote_by("ann", opening, has_more: rest != "")
  })
}

test "a quote is marked even if the clock stands still between two edits" with scenarios {
  play(() => {
    Forum { ann, bo, thread, .. } = beans()
    edit_post(ann, thread, in_may)
    edited_at = post_in(bo, thread).edited_at
    move_clock(-30s)
    _ = bo.send(answering(thread, 1, in_may))
    edit_post(ann, thread, in_march)
    expect post_in(bo, thread).edited_at == edited_at
    expect post_in(bo, thread, 2).quote?.is_edited_since == true
  })
}

test "a reply that races an edit is refused, or has the words that it answered" with scenarios {
  play(() => {
    Forum { ann, bo, thread, .. } = beans()
    simulate(only: [], () => {
      statuses = tasks.map_index(2, i => {
        if i == 0 { return bo.post_call(answering(thread, 1, in_march)).status() }
        seen = Content { title: "Beans", body: in_march }
        change = calls.Edit.of(seen, Content { ..seen, body: in_may })
        ann.post_call(Server.posts.update(thread, 1, change)).status()
      })

      if statuses == [200, 200] {
        expect post_in(bo, thread, 2).quote
          == ShownQuote { ..quote_by("ann", in_march), is_edited_since: true }
      } else {
        expect statuses == [400, 200] and post_count(bo, thread) == 1
      }
    })
  })
}

test "while a post is removed, only its author and the moderators get its words in a quote"
    with scenarios {
  play(() => {
    Forum { owner, mo, ann, bo, thread, .. } = beans()
    _ = bo.send(answering(thread, 1, in_march))
    is_edited_since = each(false, true)
    if is_edited_since { edit_post(ann, thread, in_may) }
    id = removed(mo, thread, 2)
    whole = ShownQuote { ..quote_by("ann", in_march), is_edited_since }
    for reader in [owner, mo, ann] {
      expect post_in(reader, thread, 2).quote == ShownQuote { ..whole, removed_under: 2 }
    }

    for reader in [bo, joined("cy")] {
      expect post_in(reader, thread, 2).quote
        == ShownQuote { ..whole, removed_under: 2, excerpt: none }
    }

    mo.send(Server.removals.overturn(id, :unappealed))
    expect post_in(bo, thread, 2).quote == whole
  })
}

test "a removed reply's quote is hidden with it, and doesn't show its writer a removed post"
    with scenarios {
  play(() => {
    Forum { mo, ann, bo, thread, .. } = beans()
    _ = bo.send(answering(thread, 1, in_march))
    _ = removed(mo, thread, 1, number: 2)
    expect post_in(ann, thread, 2).quote is none
    expect post_in(bo, thread, 2).quote == quote_by("ann", in_march)

    _ = removed(mo, thread, 2)
    expect post_in(bo, thread, 2).quote is some(quote) and quote.excerpt is none
    expect post_in(mo, thread, 2).quote?.excerpt?.words == in_march
  })
}

// ## On the page

test "a quote stands above its reply, and follows a new name, an edit and a removal"
    with scenarios, test_tabs {
  play(() => {
    Forum { mo, ann, bo, thread, .. } = beans()
    _ = bo.send(answering(thread, 1, in_march))
    tab = bo.open_tab("/threads/{thread}")
    expect lines_in(tab, "#post-1") == [in_march]
    expect lines_in(tab, "#post-2") == ["ann wrote in post 1", in_march, "Too early."]

    edit_post(ann, thread, in_may)
    _ = ann.send(Server.account.rename(calls.Edit.of("ann", "Annie")))
    wait(2s)
    tab.click("Edit post 2")
    tab.type("Your post", "Far too early.")
    tab.click("Save edit")
    heading = "Annie wrote in post 1 · edited since"
    expect lines_in(tab, "#post-2") == [heading, in_march, "Far too early."]

    _ = removed(mo, thread, 2)
    wait(2s)
    expect lines_in(tab, "#post-2") == [heading, "Far too early."]
    expect tab.has_text(css(".quote"), "removed under rule 2") and not tab.screen().contains("Sow")
  })
}

test "a moderator sees a reply's quote wherever they judge it" with scenarios, test_tabs {
  play(() => {
    Forum { owner, mo, ann, bo, thread, .. } = beans()
    owner.send(Server.changes.add_rule(no_politics, march(9)))
    go_to(march(10))
    _ = bo.send(answering(thread, 1, in_march, "Only a fool would."))
    ann.send(Server.reports.add(thread, 2, "Rude."))
    expect post_in(mo, thread).judged_on == march(1) and post_in(mo, thread).edited_at is none

    as_reported: List<Text> = ["ann wrote in post 1", in_march, "Only a fool would."]
    tab = mo.open_tab("/reports")
    expect lines_in(tab, ".post") == as_reported and not tab.is_visible("Quote post 2")
    tab.click("Remove post 2")
    expect lines_in(tab, "dialog") == as_reported
    expect tab.texts(css("dialog .rule-number")) == ["1", "2", "3"]
    tab.click("Cancel")

    edit_post(bo, thread, "A fool might.", number: 2)
    wait(2s)
    expect lines_in(tab, ".reported-copy") == as_reported

    bo.send(Server.appeals.add(removed(owner, thread, 1, number: 2), "It was a joke."))
    tab.visit("/appeals")
    expect lines_in(tab, "details") == ["ann wrote in post 1", in_march, "A fool might."]
  })
}

const form = "#reply-form"

test "a writer sees a quote before sending it, and can drop it or choose another"
    with scenarios, test_tabs {
  play(() => {
    Forum { bo, thread, .. } = beans()
    tab = bo.open_tab("/threads/{thread}")
    tab.type("Your reply", "Too early.")
    tab.click("Quote post 1")
    expect lines_in(tab, form) == ["ann wrote in post 1", in_march] and tab.is_focused("Your reply")
    tab.set_network(each(:ok, :lost_reply(1)))
    tab.click("Post reply")
    wait(40s)
    expect lines_in(tab, "#post-2") == ["ann wrote in post 1", in_march, "Too early."]
    expect lines_in(tab, form).is_empty() and tab.value("Your reply") == ""

    tab.click("Quote post 1")
    tab.type("Your reply", "Try May.")
    tab.click("Quote post 2")
    expect lines_in(tab, form) == ["bo wrote in post 2", "Too early."]
    tab.click("Drop the quote")
    tab.click("Post reply")
    expect lines_in(tab, "#post-3") == ["Try May."] and tab.count(css(".post")) == 3
  })
}

test "a quote has 300 characters, which aren't the reply's own" with scenarios, test_tabs {
  play(() => {
    Forum { ann, bo, thread, .. } = beans()
    letter = each("é", "😀")
    for size in [300, 301] {
      _ = ann.send(Server.posts.reply(thread, letter.repeat(size)))
    }

    tab = bo.open_tab("/threads/{thread}")
    for (number, ending) in [(2, ""), (3, "…")] {
      tab.click("Quote post {number}")
      expect lines_in(tab, form)[1] == letter.repeat(300) + ending
      tab.type("Your reply", " ")
      tab.click("Post reply")
      expect tab.is_visible("Write a post of up to 10,000 characters.")
      tab.type("Your reply", "")
      tab.paste("Your reply", letter.repeat(10_000))
      tab.click("Post reply")
      expect lines_in(tab, "#post-{number + 2}")
        == ["ann wrote in post {number}", letter.repeat(300) + ending, letter.repeat(10_000)]
      wait(1s)
    }
  })
}

test "a writer whose quote has been edited keeps their draft, and is shown the new words"
    with scenarios, test_tabs {
  play(() => {
    Forum { ann, bo, thread, .. } = beans()
    tab = bo.open_tab("/threads/{thread}")
    tab.click("Quote post 1")
    tab.type("Your reply", "Too early.")
    edit_post(ann, thread, in_may)
    wait(each(0s, 5s))  // The edit may or may not have reached his screen.
    tab.click("Post reply")
    expect tab.is_visible("The post that you're quoting has been edited. Read its new words first.")
    expect post_count(bo, thread) == 1 and tab.value("Your reply") == "Too early."
    expect lines_in(tab, form) == ["ann wrote in post 1", in_may]

    wait(1s)
    tab.click("Post reply")
    expect lines_in(tab, "#post-2") == ["ann wrote in post 1", in_may, "Too early."]
  })
}

test "a writer whose quote has been removed loses sight of its words, but keeps their draft"
    with scenarios, test_tabs {
  play(() => {
    Forum { mo, bo, thread, .. } = beans()
    tab = bo.open_tab("/threads/{thread}")
    tab.click("Quote post 1")
    tab.type("Your reply", "Too early.")
    _ = removed(mo, thread, 2)
    wait(2s)
    expect not tab.screen().contains("Sow") and not tab.is_visible("Quote post 1")
    expect not mo.open_tab("/threads/{thread}").is_visible("Quote post 1")
    tab.click("Post reply")
    expect tab.has_text(css(form), "That post has been removed, so it can't be quoted.")

    tab.click("Drop the quote")
    tab.click("Post reply")
    expect lines_in(tab, "#post-2") == ["Too early."]
  })
}

test "a quote and its draft last across a thread's pages, and its link leads back"
    with scenarios, test_tabs {
  play(() => {
    Forum { ann, bo, thread, .. } = beans()
    for number in 2..=31 { _ = ann.send(Server.posts.reply(thread, "Post {number}")) }
    tab = bo.open_tab("/threads/{thread}")
    tab.click("Quote post 1")
    tab.type("Your reply", "Too early.")
    if each(false, true) { tab.click("Page 2") }
    expect lines_in(tab, form) == ["ann wrote in post 1", in_march]
    tab.click("Post reply")
    expect tab.address().ends_with("?page=2#post-32")
    expect lines_in(tab, "#post-32") == ["ann wrote in post 1", in_march, "Too early."]

    tab.click(css("#post-32 .quote a"))
    expect tab.address().ends_with("?page=1#post-1") and lines_in(tab, "#post-1") == [in_march]
  })
}
