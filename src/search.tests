import test_tabs { css }
import server/scenarios
import ./account { joined }
import ./helpers/actions { removed, started }
import ./helpers/forum { opened, spade, spade_offered }
import ./main { play }
import ./posts { PostBody }

test "a search finds the posts that have all its words, unless they're removed"
    with scenarios, test_tabs {
  play(() => {
    (owner, ann) = (opened(), joined("ann"))
    id = started(ann, "They ate my beans.")
    _ = ann.send(Server.posts.reply(id, "Beans again!"))
    _ = ann.send(Server.posts.reply(id, "Café grounds keep SLUGS off beans."))
    _ = removed(owner, started(ann, "Beans for sale."), 2)

    tab = ann.open_tab("/")
    tab.type("Search the posts", "BEANS slugs")
    tab.click("Search")
    expect tab.texts(css(".match p"))
      == ["Café grounds keep SLUGS off beans.", "They ate my beans."]
    tab.type("Search the posts", "sale")
    tab.click(css("button[aria-label=Search]"))
    expect tab.is_visible("No post has all of those words.")
  })
}

test "a search says so if it has left some posts out" with scenarios {
  play(() => {
    owner = opened()
    for _ in 0..30 { _ = started(owner) }
    expect not owner.send(Server.search.find("beans")).has_more
    _ = started(owner)
    results = owner.send(Server.search.find("beans"))
    expect results.has_more and results.matches.size == 30
    expect owner.send(Server.search.find(" ")).matches.is_empty()
  })
}

test "a search uses its first ten words" with scenarios {
  play(() => {
    bo = spade_offered().bo
    nine_words = "free spade to a good home free spade to"
    expect bo.send(Server.search.find("{nine_words} a turnip")).matches.map(it => it.excerpt)
      == [spade]
    expect bo.send(Server.search.find("{nine_words} turnip")).matches.is_empty()
  })
}

// If a search's work grows with a post's length times the query's, this runs out of time.
test "the longest words are found among the most words, in any script" with scenarios {
  play(() => {
    (owner, letter) = (opened(), each("a", "ю", "한", "😀"))
    word = letter.repeat(5_000)
    body = PostBody.of("ж ".repeat(2_500) + word) else never
    for _ in 0..30 { _ = started(owner, body) }
    matches = owner.send(Server.search.find("{word} ".repeat(10))).matches
    expect matches.size == 30 and matches.all(it => it.excerpt == "… {"ж ".repeat(15)}{word}")
  })
}
