import test_tabs { css }
import server/scenarios
import ./account { signed_in }
import ./helpers/actions { choose_rule }
import ./helpers/calendar { go_to, march }
import ./main { play }

test "the example in README.md runs as shown" with scenarios, test_tabs {
  play(() => {
    tab = signed_in("owner").open_tab("/")
    tab.type("Club name", "Allotment Society")
    tab.click("Open the forum")
    tab.click("Open it")

    tab.click("Start a thread")
    tab.type("Title", "Spades")
    tab.type("Your post", "Buy spades at my shop.")
    tab.click("Post thread")

    tab.click("Rulebook")
    tab.click("Reword rule 2")
    tab.type("Wording", "Only advertise on Saturdays.")
    tab.click("Announce it")

    tab.click("Threads")
    tab.click("Spades")
    tab.click("Remove post 1")
    choose_rule(tab, 2)
    tab.click("Remove post")
    for date in [1, 9] {
      go_to(march(date))
      tab.reload()
      expect tab.texts(css(".removal .wording")) == ["Don't use the forum to promote a business."]
    }
  })
}
