import test_tabs { css }
import server/scenarios { TestClient, becomes_true, day, wait }
import ./account { joined }
import ./changes
import ./helpers/calendar { march }
import ./helpers/forum { opened }
import ./helpers/wordings { be_kinder, no_politics, no_selling }
import ./main { play }

// By March 12, rule 1 has been reworded, and rule 2 has been repealed. Each is to change again, and
// rule 3 is to come in.
fn member_on_march_12() -> TestClient {
  owner = opened()
  owner.send(Server.changes.revise(1, Wording { title: "Be warm", text: "Smile." }, march(25)))
  owner.send(Server.changes.revise(1, be_kinder, march(12)))
  owner.send(Server.changes.revise(2, none, march(10)))
  owner.send(Server.changes.revise(2, no_selling, march(13)))
  wait(day * 11)
  owner.send(Server.changes.add_rule(no_politics, march(20)))
  joined("ann")
}

test "the rulebook shows each rule's wordings and their dates" with scenarios, test_tabs {
  play(() => {
    tab = member_on_march_12().open_tab("/rules")
    expect tab.texts(css(".rule h2")) == ["Be kind", "No selling", "No politics"]
    expect tab.texts(css("#rule-1 .wording")) == ["Smile.", "No insults or sarcasm.", "No insults."]
    expect tab.texts(css("#rule-1 .when strong")) == ["Coming", "In force", "Earlier wording"]
    expect tab.texts(css("#rule-1 .dates"))
      == ["From Mar 25, 2027", "Mar 12, 2027 – Mar 24, 2027", "Mar 1, 2027 – Mar 11, 2027"]
    expect tab.texts(css("#rule-1 .what small")) == ["Titled “Be warm”"]
    expect tab.texts(css("#rule-2 .when strong")) == ["Coming", "Repealed", "Earlier wording"]
    expect tab.texts(css("#rule-3 .when small")) == ["Announced Mar 12, 2027"]

    tab.click("Mark what changed")
    expect tab.has_text(css("#rule-1 .current ins"), "or sarcasm")
  })
}

test "a member looks up the rules on any day" with scenarios, test_tabs {
  play(() => {
    tab = member_on_march_12().open_tab("/rules")
    for (date, expected) in [
      ("2027-02-28", ""),
      ("2027-03-09", "No insults. No adverts."),
      ("2027-03-12", "No insults or sarcasm."),
      ("2031-01-01", "Smile. No adverts. Stick to gardening."),
    ] {
      tab.type("See the rules on", date)
      tab.click("Show")
      expect tab.texts(css(".wording")).join(" ") == expected
    }
  })
}

test "members see what's about to change, until it has" with scenarios, test_tabs {
  play(() => {
    ann = member_on_march_12()
    wait(14h + 58m)
    tab = ann.open_tab("/")
    expect tab.texts(css(".change h3")) == [
      "Rule 2 comes in: No selling",
      "Rule 3 comes in: No politics",
      "Rule 1 is reworded: Be warm",
    ]
    expect tab.texts(css(".starts"))
      == ["Tomorrow · Mar 13, 2027", "In 8 days · Mar 20, 2027", "In 13 days · Mar 25, 2027"]

    wait(3m)
    expect tab.texts(css(".starts")) == ["In 7 days · Mar 20, 2027", "In 12 days · Mar 25, 2027"]
  })
}

test "on a wording's last day it's still in force, and the new words are marked"
    with scenarios, test_tabs {
  play(() => {
    owner = opened()
    owner.send(Server.changes.revise(1, be_kinder, march(9)))
    wait(day * 7)
    tab = owner.open_tab("/")
    expect tab.has_text(css(".change ins"), "or sarcasm") and tab.count(css(".change del")) == 0
    tab.click("Rulebook")
    expect tab.texts(css("#rule-1 .when strong")) == ["Coming", "In force"]
  })
}
