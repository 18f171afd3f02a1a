// The forum that most scenes start from, and the people in it.
import server/scenarios { TestClient, day, wait }
import ../account { joined, signed_in }
import ../appeals
import ../changes
import ../club { FoundingRule, Opening }
import ../people { invited }
import ../posts
import ../state { PostBody, ThreadTitle }
import ./actions { removed }
import ./calendar { go_to, march }
import ./wordings { be_kind, be_kinder, no_politics, no_selling }

pub fn opening(time_zone: Str = "UTC") -> Opening {
  Opening {
    name: "Allotment Society",
    time_zone,
    rules: [FoundingRule { id: 7, wording: be_kind }, FoundingRule { id: 3, wording: no_selling }],
  }
}

// Opens the forum with "Be kind" as rule 1 and "No selling" as rule 2, and returns its owner.
pub fn opened(time_zone: Str = "UTC") -> TestClient {
  owner = signed_in("owner")
  owner.send(Server.club.open(opening(time_zone)))
  owner
}

// Mo and Max are moderators, and Ann and Bo are members. Ann started `thread` on March 1.
pub data Forum {
  owner: TestClient,
  mo: TestClient,
  max: TestClient,
  ann: TestClient,
  bo: TestClient,
  thread: Text,
}

pub fn forum_with(title: ThreadTitle, body: PostBody, time_zone: Str = "UTC") -> Forum {
  (owner, ann, bo) = (opened(time_zone), joined("ann"), joined("bo"))
  (mo, max) = (invited("mo", :moderator).0, invited("max", :moderator).0)
  thread = ann.send(Server.posts.start_thread(title, body))
  Forum { owner, mo, max, ann, bo, thread }
}

// It's now March 9, when rule 1 is reworded, rule 2 is repealed and rule 3 comes in.
pub fn after_the_rules_changed() -> Forum {
  forum = forum_with("Slugs", "They ate my beans.")
  forum.owner.send(Server.changes.revise(1, be_kinder, march(9)))
  forum.owner.send(Server.changes.revise(2, none, march(9)))
  forum.owner.send(Server.changes.add_rule(no_politics, march(9)))
  wait(day * 8)
  forum
}

// ## Ann's spade

pub const spade = "Free spade to a good home."
pub const no_trading = "No trading here."

pub fn spade_offered(time_zone: Str = "UTC") -> Forum { forum_with("Slugs", spade, time_zone) }

// Mo removes it under rule 2 on March 2. Returns the removal's id.
pub fn Forum.remove_spade(self) -> Text {
  go_to(march(2), 9h)
  removed(@mo, @thread, 2, note: no_trading)
}

// Ann then appeals on March 3.
pub fn Forum.appeal_spade(self) -> Text {
  id = @remove_spade()
  go_to(march(3))
  @ann.send(Server.appeals.add(id, "It was a gift."))
  id
}

// Rule 1 is reworded and rule 3 comes in on March 9. It's March 10, and Ann's appeal is waiting.
pub fn Forum.appeal_as_rules_change(self) -> Text {
  @owner.send(Server.changes.revise(1, be_kinder, march(9)))
  @owner.send(Server.changes.add_rule(no_politics, march(9)))
  id = @appeal_spade()
  go_to(march(10))
  id
}
