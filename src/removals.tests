import tasks
import server/scenarios { TestClient, day, kill, move_clock, start, wait }
import ./account { joined }
import ./changes { be_kinder, no_politics }
import ./club { be_kind, march, no_selling, opened }
import ./main { play }
import ./people { invited }
import ./posts { edit_first_post, post_in, started }
import ./threads { ShownPost }

pub fn removing(post: ShownPost, rule: Int, note: Note = "") -> calls.ExportCall<()> {
  ShownPost { thread_id, number, content, judged_on, .. } = post
  Server.removals.remove(Seen.of(Judged { thread_id, number, content, judged_on }), rule, note)
}

pub fn remove_first_post(moderator: TestClient, thread_id: Str, rule: Int) {
  moderator.send(removing(post_in(moderator, thread_id), rule))
}

pub fn restore_first_post(moderator: TestClient, thread_id: Str) {
  removal = post_in(moderator, thread_id).removal else panic("it hasn't been removed")
  moderator.send(Server.removals.overturn(removal.id))
}

pub data Forum { owner: TestClient, mo: TestClient, ann: TestClient, old_thread: Text }

// Ann posted on March 1. It's now March 9, when rule 1 is reworded, rule 2 is repealed and rule 3
// comes in. Mo is a moderator.
pub fn after_the_rules_changed() -> Forum {
  (owner, ann) = (opened(), joined("ann"))
  old_thread = started(ann)
  owner.send(Server.changes.revise(1, be_kinder, march(9)))
  owner.send(Server.changes.revise(2, none, march(9)))
  owner.send(Server.changes.add_rule(no_politics, march(9)))
  wait(day * 8)
  Forum { owner, mo: invited("mo", :moderator).0, ann, old_thread }
}

test "a removal cites the wording of its post's day, and lasts through a restart" with scenarios {
  play(() => {
    Forum { mo, ann, old_thread, .. } = after_the_rules_changed()
    new_thread = started(ann)
    for id in [old_thread, new_thread] { remove_first_post(mo, id, 1) }
    kill()
    start([])
    expect post_in(ann, old_thread).removal?.cited.wording == be_kind
    expect post_in(ann, new_thread).removal?.cited.wording == be_kinder
  })
}

test "a newer rule can't be cited, and a repealed one only for an older post" with scenarios {
  play(() => {
    Forum { mo, ann, old_thread, .. } = after_the_rules_changed()
    for (id, rule) in [(old_thread, 3), (old_thread, 99), (started(ann), 2)] {
      expect remove_first_post(mo, id, rule) fails e and e.message.contains("wasn't in force")
    }

    remove_first_post(mo, old_thread, 2)
    expect post_in(ann, old_thread).removal?.cited.wording == no_selling
  })
}

test "an edit stops a removal that's under way, and brings in that day's rules" with scenarios {
  play(() => {
    Forum { mo, ann, old_thread, .. } = after_the_rules_changed()
    for body in ["Vote for slugs.", "Vote for snails."] {
      as_it_was = post_in(mo, old_thread)
      edit_first_post(ann, old_thread, body)
      expect mo.send(removing(as_it_was, 1)) fails e and e.message.contains("has been edited since")
    }

    expect remove_first_post(mo, old_thread, 2) fails e and e.message.contains("wasn't in force")
    remove_first_post(mo, old_thread, 3)
    expect edit_first_post(ann, old_thread, "Sorry.") fails e
      and e.message == "This post has been removed, so it can't be edited."
  })
}

test "of two moderators who remove a post at once, one is told that it's gone" with scenarios {
  play(() => {
    moderators = [opened(), invited("mo", :moderator).0]
    post = post_in(moderators[0], started(joined("ann")))
    simulate(only: [], () => {
      replies = tasks.map_index(2, i => moderators[i].post_call(removing(post, i + 1)))
      expect replies.count(reply => reply.status() == 200) == 1
      expect replies.count(reply => reply.contains("has already been removed")) == 1
    })
  })
}

test "a member can't remove or restore, and a moderator can't restore their own" with scenarios {
  play(() => {
    (owner, ann, (mo, _)) = (opened(), joined("ann"), invited("mo", :moderator))
    id = started(mo)
    expect remove_first_post(ann, id, 1) fails e and e.message == "Only a moderator can do that."
    remove_first_post(owner, id, 1)
    expect restore_first_post(ann, id) fails e and e.message == "Only a moderator can do that."
    expect restore_first_post(mo, id) fails e and e.message.starts_with("Only another moderator")
    expect post_in(ann, id).content is none
    restore_first_post(owner, id)
    expect post_in(ann, id).content?.body == "They ate my beans."
  })
}

test "a late call to restore a post doesn't undo a newer removal" with scenarios {
  play(() => {
    (owner, id) = (opened(), started(joined("ann")))
    remove_first_post(owner, id, 1)
    first = post_in(owner, id).removal else never
    restore_first_post(owner, id)
    remove_first_post(owner, id, 2)
    expect owner.send(Server.removals.overturn(first.id)) fails e
      and e.message == "That removal has already been overturned."
  })
}

test "a cited wording can't be called off, even if the clock is set back" with scenarios {
  play(() => {
    Forum { owner, mo, ann, .. } = after_the_rules_changed()
    remove_first_post(mo, started(ann), 1)
    move_clock(-12h)
    rewording = Seen.of(owner.send(Server.changes.coming())[0])
    expect owner.send(Server.changes.call_off(rewording)) fails e
      and e.message.contains("has taken effect")
  })
}
