import time { Date }
import server/scenarios { TestClient, kill, start }
import ./account { signed_in }
import ./appeals { Trial, deciding, go_to, removed, spade_offered }
import ./main { play }
import ./people { id_of }
import ./posts { started }
import ./removals { restore_first_post }

fn queue_of(moderator: TestClient) -> List<Text> {
  ids = moderator.send(Server.appeal_queue.waiting(1)).map(it => it.id)
  expect moderator.send(Server.appeal_queue.waiting_count()) == ids.size
  ids
}

test "an appeal is in the queues of those who may decide it, until it's closed" with scenarios {
  play(() => {
    trial = spade_offered()
    Trial { owner, mo, max, ann, thread, .. } = trial
    id = trial.appeal_spade()
    expect queue_of(max) == [id] and queue_of(owner) == [id] and queue_of(mo).is_empty()
    expect ann.send(Server.appeal_queue.waiting_count()) == 0
    expect ann.send(Server.appeal_queue.waiting(1)) fails e and e.kind is :forbidden

    if each(true, false) { restore_first_post(mo, thread) } else { max.send(deciding(id, :uphold)) }
    expect queue_of(max).is_empty() and queue_of(owner).is_empty()
  })
}

test "the wait runs from the appeal, and not from the removal" with scenarios {
  play(() => {
    Trial { mo, max, ann, thread, .. } = spade_offered()
    (first, second) = (removed(mo, thread, 2), removed(mo, started(ann), 2))
    for id in [second, first] { ann.send(Server.appeals.add(id, "It was a gift.")) }
    expect queue_of(max) == [second, first]
  })
}

test "an appeal never lapses, and waits until someone can decide it" with scenarios {
  play(() => {
    trial = spade_offered()
    Trial { owner, mo, .. } = trial
    _ = owner.send(Server.people.set_role(id_of(owner, "max"), :member))
    mos = removed(owner, started(mo), 1)
    mo.send(Server.appeals.add(mos, "It was kind."))
    anns = trial.appeal_spade()
    _ = mo.send(Server.people.set_disabled(id_of(mo, "ann"), true))

    go_to(Date { year: 2027, month: 4, day: 30 })
    kill()
    start([])
    owner_again = signed_in("owner")
    expect queue_of(owner_again) == [anns] and queue_of(signed_in("mo")).is_empty()
    _ = owner_again.send(Server.people.set_role(id_of(owner_again, "bo"), :moderator))
    bo = signed_in("bo")
    expect queue_of(bo) == [mos, anns]
    for id in [mos, anns] { bo.send(deciding(id, :allow)) }
  })
}
