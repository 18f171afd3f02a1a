import tasks
import test_tabs { css }
import time { Date }
import server/scenarios { TestClient, kill, start }
import ./account { signed_in }
import ./appeals
import ./helpers/actions {
  deciding, disable_ann, enable_ann, expect_last_day, post_in, removed, restore_first_post, started,
}
import ./helpers/calendar { april, go_to, march }
import ./helpers/forum { opening, spade_offered }
import ./main { play }
import ./people { id_of }
import ./removal_log

const too_late = "The last day to appeal this removal has passed."

test "an author who was disabled has fourteen days from being enabled" with scenarios, test_tabs {
  play(() => {
    forum = spade_offered()
    id = forum.remove_spade()
    disable_ann(march(2))
    enable_ann(march(17))
    kill()
    start([])
    ann = signed_in("ann")
    for (address, offer) in [("/", ".own-appeal"), ("/threads/{forum.thread}", ".appeal-offer p")] {
      tab = ann.open_tab(address)
      expect tab.texts(css(offer)) == ["Your last day to appeal is March 31, 2027."]
      tab.close()
    }

    enable_ann(march(25))  // She isn't disabled, so this changes nothing.
    expect_last_day(forum.thread, march(31))

    appealing = Server.appeals.add(id, "It was a gift.")
    if each(true, false) {
      go_to(march(31), 23h + 59m)
      ann.send(appealing)
    } else {
      go_to(april(1), 0s)
      expect ann.send(appealing) fails e and e.message == too_late
      expect ann.send(Server.removal_log.recent_own()).is_empty()
    }
  })
}

test "she has them again if she's disabled before they're over" with scenarios {
  play(() => {
    forum = spade_offered()
    _ = forum.remove_spade()
    disable_ann(march(2))
    enable_ann(march(17))
    disable_ann(march(20))
    enable_ann(april(10))
    expect_last_day(forum.thread, april(24))
  })
}

test "she has them for a removal that she could still have appealed, or that came later"
    with scenarios {
  play(() => {
    (disabled_on, enabled_on, last_day) = each(
      (march(2), march(5), march(19)),
      (march(16), march(18), april(1)),
      (march(1), april(10), april(24)),
    )
    forum = spade_offered()
    if disabled_on == march(1) { disable_ann(disabled_on) }
    _ = forum.remove_spade()
    if disabled_on != march(1) { disable_ann(disabled_on) }
    enable_ann(enabled_on)
    expect_last_day(forum.thread, last_day)
  })
}

test "she has them for the new removal, if the rule is changed while she's disabled"
    with scenarios {
  play(() => {
    forum = spade_offered()
    id = forum.appeal_spade()
    disable_ann(march(4))
    go_to(march(5))
    forum.max.send(deciding(id, :change_rule(1)))
    enable_ann(march(25))
    expect_last_day(forum.thread, april(8))
    expect signed_in("ann").send(Server.removal_log.recent_own()).map(it => it.entry.rule) == [1]
  })
}

test "time that had run out isn't revived" with scenarios {
  play(() => {
    forum = spade_offered()
    id = forum.remove_spade()
    disable_ann(march(17))
    enable_ann(march(18))
    ann = signed_in("ann")
    expect post_in(ann, forum.thread).removal?.last_day_to_appeal == march(16)
    expect ann.send(Server.appeals.add(id, "It was a gift.")) fails e and e.message == too_late
  })
}

test "the days of disabling and enabling are the club's" with scenarios {
  play(() => {
    forum = spade_offered("Pacific/Auckland")  // Noon in UTC is 01:00 on the next day there.
    _ = forum.remove_spade()
    (disabled_on, last_day) = each((march(15), april(4)), (march(16), march(16)))
    disable_ann(disabled_on)
    enable_ann(march(20))
    expect post_in(signed_in("ann"), forum.thread).removal?.last_day_to_appeal == last_day
  })
}

test "enabling an author gives nobody else more time, and her no second appeal" with scenarios {
  play(() => {
    forum = spade_offered()
    (id, bos) = (forum.appeal_spade(), started(forum.bo))
    _ = removed(forum.mo, bos, 2)
    forum.max.send(deciding(id, :uphold))
    disable_ann(march(4))
    enable_ann(march(10))
    expect post_in(forum.bo, bos).removal?.last_day_to_appeal == march(17)
    expect signed_in("ann").send(Server.appeals.add(id, "Please.")) fails e
      and e.message == "You've already appealed this removal."
  })
}

test "if she's enabled and disabled at once, she still has her time when she's back"
    with scenarios {
  play(() => {
    forum = spade_offered()
    _ = forum.remove_spade()
    disable_ann(march(2))
    go_to(march(20))
    (staff, id) = ([copy forum.owner, copy forum.mo], id_of(forum.mo, "ann"))
    simulate(only: [], () => {
      _ = tasks.map_index(2, i => staff[i].send(Server.people.set_disabled(id, i == 1)))
      enable_ann(march(20))
      expect_last_day(forum.thread, april(3))
    })
  })
}

// ## Any order of events

type Wait = a_day | thirteen_days | fourteen_days
type Event = disable | enable | remove | restore | appeal | pass(Wait)
type Events = List<Event> where 4 <= it.size <= 14

// `days_left` only counts down while Ann can sign in.
data Countdown { thread: Text, id: Text, days_left: Int = 14, is_open: Bool = true }

test "being disabled never costs an author their chance to appeal" (events: Events) with scenarios {
  set_time_limit(5m)
  play(() => {
    forum = spade_offered()
    var threads = List.filled_by(events.count(it => it is :remove), _ => started(forum.ann))
    var removals: List<Countdown> = [Countdown { thread: forum.thread, id: forum.remove_spade() }]
    var today = march(2), is_disabled = false
    opening: List<Event> = [:disable]
    for event in opening + events + [Event.enable] {
      match event {
        :disable => {
          disable_ann(today)
          is_disabled = true
        }
        :enable => {
          enable_ann(today)
          for edit it in removals {
            if is_disabled and it.days_left >= 0 { it.days_left = 14 }
          }

          is_disabled = false
        }
        :remove => {
          thread = threads.pop() else never
          removals.push(Countdown { thread, id: removed(signed_in("mo"), thread, 2) })
        }
        :restore => if removals.find_where(it => it.is_open) is some(at) {
          restore_first_post(signed_in("mo"), removals[at].thread)
          removals[at].is_open = false
        }
        :appeal => if not is_disabled {
          for edit it in removals {
            reply = signed_in("ann").post_call(Server.appeals.add(it.id, "It was a gift."))
            expect reply.status()
              == if not it.is_open { 403 } else if it.days_left < 0 { 400 } else { 200 }
            it.is_open = it.is_open and it.days_left < 0
          }
        }
        :pass(wait) => {
          days = [1, 13, 14][Int(wait)]
          today = today.plus_days(days) else never
          go_to(today)
          for edit it in removals {
            if not is_disabled or it.days_left < 0 { it.days_left -= days }
          }
        }
      }

      if not is_disabled { expect_offers(removals.filter(it => it.is_open), today) }
    }
  })
}

fn expect_offers(open: [Countdown], today: Date) {
  ann = signed_in("ann")
  for it in open {
    expect post_in(ann, it.thread).removal?.last_day_to_appeal == today.plus_days(it.days_left)
  }

  offered =
    ann.send(Server.removal_log.recent_own()).filter(it => it.last_day_to_appeal is not none)
  expect offered.map(it => (it.entry.id, it.last_day_to_appeal)).reversed()
    == open.filter(it => it.days_left >= 0).map(it => (it.id, today.plus_days(it.days_left)))
}
