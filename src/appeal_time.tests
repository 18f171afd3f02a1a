import test_tabs { css }
import time { Date }
import server/scenarios { TestClient, kill, start }
import ./account { signed_in }
import ./appeals { Trial, go_to, removed, spade_offered }
import ./club { march }
import ./main { play }
import ./people { id_of }
import ./posts { post_in }
import ./removal_log

pub fn april(day: Int) -> Date { Date.of(2027, 4, day) else panic("April has 30 days") }

// These each sign in afresh, since a session can have run out or been ended.
fn disable_ann(on: Date) { set_ann_disabled(on, "mo", true) }
pub fn enable_ann(on: Date) { set_ann_disabled(on, "owner", false) }

fn set_ann_disabled(on: Date, by: Str, is_disabled: Bool) {
  go_to(on)
  staff = signed_in(by)
  _ = staff.send(Server.people.set_disabled(id_of(staff, "ann"), is_disabled))
}

// Expects that the post and Ann's first screen both give this as her last day.
pub fn expect_last_day(thread: Str, last_day: Date) {
  ann = signed_in("ann")
  expect post_in(ann, thread).removal?.last_day_to_appeal == last_day
  expect ann.send(Server.removal_log.recent_own()).map(it => it.last_day_to_appeal)
    == [some(last_day)]
}

const too_late = "The last day to appeal this removal has passed."

test "an author who was disabled has fourteen days from being enabled" with scenarios, test_tabs {
  play(() => {
    trial = spade_offered()
    id = trial.remove_spade()
    disable_ann(march(2))
    enable_ann(march(17))
    kill()
    start([])
    ann = signed_in("ann")
    for (address, offer) in [("/", ".own-appeal"), ("/threads/{trial.thread}", ".appeal-offer p")] {
      tab = ann.open_tab(address)
      expect tab.texts(css(offer)) == ["Your last day to appeal is March 31, 2027."]
      tab.close()
    }

    enable_ann(march(25))  // She isn't disabled, so this changes nothing.
    expect_last_day(trial.thread, march(31))

    appealing = Server.appeals.add(id, "It was a gift.")
    if each(true, false) {
      go_to(march(31), 23h + 59m)
      ann.send(appealing)
    } else {
      go_to(april(1), 0s)
      expect ann.send(appealing) fails e and e.message == too_late
      expect ann.send(Server.removal_log.recent_own()).is_empty()
    }
  })
}

test "she has them again if she's disabled before they're over" with scenarios {
  play(() => {
    trial = spade_offered()
    _ = trial.remove_spade()
    disable_ann(march(2))
    enable_ann(march(17))
    disable_ann(march(20))
    enable_ann(april(10))
    expect_last_day(trial.thread, april(24))
  })
}

test "she has them for a removal that she could still have appealed, or that came later"
    with scenarios {
  play(() => {
    (disabled_on, enabled_on, last_day) = each(
      (march(2), march(5), march(19)),
      (march(16), march(18), april(1)),
      (march(1), april(10), april(24)),
    )
    trial = spade_offered()
    if disabled_on == march(1) { disable_ann(disabled_on) }
    _ = trial.remove_spade()
    if disabled_on != march(1) { disable_ann(disabled_on) }
    enable_ann(enabled_on)
    expect_last_day(trial.thread, last_day)
  })
}

test "time that had run out isn't revived" with scenarios {
  play(() => {
    trial = spade_offered()
    id = trial.remove_spade()
    disable_ann(march(17))
    enable_ann(march(18))
    ann = signed_in("ann")
    expect post_in(ann, trial.thread).removal?.last_day_to_appeal == march(16)
    expect ann.send(Server.appeals.add(id, "It was a gift.")) fails e and e.message == too_late
  })
}
