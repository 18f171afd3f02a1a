// How long ago something happened. widgets/relative_time would title it in the reader's time zone.
import locale

pub view TimeAgo(at: Moment, time_zone: Str) {
  var now = Clock.now()

  task follow_clock {
    loop {
      await sleep(30s)
      @now = Clock.now()
    }
  }

  // A device whose clock is behind the server's would otherwise say "in 2 minutes".
  <time datetime="{at}" title={locale.date_time(at, zone: time_zone)}>
    {locale.relative_time(at, max(at, @now))}
  </time>
}
