// Stands in for widgets/relative_time, whose tooltip is always in the reader's zone.
import locale

// allow(unread): package.stet can only rule out a module that's imported.
import widgets/relative_time
import ../../share/labels

// As in "3 minutes ago". `is_past` keeps a device whose clock is behind from saying "in 2 minutes".
pub view RelativeTime(at: Moment, is_past: Bool = false) {
  var now = Clock.now()

  // The words only change within a second of a whole number of minutes from `at`.
  task follow_the_clock {
    restart on at

    loop {
      @now = Clock.now()
      await sleep(Duration.from_ms((at - @now).ms().floor_mod(60_000)) + 1s)
    }
  }

  <time datetime="{at}" title={labels.moment(at)}>
    {locale.relative_time(at, if is_past { max(at, @now) } else { @now })}
  </time>
}
