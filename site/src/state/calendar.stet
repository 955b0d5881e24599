import locale
import time

// The date where the player is.
pub var today = date_at(Clock.now())

// Midnight is on the minute in every zone. One long sleep wouldn't do, since a timer stands still
// while the device is asleep.
task follow_clock {
  loop {
    now = Clock.now()
    @today = date_at(now)
    await sleep(now.round_down(1m) + 1m - now)
  }
}

fn date_at(moment: Moment) -> time.Date { locale.local_date(moment) else time.date(moment) }
