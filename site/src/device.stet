// This device's clock. It's behind a port, so that a test can make it jump.
import locale
import ./rules/days { Stamp }

pub port Device {
  now() -> Moment
}

pub data ThisDevice {}

pub ThisDevice is Device {
  fn now(self) -> Moment { Clock.now() }
}

// When the clocks go back in the fall, this waits at the last minute before the change until they
// have caught up. So a cutoff within the hour that repeats passes once, the first time.
pub fn wall_clock() -> Stamp {
  now = Device.now()
  minutes = now.ms().floor_div(60_000) + Window.utc_offset_minutes() + minutes_to_catch_up(now)
  Stamp { day: minutes.floor_div(1440), minute: minutes.floor_mod(1440) }
}

// No time zone puts its clocks back by more than this.
const longest_repeat = 120

fn minutes_to_catch_up(now: Moment) -> Int {
  offset = utc_offset_minutes(now)
  if utc_offset_minutes(now - 1m * longest_repeat) <= offset { return 0 }
  for ago in 1..=longest_repeat {
    earlier_offset = utc_offset_minutes(now - 1m * ago)
    if earlier_offset > offset { return max(0, earlier_offset - offset - ago) }
  }

  0
}

// A browser that doesn't know its own zone knows of no change in it either.
fn utc_offset_minutes(at: Moment) -> Int { (locale.utc_offset(at) else 0s).ms() / 60_000 }
