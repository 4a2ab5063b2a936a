// This device's clock. It's behind a port, so that a test can make it jump.
import ./rules/days { Stamp }

pub port Device {
  now() -> Moment
}

pub data ThisDevice {}

pub ThisDevice is Device {
  fn now(self) -> Moment { Clock.now() }
}

pub fn wall_clock() -> Stamp {
  minutes = Device.now().ms().floor_div(60_000) + Window.utc_offset_minutes()
  Stamp { day: minutes.floor_div(1440), minute: minutes.floor_mod(1440) }
}
