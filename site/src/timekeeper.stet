// Keeps the latest time that this browser has seen, so that a batch which was shown as started
// stays so, even if nothing was saved before the clock went back. It's apart from the book, which
// is large, and is only saved when someone changes it.
import storage
import ./device { wall_clock }
import ./rules/days { Stamp }

pub var device_time = wall_clock()

live seen = storage.slot<Stamp?>(
  "latest-time",
  none,
  shows_notice: false,
  // Otherwise a tab whose timers are held up would take its own old time for the clock going back.
  on.outside_change: @device_time = wall_clock(),
)

pub live latest_time = @device_time.or_later(@seen.value)

// Looks at the clock, and returns the latest time.
pub fn check_clock() -> Stamp {
  now = wall_clock()
  latest = now.or_later(@seen.value)
  @device_time = now
  if @seen.value != latest { @seen.set(latest) }
  latest
}

pub fn forget_later_time() {
  @device_time = wall_clock()
  @seen.set(@device_time)
}

// It wakes at the start of each minute, since that's when a cutoff passes.
task keep_time {
  loop {
    _ = check_clock()
    await sleep(Duration.from_ms(60_000 - Clock.now().ms().floor_mod(60_000)))
  }
}

task catch_up {
  loop {
    await Window.wait_for(["focus", "visibilitychange"])
    _ = check_clock()
  }
}
