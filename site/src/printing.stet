// Whether the page is being printed, for what's too long to draw at any other time.
pub var is_under_way = Window.matches_media("print")

// The page can't draw while it's waiting for `Window.print`, so that has to come first.
pub action print() {
  skip if running

  @is_under_way = true
  await next_draw()
  Window.print()
}

// These are two tasks, since both events may come before either is heard.
task hear_start {
  loop {
    await Window.wait_for(["beforeprint"])
    @is_under_way = true
  }
}

task hear_end {
  loop {
    await Window.wait_for(["afterprint"])
    @is_under_way = false
  }
}
