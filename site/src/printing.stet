// Whether the page is being printed, for what's too long to draw at any other time.
pub var is_under_way = Window.matches_media("print")

task follow_printing {
  loop {
    await Window.wait_for([if @is_under_way { "afterprint" } else { "beforeprint" }])
    @is_under_way = not @is_under_way
  }
}
