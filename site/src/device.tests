import clock { FakeClock }
import test_tabs { BrowserTab, css, open_blank_tab, wait }
import time
import ./helpers { read }

with test_tabs, Clock = FakeClock.new()

fn open_in(zone: Str, utc: Str) -> BrowserTab {
  Clock.ms = (time.parse(utc) else panic("that's a time")).ms()
  tab = open_blank_tab()
  tab.set_time_zone(zone)
  tab.visit("/")
  tab
}

// New York's clocks go from 2:00 back to 1:00 at 06:00 UTC, and Lord Howe's by half an hour.
test "a page that's opened in the hour that repeats waits at the minute before the change" {
  (zone, utc, shown) = each(
    ("America/New_York", "2027-11-07T05:10:00Z", "Sun, Nov 7, 1:10 AM"),
    ("America/New_York", "2027-11-07T06:00:00Z", "Sun, Nov 7, 1:59 AM"),
    ("America/New_York", "2027-11-07T06:10:30Z", "Sun, Nov 7, 1:59 AM"),
    ("America/New_York", "2027-11-07T06:59:59Z", "Sun, Nov 7, 1:59 AM"),
    ("America/New_York", "2027-11-07T07:00:00Z", "Sun, Nov 7, 2:00 AM"),
    ("America/New_York", "2027-11-07T07:30:00Z", "Sun, Nov 7, 2:30 AM"),
    ("America/New_York", "2027-03-14T07:00:00Z", "Sun, Mar 14, 3:00 AM"),
    ("Australia/Lord_Howe", "2027-04-03T15:10:00Z", "Sun, Apr 4, 1:59 AM"),
    ("Australia/Lord_Howe", "2027-04-03T15:40:00Z", "Sun, Apr 4, 2:10 AM"),
  )
  expect read(open_in(zone, utc), ".clock") == [shown]
}

test "a night cutoff passes once when the clocks go back, and nothing is reported" {
  tab = open_in("America/New_York", "2027-11-07T05:20:00Z")
  tab.visit("/breads")
  tab.click("Edit Baguette")
  tab.type("At", "01:30")
  tab.click("Save")
  tab.visit("/?date=2027-11-08")
  expect read(tab, ".bake .cutoff")[3] == "Open until today 1:30 AM"

  // It's closed through the first 1:30, so nothing is noted then.
  tab.close()
  wait(50m)
  later = open_blank_tab()
  later.set_time_zone("America/New_York")
  later.visit("/?date=2027-11-08")
  expect read(later, ".bake .cutoff")[3] == "Cutoff was today 1:30 AM"
  expect later.count(css(".clock-behind")) == 0
}
