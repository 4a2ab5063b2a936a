// Helpers for the page's tests that move the clock. A file that uses them needs the same `with`.
import test_tabs { BrowserTab, open_tab }
import ./device { Device }

with Device = JumpingDevice {}

// A clock that can jump without any timer firing, as when a computer sleeps. It can't answer a page
// that's being unloaded, so its tests open a new tab in place of `reload` or `visit`.
pub shared type JumpingDevice { pub shift: Duration = 0s }

pub JumpingDevice is Device {
  fn now(self) -> Moment { Clock.now() + @shift }
}

// Opens a new tab, with the clock set this long after Monday at 9:00 AM.
pub fn open_after(time: Duration) -> BrowserTab {
  Device.shift = time
  open_tab("/")
}

// The same for a tab that's open, which looks at the clock as soon as it's shown again.
pub fn shift_clock(tab: BrowserTab, shift: Duration) {
  tab.hide()
  Device.shift = shift
  tab.show()
}

// Agrees that the clock is correct, after it has gone back.
pub fn set_book_back(tab: BrowserTab) {
  tab.click("The clock is correct")
  tab.click("Go back to this time")
}
