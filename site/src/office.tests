import test_tabs { css, open_tab, wait }
import ./device { Device }
import ./helpers { read, slip, take_call }

// A clock that can jump without any timer firing, as when a computer sleeps.
shared type JumpingDevice { shift: Duration = 0s }

JumpingDevice is Device {
  fn now(self) -> Moment { Clock.now() + @shift }
}

with test_tabs, Device = JumpingDevice {}

test "a save looks at the clock, in case the computer has slept through a cutoff" {
  tab = open_tab("/?date=2027-03-03")
  take_call(tab, "The Lark", "2027-03-03", "Seeded rye", "5")
  Device.shift = 1h
  expect tab.is_visible("In time. No batch that's been started is affected.")
  tab.click("Save")
  expect read(tab, ".too-late span") == ["The Lark gets 2, not 5."]
  expect slip(tab, "The Lark")[2..4] == ["2", "Seeded rye"]
}

test "Undo looks at the clock too" {
  tab = open_tab("/?date=2027-03-03")
  take_call(tab, "The Lark", "2027-03-03", "Seeded rye", "5")
  tab.click("Save")
  Device.shift = 1h
  tab.click("Undo")
  expect slip(tab, "The Lark")[2..4] == ["5", "Seeded rye"]
  expect tab.has_text(css(".toasts"), "can't be undone now")
}

test "so does saving a bread" {
  tab = open_tab("/breads")
  tab.click("Edit Country sourdough")
  tab.type("Pieces to a tray", "5")
  tab.type("Dough is started", "The day before")
  Device.shift = 3h
  tab.click("Save")
  tab.click("Day")
  tab.click(css(".tile", showing: "Wed"))
  expect read(tab, ".bake .count b")[0] == "2 trays of 8"
  expect read(tab, ".bake .cutoff")[0] == "Cutoff was today 12:00 PM"
}

test "a tab that's looked at again catches up with the clock" {
  tab = open_tab("/")
  tab.hide()
  Device.shift = 25h
  tab.show()
  expect read(tab, ".clock") == ["Tue, Mar 2, 10:00 AM"]
}
