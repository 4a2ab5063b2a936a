// A café's orders of a bread that's discontinued, and of its replacement.
import test_tabs { BrowserTab, open_tab }
import ./device { Device }
import ./helpers {
  JumpingDevice, delivery, discontinue, edit_pattern, enter_the_switch, every_day, read, take_call,
}

with test_tabs, Device = JumpingDevice {}

const kiosk = "Station Kiosk"

// The clock is set to this long after Monday, March 1, 2027, at 9:00 AM.
fn open_after(time: Duration) -> BrowserTab {
  Device.shift = time
  open_tab("/")
}

fn set_mondays(tab: BrowserTab, date: Str, bread: Str, amount: Str) {
  edit_pattern(tab, kiosk, date, bread, ["Monday"], amount)
  tab.click("Save")
}

fn cancel_croissants(tab: BrowserTab) {
  edit_pattern(tab, kiosk, "2027-03-08", "Croissant", every_day, "0")
  tab.click("Save")
}

test "croissants that are canceled before the switch aren't replaced" {
  tab = open_after(0s)
  enter_the_switch(tab)
  cancel_croissants(tab)
  expect delivery(tab, kiosk, "2027-04-05") == "12 Cinnamon bun"
  expect read(tab, ".bake .count > *")[10..] == ["5 trays of 12", "50 + 10 spare"]
}

test "more of either bread carries over, on a day with a one-time change too" {
  tab = open_after(0s)
  take_call(tab, kiosk, "2027-04-05", "Croissant", "40")
  tab.click("Save")
  enter_the_switch(tab)
  set_mondays(tab, "2027-03-08", "Cinnamon bun", "15")
  expect ["2027-03-29", "2027-04-05", "2027-04-12"].map(date => delivery(tab, kiosk, date))
    == ["20 Croissant, 15 Cinnamon bun", "55 Cinnamon bun", "35 Cinnamon bun"]
  set_mondays(tab, "2027-03-08", "Croissant", "30")
  expect ["2027-04-05", "2027-04-12"].map(date => delivery(tab, kiosk, date))
    == ["55 Cinnamon bun", "45 Cinnamon bun"]
}

test "a pattern from after the switch is the whole number, whatever becomes of the old bread" {
  tab = open_after(0s)
  enter_the_switch(tab)
  set_mondays(tab, "2027-04-12", "Cinnamon bun", "25")
  cancel_croissants(tab)
  expect ["2027-04-05", "2027-04-12"].map(date => delivery(tab, kiosk, date))
    == ["12 Cinnamon bun", "25 Cinnamon bun"]
}

test "from the switch on, the replacement's cutoff says what's too late" {
  deli = "Ninth Street Deli"
  discontinue(open_after(0s), "Baguette", "2027-03-04", "Country sourdough")
  tab = open_after(28h)
  edit_pattern(tab, deli, "2027-03-03", "Baguette", every_day, "5")
  expect read(tab, ".too-late li > :not(small)")
    == ["Country sourdough, Thu, Mar 4", "Ninth Street Deli gets 15, not 5."]
  tab.click("Save what's in time")
  expect [3, 4, 5].map(day => delivery(tab, deli, "2027-03-0{day}")) == [
    "5 Seeded rye, 5 Baguette, 8 Sandwich loaf",
    "15 Country sourdough, 5 Seeded rye, 8 Sandwich loaf",
    "5 Country sourdough, 6 Seeded rye, 8 Sandwich loaf",
  ]
}
