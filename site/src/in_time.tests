// A change that its form didn't list as too late, on a day that's been started.
import test_tabs { BrowserTab, css, open_tab }
import ./clock_helpers { JumpingDevice, open_after }
import ./device { Device }
import ./helpers {
  delivery, edit_pattern, insist, kiosk, open_cafe, read, rows, save_a_call, slip, take_call,
}

with test_tabs, Device = JumpingDevice {}

// The call saves the sample as it is on Monday, March 1. It would be told afresh on a later day.
fn open_saved_sample_after(time: Duration) -> BrowserTab {
  save_a_call(open_tab("/"))
  open_after(time)
}

fn pause_kiosk(tab: BrowserTab, date: Str) {
  open_cafe(tab, kiosk)
  tab.click("Pause deliveries")
  for field in ["First day without bread", "Last day without bread"] { tab.type(field, date) }
}

fn save_in_time(tab: BrowserTab) {
  expect tab.count(css(".in-time")) == 1
  tab.click("Save")
}

// It's a closing, unless the form is changed before it's saved.
fn add_holiday(tab: BrowserTab, date: Str) {
  tab.click("Holidays")
  tab.click("Add a holiday")
  tab.type("First day", date)
}

fn remove_holiday(tab: BrowserTab, day: Str) {
  tab.click("Holidays")
  tab.click("Remove the holiday on {day}")
}

test "a pause on a closed day holds when an overrule reopens it" {
  set_time_limit(120s)
  tab = open_saved_sample_after(9 * 24h + 8h)
  pause_kiosk(tab, "2027-03-11")
  save_in_time(tab)
  remove_holiday(tab, "Thu, Mar 11")
  expect tab.has_text(css(".too-late"), "Café Alma") and not tab.has_text(css(".too-late"), kiosk)
  insist(tab)
  expect delivery(tab, "Café Alma", "2027-03-11")
    == "6 Country sourdough, 18 Croissant, 8 Cinnamon bun"
  expect slip(tab, kiosk) == ["0", "Croissant", "Paused", "0", "Cinnamon bun", "Paused"]

  Device.shift = 12 * 24h
  days = rows(open_tab("/statements?month=2027-03&cafe=5"), ".lines").map(row => row.cut('|').0)
  expect days.has("Wed, Mar 10 ") and days.has("Fri, Mar 12 ") and not days.has("Thu, Mar 11 ")
}

test "a pattern that's entered during a pause holds when an overrule resumes the café" {
  set_time_limit(120s)
  tab = open_saved_sample_after(7h)
  edit_pattern(tab, "Harbor Coffee", "2027-03-03", "Croissant", ["Wednesday"], "30")
  save_in_time(tab)
  tab.click("Resume the pause from Sat, Feb 27 to Thu, Mar 4")
  tab.type("Deliver again from", "2027-03-03")
  expect read(tab, ".too-late span") == ["Harbor Coffee gets 0, not 30."]
  insist(tab)
  expect delivery(tab, "Harbor Coffee", "2027-03-03") == "30 Croissant, 3 Sandwich loaf"
  tab.click("Why 30 Croissant for Harbor Coffee?")
  expect read(tab, ".story .running") == ["12", "0", "0", "30"]
  expect read(tab, ".story .tag") == ["After the cutoff, and changed anyway"]
}

test "what a form listed stays too late, even if the pattern is edited again during a pause" {
  set_time_limit(120s)
  tab = open_saved_sample_after(7h)
  edit_pattern(tab, kiosk, "2027-03-03", "Croissant", ["Wednesday"], "30")
  expect read(tab, ".too-late span") == ["Station Kiosk gets 20, not 30."]
  tab.click("Save what's in time")
  pause_kiosk(tab, "2027-03-03")
  insist(tab)
  if each(false, true) {
    edit_pattern(tab, kiosk, "2027-03-03", "Croissant", ["Friday"], "7")
    save_in_time(tab)
  }

  tab.click("Resume the pause on Wed, Mar 3")
  insist(tab)
  expect ["2027-03-03", "2027-03-10"].map(date => delivery(tab, kiosk, date))
    == ["20 Croissant, 12 Cinnamon bun", "30 Croissant, 12 Cinnamon bun"]
}

test "a Saturday's number that's changed on a Sunday holiday holds when an overrule removes that" {
  set_time_limit(120s)
  tab = open_saved_sample_after(4 * 24h)
  edit_pattern(tab, kiosk, "2027-03-06", "Croissant", ["Saturday"], "15")
  save_in_time(tab)
  remove_holiday(tab, "Sat, Mar 6")
  insist(tab)
  expect delivery(tab, kiosk, "2027-03-06") == "15 Croissant, 6 Cinnamon bun"
}

test "a pause warns that it cancels a started day's call for nothing" {
  set_time_limit(120s)
  tab = open_saved_sample_after(0s)
  take_call(tab, kiosk, "2027-03-02", "Croissant", "0")
  insist(tab)
  pause_kiosk(tab, "2027-03-02")
  expect read(tab, ".lost") == ["Station Kiosk, Tue, Mar 2: 0 × Croissant"]
}

test "a started day for which a pattern was too late keeps its older Sunday number" {
  set_time_limit(120s)
  tab = open_after(6h)
  edit_pattern(tab, kiosk, "2027-03-02", "Croissant", ["Tuesday"], "30")
  tab.click("Save what's in time")
  expect tab.is_visible("Noted. What had been started stays as it was.")
  edit_pattern(tab, kiosk, "2027-03-02", "Croissant", ["Sunday"], "9")
  save_in_time(tab)
  tab.click("Logbook")
  expect read(tab, "tbody td").chunks(4).map(row => row[2])[..2] == [
    "Weekly from Wed, Mar 3. Croissant: Mon 20, Tue 30, Wed–Fri 20, Sat 10, Sun 9.",
    "Weekly from Tue, Mar 2. Croissant: Mon 20, Tue 30, Wed–Fri 20, Sat 10. Missed a cutoff",
  ]
  add_holiday(tab, "2027-03-02")
  tab.click("Cafés get their Sunday orders")
  insist(tab)
  expect ["2027-03-02", "2027-03-07"].map(date => delivery(tab, kiosk, date))
    == ["0 Croissant, 0 Cinnamon bun", "9 Croissant"]
}

test "a reopened day is charged as canceled late just if the café paused before the closing" {
  set_time_limit(120s)
  is_paused_first = each(false, true)
  tab = open_after(8h)
  if is_paused_first {
    pause_kiosk(tab, "2027-03-02")
    insist(tab)
  }

  add_holiday(tab, "2027-03-02")
  insist(tab)
  if not is_paused_first {
    pause_kiosk(tab, "2027-03-02")
    save_in_time(tab)
  }

  remove_holiday(tab, "Tue, Mar 2")
  insist(tab)

  Device.shift = 2 * 24h
  statement = open_tab("/statements?month=2027-03&cafe=5")
  monday: List<Text> = [
    "Mon, Mar 1 | Croissant | Delivered | 20 | $1.45 | $29.00",
    "Mon, Mar 1 | Cinnamon bun | Delivered | 12 | $1.75 | $21.00",
  ]
  tuesday: List<Text> = [
    "Tue, Mar 2 | Croissant | Canceled late | 20 | $1.45 | $29.00",
    "Tue, Mar 2 | Cinnamon bun | Canceled late | 12 | $1.75 | $21.00",
  ]
  expect rows(statement, ".lines") == if is_paused_first { monday + tuesday } else { monday }
  expect read(statement, ".due") == [if is_paused_first { "Total $100.00" } else { "Total $50.00" }]
}
