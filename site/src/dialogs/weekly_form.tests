import test_tabs { BrowserTab, css, open_tab, wait }
import ../helpers { delivery, edit_pattern, insist, kiosk, read, slip }

with test_tabs

fn sourdough_row(tab: BrowserTab) -> Text { read(tab, ".pattern tbody td")[1..8].join(" ") }

test "a new pattern waits for the batch that has been started" {
  tab = open_tab("/cafes/0")
  tab.click("Edit the pattern")
  tab.type("Country sourdough on Tuesday", "9")
  tab.type("Country sourdough on Sunday", "")
  tab.type("Baguette on Tuesday", "4")
  expect read(tab, ".too-late li b") == ["Country sourdough, Tue, Mar 2"]
  tab.click("Save what's in time")
  expect sourdough_row(tab) == "6 9 6 6 8 12 –"
  tab.visit("/?date=2027-03-02")
  expect slip(tab, "Café Alma")[..3] == ["6", "Country sourdough", "Asked for 9 too late"]
  expect slip(tab, "Café Alma")[5..7] == ["4", "Baguette"]
  tab.click("A week later")
  expect slip(tab, "Café Alma")[..3] == ["9", "Country sourdough", "18"]
  tab.click("Logbook")
  expect read(tab, "tbody td")[2]
    == "Weekly from Tue, Mar 2. "
      + "Country sourdough: Mon 6, Tue 9, Wed–Thu 6, Fri 8, Sat 12. Baguette: Tue 4. Missed a cutoff"
}

test "a pattern that's planned for later outlasts a correction, unless it's replaced" {
  tab = open_tab("/cafes/0")
  tab.click("Edit the pattern")
  tab.type("Starting on", "2027-04-05")
  tab.type("Country sourdough on Monday", "20")
  tab.click("Save")
  expect tab.is_visible("Saved the new weekly pattern.")
  plan = "From Mon, Apr 5, Country sourdough: Mon 20, Tue–Thu 6, Fri 8, Sat 12, Sun 10"
  expect read(tab, ".planned li") == [plan] and sourdough_row(tab) == "6 6 6 6 8 12 10"

  tab.click("Edit the pattern")
  tab.type("Country sourdough on Friday", "7")
  expect read(tab, ".plan")[0].starts_with("Country sourdough is planned to change on Mon, Apr 5")
  tab.click("Save")
  expect read(tab, ".planned li") == [plan] and sourdough_row(tab) == "6 6 6 6 7 12 10"

  tab.click("Edit the pattern")
  tab.type("Country sourdough on Friday", "5")
  tab.click("Replace what's planned for later too")
  tab.click("Save")
  expect read(tab, ".planned li") == [] and sourdough_row(tab) == "6 6 6 6 5 12 10"
}

test "a pattern with a slip in it isn't saved" {
  tab = open_tab("/cafes/0")
  tab.click("Edit the pattern")
  tab.click("Save")
  expect read(tab, ".problem") == ["Nothing has been changed yet."]
  tab.type("Croissant on Friday", "-2")
  expect read(tab, ".problem") == ["Croissant needs whole numbers from 0 to 9999."]
  tab.type("Croissant on Friday", "2")
  tab.type("Starting on", "")
  tab.click("Save")
  expect read(tab, ".problem") == ["Choose the day when it starts."]
}

test "a pattern that a replacement has made larger than a box can be edited, and is kept" {
  tab = open_tab("/cafes/5")
  tab.click("Edit the pattern")
  tab.type("Croissant on Friday", "9999")
  tab.click("Save")
  tab.visit("/breads")
  tab.click("Discontinue Croissant")
  tab.click("Save")
  tab.visit("/cafes/5")
  tab.click("Edit the pattern")
  tab.type("Starting on", "2027-03-08")
  tab.type("Cinnamon bun on Monday", "5")
  tab.click("Save")
  later = open_tab("/?date=2027-03-12")
  expect read(later, ".alert.danger") == []
  expect slip(later, "Station Kiosk") == ["10011", "Cinnamon bun"]
}

test "changing Friday's number isn't too late for Tuesday" {
  tab = open_tab("/cafes/0")
  tab.click("Edit the pattern")
  tab.type("Starting on", "2027-03-03")
  tab.type("Country sourdough on Tuesday", "20")
  tab.click("Save")
  tab.click("Edit the pattern")
  tab.type("Country sourdough on Friday", "7")
  expect read(tab, ".too-late span") == []
  tab.click("Save")
  tab.visit("/?date=2027-03-02")
  expect slip(tab, "Café Alma")[..3] == ["6", "Country sourdough", "18"]
}

const replace_plans = "Replace what's planned for later too"

fn type_croissants(tab: BrowserTab, date: Str, weekday: Text, amount: Str) {
  edit_pattern(tab, kiosk, date, "Croissant", [weekday], amount)
}

fn save_croissants(tab: BrowserTab, date: Str, weekday: Text, amount: Str) {
  type_croissants(tab, date, weekday, amount)
  tab.click("Save")
}

fn croissants(tab: BrowserTab, dates: [Str]) -> List<Text> {
  dates.map(date => delivery(tab, kiosk, date).cut(' ').0)
}

test "a plan stays a plan while the pattern before it has the same numbers" {
  set_time_limit(120s)
  (is_ticked, in_april) = each((false, "40"), (true, "20"))
  tab = open_tab("/")
  for date in ["2027-04-05", "2027-03-15"] { save_croissants(tab, date, "Monday", "40") }
  type_croissants(tab, "2027-03-15", "Monday", "20")
  expect read(tab, ".plan")
    == ["Croissant is planned to change on Mon, Apr 5, to Mon 40, Tue–Fri 20, Sat 10."]
  if is_ticked { tab.click(replace_plans) }
  tab.click("Save")
  expect croissants(tab, ["2027-03-15", "2027-04-05"]) == ["20", in_april]
}

test "a plan that's put back to the earlier numbers from its own day is gone" {
  set_time_limit(120s)
  tab = open_tab("/")
  for amount in ["40", "20"] { save_croissants(tab, "2027-04-05", "Monday", amount) }
  type_croissants(tab, "2027-03-15", "Monday", "25")
  expect read(tab, ".plan") == [] and not tab.is_visible(replace_plans)
  tab.click("Save")
  expect croissants(tab, ["2027-04-05"]) == ["25"]
}

test "a plan that begins on the first open day is a plan" {
  set_time_limit(120s)
  (ticks, expected) = each((0, "20 40"), (1, "25 40"), (2, "25 25"))
  first = open_tab("/")
  save_croissants(first, "2027-03-04", "Tuesday", "40")
  first.close()
  wait(6h)
  tab = open_tab("/cafes/5")
  tab.click("Edit the pattern")
  expect tab.value("Croissant on Tuesday") == "20"
  tab.type("Croissant on Tuesday", "25")
  expect read(tab, ".plan")
    == ["Croissant is planned to change on Thu, Mar 4, to Mon 20, Tue 40, Wed–Fri 20, Sat 10."]
  if ticks == 2 { tab.click(replace_plans) }
  if ticks > 0 { insist(tab) } else { tab.click("Save what's in time") }
  expect croissants(tab, ["2027-03-02", "2027-03-09"]).join(" ") == expected
}

test "a pattern that was only held up by a cutoff isn't a plan" {
  set_time_limit(120s)
  wait(6h)
  tab = open_tab("/")
  type_croissants(tab, "2027-03-02", "Tuesday", "30")
  tab.click("Save what's in time")
  type_croissants(tab, "2027-03-02", "Friday", "7")
  expect read(tab, ".plan") == [] and tab.count(css(".in-time")) == 1
  tab.click("Save")
  expect croissants(tab, ["2027-03-05", "2027-03-09", "2027-03-02"]) == ["7", "30", "20"]
  expect slip(tab, kiosk)[2] == "Asked for 30 too late"
}

test "the form names a plan that repeats the numbers before it, which the café's screen leaves out" {
  set_time_limit(120s)
  tab = open_tab("/")
  for date in ["2027-04-05", "2027-03-15"] { save_croissants(tab, date, "Monday", "40") }
  expect read(tab, ".planned li") == ["From Mon, Mar 15, Croissant: Mon 40, Tue–Fri 20, Sat 10"]
  type_croissants(tab, "2027-03-08", "Monday", "25")
  expect read(tab, ".plan") == [
    "Croissant is planned to change on Mon, Mar 15, to Mon 40, Tue–Fri 20, Sat 10.",
    "Croissant is planned to change on Mon, Apr 5, to Mon 40, Tue–Fri 20, Sat 10.",
  ]
  tab.click("Save")
  expect croissants(tab, ["2027-03-08", "2027-03-15", "2027-04-05"]) == ["25", "40", "40"]
}
