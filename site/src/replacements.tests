// A café's orders of a bread that's discontinued, and of its replacement.
import test_tabs { BrowserTab, open_tab }
import ./clock_helpers { JumpingDevice, open_after }
import ./device { Device }
import ./helpers {
  delivery, discontinue, edit_pattern, enter_the_switch, every_day, kiosk, read, take_call,
}

with test_tabs, Device = JumpingDevice {}

fn set_mondays(tab: BrowserTab, date: Str, bread: Str, amount: Str) {
  edit_pattern(tab, kiosk, date, bread, ["Monday"], amount)
  tab.click("Save")
}

fn cancel_croissants(tab: BrowserTab) {
  edit_pattern(tab, kiosk, "2027-03-08", "Croissant", every_day, "0")
  tab.click("Save")
}

test "croissants that are canceled before the switch aren't replaced" {
  set_time_limit(120s)
  tab = open_after(0s)
  enter_the_switch(tab)
  cancel_croissants(tab)
  expect delivery(tab, kiosk, "2027-04-05") == "12 Cinnamon bun"
  expect read(tab, ".bake .count > *")[10..] == ["5 trays of 12", "50 + 10 spare"]
}

test "more of either bread carries over, on a day with a one-time change too" {
  set_time_limit(120s)
  tab = open_after(0s)
  take_call(tab, kiosk, "2027-04-05", "Croissant", "40")
  tab.click("Save")
  enter_the_switch(tab)
  set_mondays(tab, "2027-03-08", "Cinnamon bun", "15")
  expect ["2027-03-29", "2027-04-05", "2027-04-12"].map(date => delivery(tab, kiosk, date))
    == ["20 Croissant, 15 Cinnamon bun", "55 Cinnamon bun", "35 Cinnamon bun"]
  set_mondays(tab, "2027-03-08", "Croissant", "30")
  expect ["2027-04-05", "2027-04-12"].map(date => delivery(tab, kiosk, date))
    == ["55 Cinnamon bun", "45 Cinnamon bun"]
}

test "a pattern from after the switch is the whole number, whatever becomes of the old bread" {
  set_time_limit(120s)
  tab = open_after(0s)
  enter_the_switch(tab)
  set_mondays(tab, "2027-04-12", "Cinnamon bun", "25")
  cancel_croissants(tab)
  expect ["2027-04-05", "2027-04-12"].map(date => delivery(tab, kiosk, date))
    == ["12 Cinnamon bun", "25 Cinnamon bun"]
}

test "from the switch on, the replacement's cutoff says what's too late" {
  set_time_limit(120s)
  deli = "Ninth Street Deli"
  discontinue(open_after(0s), "Baguette", "2027-03-04", "Country sourdough")
  tab = open_after(28h)
  edit_pattern(tab, deli, "2027-03-03", "Baguette", every_day, "5")
  expect read(tab, ".too-late li > :not(small)")
    == ["Country sourdough, Thu, Mar 4", "Ninth Street Deli gets 15, not 5."]
  tab.click("Save what's in time")
  expect [3, 4, 5].map(day => delivery(tab, deli, "2027-03-0{day}")) == [
    "5 Seeded rye, 5 Baguette, 8 Sandwich loaf",
    "15 Country sourdough, 5 Seeded rye, 8 Sandwich loaf",
    "5 Country sourdough, 6 Seeded rye, 8 Sandwich loaf",
  ]
}

test "a pattern's form says what carries over" {
  set_time_limit(120s)
  tab = open_after(0s)
  enter_the_switch(tab)
  (cafe, date, bread, note) = each(
    (
      kiosk,
      "2027-03-31",
      "Croissant",
      "Croissant is discontinued from Thu, Apr 1, and this carries over to Cinnamon bun.",
    ),
    (
      "The Lark",
      "2027-03-31",
      "Croissant",
      "Croissant is discontinued from Thu, Apr 1, and this won't carry over to a replacement.",
    ),
    (
      kiosk,
      "2027-03-31",
      "Cinnamon bun",
      "From Thu, Apr 1, the order of Croissant is added to this Cinnamon bun.",
    ),
    (
      kiosk,
      "2027-04-01",
      "Cinnamon bun",
      "This is the whole number of Cinnamon bun, including what replaces Croissant.",
    ),
  )
  edit_pattern(tab, cafe, date, bread, ["Monday"], "7")
  expect read(tab, ".plan") == [note]
  tab.click("Save")
  expect read(open_tab("/?date=2027-04-05"), ".line[aria-label$='Cinnamon bun for {cafe}?'] b")
    == match (cafe, date, bread) {
      ("The Lark", _, _) => []
      (_, _, "Croissant") => ["19"]
      (_, "2027-03-31", _) => ["27"]
      else => ["7"]
    }
}

test "a pattern's form names the whole numbers that it leaves alone, and each switch ahead" {
  set_time_limit(120s)
  tab = open_after(0s)
  enter_the_switch(tab)
  take_call(tab, kiosk, "2027-04-05", "Cinnamon bun", "50")
  expect read(tab, ".whole") == ["The whole number, including what replaces Croissant"]
  tab.click("Save")
  discontinue(tab, "Cinnamon bun", "2027-04-08", "Brioche roll")
  set_mondays(tab, "2027-04-19", "Brioche roll", "25")
  edit_pattern(tab, kiosk, "2027-03-08", "Croissant", ["Monday"], "1")
  expect read(tab, ".plan") == [
    "Croissant is discontinued from Thu, Apr 1, and this carries over to Cinnamon bun.",
    "Cinnamon bun is discontinued from Thu, Apr 8, and this carries over to Brioche roll.",
    "It doesn't alter the whole number that was entered, 50 × Cinnamon bun on Mon, Apr 5.",
    "It doesn't alter the whole number that was entered, Brioche roll from Mon, Apr 19: Mon 25, Tue–Fri 32, Sat 16.",
  ]
  tab.click("Save")
  expect ["2027-04-05", "2027-04-12", "2027-04-19"].map(date => delivery(tab, kiosk, date))
    == ["50 Cinnamon bun", "13 Brioche roll", "25 Brioche roll"]
}

// Each step of the explanation, with the number that it leaves.
fn explanation(tab: BrowserTab, date: Str, count: Int) -> List<Text> {
  _ = delivery(tab, kiosk, date)
  tab.click("Why {count} Cinnamon bun for {kiosk}?")
  steps = read(tab, ".story .what, .story .carried, .story .running")
  tab.click("Close")
  steps
}

test "an explanation says what carries over" {
  set_time_limit(120s)
  tab = open_after(0s)
  enter_the_switch(tab)
  set_mondays(tab, "2027-04-12", "Cinnamon bun", "25")
  set_mondays(tab, "2027-03-08", "Cinnamon bun", "15")
  set_mondays(tab, "2027-03-08", "Croissant", "30")
  expect explanation(tab, "2027-04-05", 45) == [
    "Weekly pattern: 12 every Monday",
    "12",
    "20 in place of Croissant",
    "32",
    "Weekly pattern: 15 every Monday",
    "20 carried over from Croissant",
    "35",
    "Weekly pattern of Croissant: 30 every Monday",
    "30 carried over from Croissant",
    "45",
  ]
  not_carried = "Nothing carried over from Croissant, since the whole number was entered"
  expect explanation(tab, "2027-04-12", 25)[4..] == [
    "Weekly pattern: 25 every Monday",
    not_carried,
    "25",
    "Weekly pattern of Croissant: 30 every Monday",
    not_carried,
    "25",
  ]
}

const keep = "Keep making it: Croissant"

// On Tuesday, March 30, at 3:00 PM, the croissants for April 1 would be started.
const until_cutoff = 29 * 24h + 6h

fn open_form_a_minute_early() -> BrowserTab {
  first = open_after(0s)
  enter_the_switch(first)
  set_mondays(first, "2027-03-08", "Croissant", "30")
  tab = open_after(until_cutoff - 1m)
  tab.click("Breads")
  tab.click(keep)
  tab
}

test "a discontinuation can be called off until its cutoff, and the changes since are kept" {
  set_time_limit(120s)
  tab = open_form_a_minute_early()
  expect read(tab, ".kept") == []
  tab.click("Save")
  expect delivery(tab, kiosk, "2027-04-05") == "30 Croissant, 12 Cinnamon bun"
  expect delivery(tab, "Harbor Coffee", "2027-04-05") == "12 Croissant, 3 Sandwich loaf"
  expect explanation(tab, "2027-04-05", 12)[7..] == ["Croissant is kept after all", "12"]
}

test "calling off a discontinuation is refused at its cutoff, even in a form that was open" {
  set_time_limit(120s)
  tab = open_form_a_minute_early()
  Device.shift = until_cutoff
  tab.click("Save")
  expect read(tab, ".problem")
    == ["It's too late, since the doughs for the switch have been started."]
  tab.click("Cancel")
  expect not tab.is_visible(keep)
  expect delivery(tab, kiosk, "2027-04-05") == "42 Cinnamon bun"
}

test "the form that calls off a discontinuation names the cafés that keep a whole number" {
  set_time_limit(120s)
  tab = open_after(0s)
  enter_the_switch(tab)
  set_mondays(tab, "2027-04-12", "Cinnamon bun", "25")
  edit_pattern(tab, "Café Alma", "2027-03-08", "Cinnamon bun", ["Monday"], "9")
  tab.click("Save")
  tab.click("Breads")
  tab.click(keep)
  expect read(tab, ".kept div > *")
    == [kiosk, "Cinnamon bun from Mon, Apr 12: Mon 25, Tue–Fri 32, Sat 16"]
  tab.click("Save")
  expect ["2027-04-05", "2027-04-12"].map(date => delivery(tab, kiosk, date))
    == ["20 Croissant, 12 Cinnamon bun", "20 Croissant, 25 Cinnamon bun"]
}

test "a discontinuation that's called off stays in the logbook, and can be entered again" {
  set_time_limit(120s)
  tab = open_after(0s)
  enter_the_switch(tab)
  tab.click(keep)
  tab.click("Save")
  changes = read(open_tab("/logbook"), "tbody td").chunks(4).map(row => row[2])
  expect changes[0] == "Croissant is kept after all, and doesn't stop on Thu, Apr 1."
  expect changes[1].starts_with("Croissant is discontinued from Thu, Apr 1.")
  discontinue(tab, "Croissant", "2027-04-08", "Brioche roll")
  expect ["2027-04-05", "2027-04-12"].map(date => delivery(tab, kiosk, date))
    == ["20 Croissant, 12 Cinnamon bun", "20 Brioche roll, 12 Cinnamon bun"]
}

test "two tabs can't both call off the same discontinuation" {
  set_time_limit(120s)
  (tab, other) = (open_after(0s), open_tab("/breads"))
  enter_the_switch(tab)
  for it in [tab, other] { it.click(keep) }
  for it in [other, tab] { it.click("Save") }
  expect read(tab, ".problem") == ["This has just been called off or undone."]
}
