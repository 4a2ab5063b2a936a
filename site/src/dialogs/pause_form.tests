import test_tabs { open_tab }
import ../helpers { read, slip }

with test_tabs

test "a pause says what it's too late for and what it cancels, and then ends by itself" {
  tab = open_tab("/cafes/0")
  expect read(tab, ".one-time li div > *") == ["45 × Croissant", "Fri, Mar 5 · usually 24"]
  tab.click("Pause deliveries")
  tab.type("Last day without bread", "2027-03-01")
  tab.click("Save")
  expect read(tab, ".problem") == ["The last day is before the first."]
  tab.type("Last day without bread", "2027-03-05")
  expect read(tab, ".too-late li b") == ["Country sourdough, Tue, Mar 2", "Croissant, Tue, Mar 2"]
  expect read(tab, ".lost") == ["Café Alma, Fri, Mar 5: 45 × Croissant"]
  tab.click("Save what's in time")
  expect read(tab, ".pauses b") == ["Paused from Tue, Mar 2 to Fri, Mar 5"]
  expect tab.is_visible("None is coming up.")

  tab.visit("/?date=2027-03-02")
  expect slip(tab, "Café Alma") == [
    "6",
    "Country sourdough",
    "Asked for 0 too late",
    "18",
    "Croissant",
    "Asked for 0 too late",
    "0",
    "Cinnamon bun",
    "Paused",
  ]
  expect read(tab, ".tile .pieces") == [155, 116, 94, 92, 128, 137, 137].map(it => "{it} pieces")
}

test "a pause can last until further notice" {
  tab = open_tab("/cafes/1")
  tab.click("Pause deliveries")
  tab.type("First day without bread", "2027-06-01")
  tab.click("Save")
  expect read(tab, ".pauses b") == ["Paused from Tue, Jun 1 until further notice"]
  tab.click("Resume the pause from Tue, Jun 1 until further notice")
  tab.click("Save")
  expect tab.is_visible("No pause is planned.")
}

test "a café that's back early gets only what can still be made" {
  tab = open_tab("/cafes/3")
  tab.click("Resume the pause from Sat, Feb 27 to Thu, Mar 4")
  expect read(tab, ".too-late span") == ["Harbor Coffee gets 0, not 12."]
  tab.click("Save what's in time")
  expect read(tab, ".pauses b") == ["Paused from Sat, Feb 27 to Mon, Mar 1"]
  tab.visit("/?date=2027-03-02")
  expect slip(tab, "Harbor Coffee")
    == ["0", "Croissant", "Paused", "Asked for 12 too late", "3", "Sandwich loaf"]
  tab.click("Why 3 Sandwich loaf for Harbor Coffee?")
  expect read(tab, ".story .what")[2] == "Resumed from Tue, Mar 2 to Thu, Mar 4"
  expect read(tab, ".story .running") == ["3", "0", "3"]
}
