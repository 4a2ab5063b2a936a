import test_tabs { css, open_tab }
import ../helpers { overrule, read, slip }

with test_tabs

test "a closing at short notice leaves the started doughs, and says so" {
  tab = open_tab("/holidays")
  tab.click("Add a holiday")
  tab.type("First day", "2027-03-02")
  tab.type("Name", "Flood")
  expect read(tab, ".too-late h3") == ["Too late for 3 batches"]
  tab.click("Save what's in time")
  expect read(tab, ".holidays h2") == ["Flood", "Town festival", "Oven repair"]
  tab.click("See Tue, Mar 2")
  expect read(tab, ".alert.holiday") == [
    "Flood: the bakery is closed. What's listed had already been started, or was ordered specially.",
  ]
  expect read(tab, ".bake h3") == ["Country sourdough", "Seeded rye", "Croissant"]
}

test "a closing that overrules the cutoff names each café, and is marked on every screen" {
  set_time_limit(120s)
  tab = open_tab("/holidays")
  tab.click("Add a holiday")
  tab.type("First day", "2027-03-02")
  tab.click(overrule)
  expect read(tab, ".too-late span")[..3]
    == ["Café Alma gets 0, not 6.", "The Lark gets 0, not 4.", "Marta's Kitchen gets 0, not 5."]
  tab.click("Overrule the cutoff")

  // The bakers still have these doughs, so they stay on the list though nothing goes out.
  tab.click("See Tue, Mar 2")
  expect read(tab, ".bake h3") == ["Country sourdough", "Seeded rye", "Croissant"]
  expect read(tab, ".overruled")
    == ["15 on 2", "8 on 2", "38 on 3"].map(it => "Changed after the cutoff. It was {it} trays.")
  expect slip(tab, "Station Kiosk") == [
    "0",
    "Croissant",
    "Bakery closed",
    "Was 20 at the cutoff",
    "0",
    "Cinnamon bun",
    "Bakery closed",
  ]
  tab.click("Why 0 Croissant for Station Kiosk?")
  expect read(tab, ".story .running") == ["20", "0"]
  expect read(tab, ".story .tag") == ["After the cutoff, and changed anyway"]

  tab.visit("/week")
  expect read(tab, `.batch:has([aria-label="Changed after the cutoff"]) b`) == ["0", "0", "0", "28"]
  tab.visit("/cafes/5")
  expect tab.attribute(css(".coming .quantity.late"), "aria-label")
    == "Why 0 Croissant on Tue, Mar 2?"
}

test "a run of Sunday orders keeps the one-time changes, and a holiday can be taken back" {
  tab = open_tab("/holidays")
  tab.click("Add a holiday")
  tab.type("First day", "2027-03-04")
  tab.type("Last day", "2027-03-05")
  expect read(tab, ".lost") == ["Café Alma, Fri, Mar 5: 45 × Croissant"]
  tab.click("Cafés get their Sunday orders")
  expect read(tab, ".lost") == []
  tab.click("Save")
  expect read(tab, ".holidays p")[0]
    == "From Thu, Mar 4 to Fri, Mar 5, cafés get their Sunday orders."
  tab.click("Remove the holiday on Sat, Mar 6")
  tab.click("Save")
  tab.click("Day")
  expect read(tab, ".tile .pieces")[3..6] == ["113 pieces", "152 pieces", "174 pieces"]
}

test "a holiday warns of the closing that it would replace" {
  tab = open_tab("/holidays")
  tab.click("Add a holiday")
  tab.click("Cafés get their Sunday orders")
  tab.type("First day", "2027-03-10")
  expect read(tab, ".plan") == []
  tab.type("Last day", "2027-03-11")
  expect read(tab, ".plan")
    == ["This replaces Oven repair on Thu, Mar 11, when the bakery is closed."]
}
