import test_tabs { open_tab }
import ../helpers { read }

with test_tabs

test "a closing at short notice leaves the started doughs, and says so" {
  tab = open_tab("/holidays")
  tab.click("Add a holiday")
  tab.type("First day", "2027-03-02")
  tab.type("Name", "Flood")
  expect read(tab, ".too-late h3") == ["Too late for 3 batches"]
  tab.click("Save what's in time")
  expect read(tab, ".holidays h2") == ["Flood", "Town festival", "Oven repair"]
  tab.click("See Tue, Mar 2")
  expect read(tab, ".alert.holiday") == [
    "Flood: the bakery is closed. What's listed had already been started, or was ordered specially.",
  ]
  expect read(tab, ".bake h3") == ["Country sourdough", "Seeded rye", "Croissant"]
}

test "a run of Sunday orders keeps the one-time changes, and a holiday can be taken back" {
  tab = open_tab("/holidays")
  tab.click("Add a holiday")
  tab.type("First day", "2027-03-04")
  tab.type("Last day", "2027-03-05")
  expect read(tab, ".lost") == ["Café Alma, Fri, Mar 5: 45 × Croissant"]
  tab.click("Cafés get their Sunday orders")
  expect read(tab, ".lost") == []
  tab.click("Save")
  expect read(tab, ".holidays p")[0]
    == "From Thu, Mar 4 to Fri, Mar 5, cafés get their Sunday orders."
  tab.click("Remove the holiday on Sat, Mar 6")
  tab.click("Save")
  tab.click("Day")
  expect read(tab, ".tile .pieces")[3..6] == ["113 pieces", "152 pieces", "174 pieces"]
}
