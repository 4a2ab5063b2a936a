import test_tabs { css, open_tab }
import ../helpers { read }

with test_tabs

test "each bread shows its tray, its cutoff and its first open day" {
  tab = open_tab("/breads")
  expect read(tab, "tbody td")[..4]
    == ["Country sourdough", "8", "2 days before, 12:00 PM", "From Wed, Mar 3"]
}

test "a new bread needs a name of its own and a real tray" {
  tab = open_tab("/breads")
  tab.click("Add a bread")
  tab.click("Save")
  expect read(tab, ".problem") == ["Give the bread a name."]
  tab.type("Name", " BAGUETTE ")
  expect read(tab, ".problem") == ["There's already a bread with that name."]
  tab.type("Name", "Pretzel")
  tab.type("Pieces to a tray", "0")
  expect read(tab, ".problem") == ["A tray holds from 1 to 500."]
  tab.type("Pieces to a tray", "9")
  tab.type("Dough is started", "The same day")
  tab.type("At", "04:30")
  tab.click("Swirl")
  tab.click("Save")
  expect read(tab, "tbody td")[42..47]
    == ["Pretzel", "9", "The same day, 4:30 AM", "From Tue, Mar 2", "No price"]
}

test "a new tray and a later cutoff leave the started batches as they are" {
  tab = open_tab("/breads")
  tab.click("Edit Country sourdough")
  tab.type("Pieces to a tray", "5")
  tab.type("Dough is started", "4 days before")
  expect read(tab, ".effect")[0]
    .ends_with("This cutoff closes the batches up to Thu, Mar 4 at once, so start those now.")
  tab.type("Dough is started", "The day before")
  expect read(tab, ".effect")
    == ["Batches before Wed, Mar 3 have been started, and keep their trays and cutoffs."]
  tab.click("Save")
  tab.visit("/?date=2027-03-02")
  expect read(tab, ".bake .count b")[0] == "2 trays of 8"
  expect read(tab, ".bake .cutoff")[0] == "Cutoff was yesterday 12:00 PM"
  tab.visit("/?date=2027-03-03")
  expect read(tab, ".bake .count b")[0] == "3 trays of 5"
  expect read(tab, ".bake .cutoff")[0] == "Open until tomorrow 12:00 PM"
}

test "a cutoff's time can be cleared, and typed again a key at a time" {
  set_time_limit(120s)
  tab = open_tab("/breads")
  tab.click("Edit Country sourdough")
  tab.press_in("At", "backspace")
  for digit in ["0", "4", "3", "0"] { tab.press(digit) }
  tab.click("Save")
  expect read(tab, "tbody td")[2] == "2 days before, 4:30 PM"
}
