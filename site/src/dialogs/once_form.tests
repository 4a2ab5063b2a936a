import test_tabs { css, open_tab, wait }
import ../helpers { delivery, insist, kiosk, overrule, read, save_a_call, slip, take_call, trays }

with test_tabs

test "a call in time changes one day, is saved, and leaves the next week alone" {
  tab = open_tab("/?date=2027-03-03")
  take_call(tab, "Café Alma", "2027-03-03", "Country sourdough", "9")
  tab.click("More Baguette")
  expect tab.is_visible("In time. No batch that's been started is affected.")
  tab.click("Save")
  tab.reload()
  expect slip(tab, "Café Alma")[..3] == ["9", "Country sourdough", "One time, usually 6"]
  expect slip(tab, "Café Alma")[5..7] == ["1", "Baguette"]
  expect read(tab, ".bake .count small")[0] == "18 + 6 spare"
  tab.click("A week later")
  expect slip(tab, "Café Alma")
    == ["6", "Country sourdough", "18", "Croissant", "8", "Cinnamon bun"]
}

test "a call can take another tray, and leaves the pattern for later weeks" {
  tab = open_tab("/?date=2027-03-04")
  expect trays(tab, "Croissant") == ["3 trays of 15", "38 + 7 spare"]
  take_call(tab, kiosk, "2027-03-04", "Croissant", "30")
  tab.click("Save")
  expect slip(tab, kiosk)[..3] == ["30", "Croissant", "One time, usually 20"]
  expect trays(tab, "Croissant") == ["4 trays of 15", "48 + 12 spare"]
  expect delivery(tab, kiosk, "2027-03-18") == "20 Croissant, 12 Cinnamon bun"
}

test "a late call alters only what's still open, and the slip says so" {
  tab = open_tab("/?date=2027-03-02")
  take_call(tab, "Café Alma", "2027-03-02", "Country sourdough", "9")
  tab.type("Cinnamon bun", "10")
  expect read(tab, ".too-late li > *") == [
    "Country sourdough, Tue, Mar 2",
    "Café Alma gets 6, not 9.",
    "Changing it means 3 trays in place of 2.",
  ]
  tab.click("Save what's in time")
  expect slip(tab, "Café Alma") == [
    "6",
    "Country sourdough",
    "Asked for 9 too late",
    "18",
    "Croissant",
    "10",
    "Cinnamon bun",
    "One time, usually 8",
  ]
  expect read(tab, ".bake .count small")[0] == "15 + 1 spare"

  // The café thinks better of it.
  take_call(tab, "Café Alma", "2027-03-02", "Country sourdough", "6")
  tab.click("Save")
  expect slip(tab, "Café Alma")[..3] == ["6", "Country sourdough", "18"]
}

test "overruling a cutoff takes a yes to the very numbers, and is marked for the bakers" {
  tab = open_tab("/?date=2027-03-02")
  take_call(tab, "Café Alma", "2027-03-02", "Country sourdough", "7")
  expect read(tab, ".too-late small") == ["Changing it fits the same 2 trays, with 0 spare."]
  tab.click(overrule)
  tab.type("Country sourdough", "70")
  expect not tab.is_checked(overrule)
  tab.click(overrule)
  expect read(tab, ".too-late span") == ["Café Alma gets 70, not 6."]
  tab.click("Overrule the cutoff")
  expect read(tab, ".bake .count b")[0] == "10 trays of 8"
  expect read(tab, ".overruled") == ["Changed after the cutoff. It was 15 on 2 trays."]
  expect tab.is_visible("Changed after the cutoff.") and not tab.is_visible("Undo")
}

test "a tick overrules nothing once the numbers that it was given to have changed" {
  tab = open_tab("/?date=2027-03-02")
  take_call(tab, "Café Alma", "2027-03-02", "Country sourdough", "7")
  tab.click(overrule)
  tab.type("Country sourdough", "70")
  tab.click("Save what's in time")
  expect slip(tab, "Café Alma")[..3] == ["6", "Country sourdough", "Asked for 70 too late"]
}

test "a cutoff that passes during a call shows in the form" {
  tab = open_tab("/")
  take_call(tab, "The Lark", "2027-03-03", "Seeded rye", "5")
  expect tab.count(css(".too-late")) == 0
  wait(1h)
  expect read(tab, ".too-late span") == ["The Lark gets 2, not 5."]
}

test "Undo works until a cutoff passes" {
  tab = open_tab("/?date=2027-03-03")
  take_call(tab, "The Lark", "2027-03-03", "Seeded rye", "5")
  tab.click("Save")
  tab.click("Undo")
  expect slip(tab, "The Lark")[2..4] == ["2", "Seeded rye"]
  wait(59m + 55s)
  take_call(tab, "The Lark", "2027-03-03", "Seeded rye", "5")
  tab.click("Save")
  wait(6s)
  tab.click("Undo")
  expect slip(tab, "The Lark")[2..4] == ["5", "Seeded rye"]
  expect tab.has_text(css(".toasts"), "can't be undone now")
}

test "a form that isn't finished says why, and Cancel saves nothing" {
  tab = open_tab("/")
  tab.click("Take a call")
  tab.click("Save")
  expect read(tab, ".problem") == ["Choose a café."]
  tab.type("Café", "The Lark")
  expect read(tab, ".problem") == ["Nothing has been changed yet."]
  tab.type("Baguette", "2 dozen")
  expect read(tab, ".problem") == ["Baguette needs a whole number from 0 to 9999."]
  tab.type("Baguette", "24")
  tab.type("Delivery day", "2027-02-28")
  tab.click("Save")
  expect read(tab, ".problem") == ["That day has passed."]
  tab.click("Cancel")
  expect read(tab, ".tile .pieces")[1] == "124 pieces"
}

test "calls taken in two tabs at once are both kept, and neither undoes the other" {
  (front, back) = (open_tab("/?date=2027-03-04"), open_tab("/"))
  take_call(front, "The Lark", "2027-03-04", "Country sourdough", "14")
  take_call(back, "Café Alma", "2027-03-04", "Country sourdough", "26")
  front.click("Save")
  back.click("Save")
  front.click("Undo")
  expect read(front, ".bake .count small")[0] == "45 + 3 spare"
}

test "a save is held back if what's late is no longer what was shown" {
  other = open_tab("/", browser: "other")
  take_call(other, "The Lark", "2027-03-02", "Country sourdough", "30")
  insist(other)

  tab = open_tab("/?date=2027-03-02")
  take_call(tab, "The Lark", "2027-03-02", "Country sourdough", "5")
  tab.click(overrule)
  tab.store(:unsent, "order-book", other.stored(:unsent, "order-book"), is_heard: false)
  tab.click("Overrule the cutoff")
  expect tab.is_visible("A cutoff has just passed, or the book has changed. Check this again.")
  expect read(tab, ".too-late span") == ["The Lark gets 30, not 5."]
  expect not tab.is_checked(overrule)
}

test "a special order on a closed day is warned of, and goes out" {
  tab = open_tab("/?date=2027-03-11")
  take_call(tab, "Harbor Coffee", "2027-03-04", "Croissant", "200")
  expect read(tab, "dialog .alert") == ["This café is paused from Sat, Feb 27 to Thu, Mar 4."]
  tab.type("Delivery day", "2027-03-11")
  expect read(tab, "dialog .alert") == ["Oven repair: the bakery is closed."]
  tab.click("Save")
  expect read(tab, ".total") == ["200 to deliver + 10 spare = 210 on 14 trays"]
  expect read(tab, ".times") == ["× 13 +"] and tab.count(css(".piece.spare")) == 10
}

test "a change that the browser couldn't keep isn't called saved" {
  tab = open_tab("/")
  save_a_call(tab)
  expect tab.is_visible("Saved. The weekly pattern stays as it is.")
  wait(1m)
  tab.set_storage_full(true)
  take_call(tab, "The Lark", "2027-03-04", "Baguette", "4321")
  tab.click("Save")
  expect not tab.is_visible("Saved. The weekly pattern stays as it is.")
  tab.click("Download a copy now")
  expect tab.downloads()[0].text().contains(`"quantity":4321`)
}

test "typing the usual number takes a one-time change back" {
  tab = open_tab("/?date=2027-03-05")
  tab.click("Why 45 Croissant for Café Alma?")
  tab.click("Change this day")
  expect tab.value("Croissant") == "45" and read(tab, ".amounts .tag") == ["Usually 24"]
  tab.type("Croissant", "25")
  tab.click("Fewer Croissant")
  tab.click("Save")
  expect slip(tab, "Café Alma")[2..5] == ["24", "Croissant", "12"]
}
