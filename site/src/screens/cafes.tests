import test_tabs { open_tab, wait }
import ../helpers { read }

with test_tabs

test "the register lists each café's week, and leads to its pattern" {
  tab = open_tab("/cafes")
  expect read(tab, "tbody td")[..10] == [
    "Café Alma", "555-0141", "12 Mill Lane", "286", "",
    "Harbor Coffee", "555-0163", "Pier 2", "123", "Paused from Sat, Feb 27 to Thu, Mar 4",
  ]
  tab.click("The Lark")
  expect read(tab, ".pattern tbody td")[8..16] == ["Seeded rye", "2", "–", "2", "–", "3", "3", "–"]
}

test "a new café needs a name of its own, and can be renamed" {
  tab = open_tab("/cafes")
  tab.click("Add a café")
  tab.type("Name", "the lark")
  tab.click("Save")
  expect read(tab, ".problem") == ["There's already a café with that name."]
  tab.type("Name", "Wren ")
  tab.press_in("Name", "enter")
  expect tab.address() == "/cafes/6" and tab.is_visible("This café has no standing order.")
  tab.click("Edit details")
  tab.type("Name", "Wren's")
  tab.click("Save")
  expect read(tab, "h1") == ["Wren's"]
}

test "an address for a café that isn't there says so" {
  expect read(open_tab("/cafes/6"), "h1") == ["That café isn't in the book"]
}

test "a café's coming deliveries have its exceptions, and each can be explained" {
  tab = open_tab("/cafes/0")
  expect read(tab, ".coming .quantity")[7..14] == ["18", "18", "18", "18", "45", "30", "30"]
  expect read(tab, ".coming .exception") == ["10", "45", "30", "16"]
  tab.click("A week later")
  tab.click("Why 0 Croissant on Thu, Mar 11?")
  expect read(tab, ".story .what")[1] == "Holiday: the bakery is closed"
}

test "a pause that's over leaves the register" {
  tab = open_tab("/cafes/3")
  tab.click("Edit details")
  tab.click("Save")  // The sample stops following the calendar once it has been saved.
  tab.close()
  wait(96h)
  expect read(open_tab("/cafes"), "tbody td")[5..10]
    == ["Harbor Coffee", "555-0163", "Pier 2", "123", ""]
}

test "a new phone number doesn't undo the address that another tab has saved meanwhile" {
  (tab, other) = (open_tab("/cafes/0"), open_tab("/cafes/0"))
  for it in [tab, other] { it.click("Edit details") }
  other.type("Address", "1 New Street")
  other.click("Save")
  tab.type("Phone", "555-0100")
  tab.click("Save")
  expect read(tab, "hgroup p") == ["555-0100 · 1 New Street · Side door, before 7"]
}
