import test_tabs { open_tab }
import ../helpers { read, slip }

with test_tabs

test "every affected café is offered a replacement, and each can have its own" {
  tab = open_tab("/breads")
  tab.click("Discontinue Croissant")
  expect read(tab, ".affected li > div > *") == [
    "Café Alma", "Mon–Thu 18, Fri 24, Sat–Sun 30", "Once on Fri, Mar 5: 45",
    "Harbor Coffee", "Mon–Fri 12, Sat–Sun 20",
    "Station Kiosk", "Mon–Fri 20, Sat 10",
  ]
  expect read(tab, ".affected option:checked") == ["Cinnamon bun", "Cinnamon bun", "Cinnamon bun"]
  tab.type("Replacement for Harbor Coffee", "Brioche roll")
  tab.type("Replacement for Station Kiosk", "No replacement")
  tab.click("Save")
  expect read(tab, "tbody td")[36..40]
    == ["Croissant", "15", "2 days before, 3:00 PM", "Discontinued from Wed, Mar 3"]

  tab.visit("/?date=2027-03-02")
  expect slip(tab, "Café Alma")[2..] == ["18", "Croissant", "8", "Cinnamon bun"]
  tab.visit("/?date=2027-03-05")
  expect slip(tab, "Café Alma")[2..] == ["57", "Cinnamon bun", "One time, usually 36"]
  expect slip(tab, "Harbor Coffee") == ["3", "Sandwich loaf", "12", "Brioche roll"]
  expect slip(tab, "Station Kiosk") == ["12", "Cinnamon bun"]
  tab.click("Why 57 Cinnamon bun for Café Alma?")
  expect read(tab, ".story .what")
    == ["Weekly pattern: 12 every Friday", "45 in place of Croissant"]
}

test "a switch waits for the slower dough, and can be undone" {
  tab = open_tab("/breads")
  tab.click("Discontinue Sandwich loaf")
  tab.type("First day without it", "2027-03-02")
  tab.click("Save")  // The suggestion is the other tin loaf, which takes two days.
  expect read(tab, ".problem") == ["Doughs have been started. The earliest day is Wed, Mar 3."]
  tab.type("Offer everyone", "Baguette")
  tab.click("Save")
  expect not tab.is_visible("Discontinue Sandwich loaf")
  tab.click("Undo")
  expect tab.is_visible("Discontinue Sandwich loaf")
}

test "a café's page tells of a replacement that's on its way" {
  tab = open_tab("/breads")
  tab.click("Discontinue Croissant")
  tab.type("First day without it", "2027-04-01")
  tab.click("Save")
  tab.visit("/cafes/5")
  expect read(tab, ".planned li") == [
    "Croissant is discontinued from Thu, Apr 1.",
    "From Thu, Apr 1, Cinnamon bun: Mon–Fri 32, Sat 16",
  ]
}

test "a replacement that another tab has just discontinued is refused" {
  (tab, other) = (open_tab("/breads"), open_tab("/breads"))
  tab.click("Discontinue Croissant")
  other.click("Discontinue Cinnamon bun")
  other.click("Save")
  tab.click("Save")
  expect read(tab, ".problem") == ["One of these breads has just been discontinued."]
}
