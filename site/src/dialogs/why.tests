import test_tabs { css, open_tab }
import ../helpers { insist, read }

with test_tabs

test "a quantity is explained by its pattern and its one-time change" {
  tab = open_tab("/")
  tab.click("Why 36 Brioche roll for The Lark?")
  expect read(tab, "dialog h2") == ["36 × Brioche roll"]
  expect read(tab, ".story .what") == ["Weekly pattern: 12 every Monday", "One-time change to 36"]
  expect read(tab, ".story .running") == ["12", "36"]
  expect read(tab, ".story small")[1] == "Entered Thu, Feb 25, 10:10 AM · Christening brunch"
  tab.press("escape")
  expect tab.count(css(".story")) == 0
}

test "a late call is told, and so is a pause" {
  tab = open_tab("/")
  tab.click("Why 5 Country sourdough for Marta's Kitchen?")
  expect read(tab, ".story .running") == ["5", "5"]
  expect read(tab, ".story .tag") == ["Came after the cutoff, so it wasn't applied"]
  tab.click("Close")
  tab.click("Why 0 Croissant for Harbor Coffee?")
  expect read(tab, ".story .what")[1] == "Paused from Sat, Feb 27 to Thu, Mar 4"
}

test "a pattern that's entered after a Sunday holiday is told by its Sunday" {
  tab = open_tab("/cafes/0")
  tab.click("Edit the pattern")
  tab.type("Baguette on Sunday", "9")
  tab.click("Save")
  tab.click("Why 9 Baguette on Sat, Mar 6?")
  expect read(tab, ".story .what")[1] == "Weekly pattern: 9 every Sunday"
}

test "on every day, the number that's quoted from a pattern is the one that it gave" {
  tab = open_tab("/cafes/0")
  weekdays = "Monday Tuesday Wednesday Thursday Friday Saturday Sunday".words().list()
  tab.click("Edit the pattern")
  for index, weekday in weekdays { tab.type("Baguette on {weekday}", "{index + 1}") }
  tab.type("Starting on", "2027-03-01")
  insist(tab)
  for index, count in [1, 2, 3, 4, 5, 7, 7] {
    tab.click("Why {count} Baguette on {weekdays[index].first_bytes(3)}, Mar {index + 1}?")
    expect read(tab, ".story .what").last() == "Weekly pattern: {count} every {weekdays[count - 1]}"
    tab.click("Close")
  }
}
