import test_tabs { css, open_tab }
import ../helpers { read, set_list_price, set_own_price }

with test_tabs

test "the breads show today's list price, and its form has the others" {
  set_time_limit(120s)
  tab = open_tab("/")
  set_list_price(tab, "Country sourdough", "2027-04-01", "6")
  set_list_price(tab, "Country sourdough", "2027-02-15", "9")
  set_list_price(tab, "Country sourdough", "2027-02-15", "$5.50")
  expect read(tab, "tbody td")[4] == "$5.50"
  tab.click("Price Country sourdough")
  expect read(tab, ".schedule")
    == ["List prices: $5.20 from Mon, Feb 1 · $5.50 from Mon, Feb 15 · $6.00 from Thu, Apr 1"]
}

test "prices of 1.455, -1 and 1000 are refused" {
  set_time_limit(120s)
  tab = open_tab("/")
  set_list_price(tab, "Croissant", "2027-02-15", each("1.455", "-1", "1000", ""))
  expect read(tab, ".problem") == ["A price is from $0.00 to $999.99, in whole cents."]
  expect tab.stored(:unsent, "order-book") is none
}

test "a café's own prices are on its screen and in the logbook, where the last can be undone" {
  set_time_limit(120s)
  tab = open_tab("/")
  set_own_price(tab, "Station Kiosk", "Croissant", "2027-02-08", "1.30")
  set_own_price(tab, "Station Kiosk", "Croissant", "2027-02-22", none)
  expect read(tab, ".own-prices small") == ["$1.30 from Mon, Feb 8 · List price from Mon, Feb 22"]
  tab.click("Logbook")
  expect read(tab, "tbody td").chunks(4).map(row => "{row[1]}: {row[2]}")[..2] == [
    "Station Kiosk: Back on the list price for Croissant from Mon, Feb 22.",
    "Station Kiosk: Own price for Croissant: $1.30 from Mon, Feb 8.",
  ]
  tab.click("Undo the last entry")
  tab.visit("/cafes/5")
  expect read(tab, ".own-prices small") == ["$1.30 from Mon, Feb 8"]
}

test "a new book keeps its first steps after a price" {
  set_time_limit(120s)
  tab = open_tab("/")
  tab.click("Start your own book")
  tab.click("Erase and start")
  tab.click("Add a bread")
  tab.type("Name", "Bloomer")
  tab.click("Save")
  set_list_price(tab, "Bloomer", "2027-03-01", "3")
  tab.click("Day")
  expect tab.count(css(".first-steps")) == 1
}
