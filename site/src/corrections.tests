// What happens to a month after it has been issued.
import test_tabs { BrowserTab, css, open_tab }
import ./clock_helpers { JumpingDevice, set_book_back, shift_clock }
import ./device { Device }
import ./helpers {
  choose_backup, download_backup, give_credit, issue, open_cafe, read, rows, set_list_price,
  take_call,
}

with test_tabs, Device = JumpingDevice {}

fn statement(month: Str, cafe: Int, browser: Str = "office") -> BrowserTab {
  open_tab("/statements?month={month}&cafe={cafe}", browser: browser)
}

fn with_february_issued() -> BrowserTab {
  tab = open_tab("/statements", browser: "office")
  issue(tab, "February 2027")
  tab
}

fn show_march(tab: BrowserTab) {
  tab.click("Statements")
  while read(tab, "h1") != ["Statements for March 2027"] { tab.click("A month later") }
}

test "later changes leave an issued statement alone, and are corrections on the next, once" {
  set_time_limit(240s)
  tab = with_february_issued()
  number_5 = read(statement("2027-02", 5), ".statement")
  expect number_5[0].starts_with(
    "Riverside Bakery 7 Weir Road Station Kiosk Platform 1 Statement no. 5 February 2027"
  )
  open_cafe(tab, "Station Kiosk")
  tab.click("Edit details")
  tab.type("Name", "Station Stand")
  tab.click("Save")
  set_list_price(tab, "Cinnamon bun", "2027-02-22", "1.80")
  show_march(tab)
  give_credit(tab, "Station Stand", "2027-02-26", "Croissant", "10", "Burnt")
  expect read(statement("2027-02", 5), ".statement") == number_5
  expect rows(tab, ".totals") == ["Café Alma | $3.80", "Station Stand | -$11.20"]
  tab.click("Station Stand")
  expect tab.count(css(".lines")) == 0
    and rows(tab, ".corrections")[8..11] == [
      "Fri, Feb 26 | Croissant | Correction: Burnt | -10 | $1.45 | -$14.50",
      "Fri, Feb 26 | Cinnamon bun | Correction | -12 | $1.75 | -$21.00",
      "Fri, Feb 26 | Cinnamon bun | Correction | 12 | $1.80 | $21.60",
    ]

  shift_clock(tab, 31 * 24h)
  show_march(tab)
  issue(tab, "March 2027")
  tab.click("Station Stand")
  expect read(tab, ".about b") == ["Statement no. 11"]
  expect rows(tab, ".subtotals")
    == ["Croissant | 470 | $1.45 | $681.50", "Cinnamon bun | 282 | $1.80 | $507.60"]
  expect read(tab, ".corrected, .due")
    == ["Corrections to earlier months -$11.20", "Total $1,177.90"]
  number_11 = read(tab, ".statement")
  tab.back()
  tab.click("A month later")
  expect tab.is_visible("No café has a statement for this month.")

  // They read the same from a backup, in another year, and after a bread has been renamed.
  tab.click("Logbook")
  backup = download_backup(tab)
  shift_clock(tab, 400 * 24h)
  other = open_tab("/logbook", browser: "new")
  other.click("Start an empty book")
  other.click("Erase and start")
  other.click("Logbook")
  choose_backup(other, backup)
  expect other.is_visible("Restore this backup?")
  other.click("Restore")
  other.click("Breads")
  other.click("Edit Croissant")
  other.type("Name", "Crescent")
  other.click("Save")
  expect read(statement("2027-02", 5, browser: "new"), ".statement") == number_5
  expect read(statement("2027-03", 5, browser: "new"), ".statement") == number_11
}

test "setting the clock back into an issued month makes corrections" {
  set_time_limit(240s)
  tab = with_february_issued()
  number_5 = read(statement("2027-02", 5), ".statement")
  shift_clock(tab, -4 * 24h)
  set_book_back(tab)
  show_march(tab)
  expect rows(tab, ".totals")[4] == "Station Kiosk | -$125.00"

  take_call(tab, "Station Kiosk", "2027-02-27", "Cinnamon bun", "1")
  tab.click("Save")
  shift_clock(tab, 0s)
  expect rows(tab, ".totals") == ["Station Kiosk | -$8.75"]
  tab.click("Station Kiosk")
  expect rows(tab, ".corrections")
    == ["Sat, Feb 27 | Cinnamon bun | Correction | -5 | $1.75 | -$8.75"]
  expect read(statement("2027-02", 5), ".statement") == number_5
}

test "a month is issued on the day of the yes, even if the computer slept after the question" {
  set_time_limit(120s)
  tab = open_tab("/statements", browser: "office")
  tab.click("Issue February 2027")
  Device.shift = 24h
  tab.click("Issue")
  expect read(statement("2027-02", 5), ".about span")[1] == "Issued on Mar 2, 2027"
}

test "while the clock is behind, a month is issued on the book's day" {
  set_time_limit(120s)
  tab = open_tab("/statements", browser: "office")
  shift_clock(tab, -4 * 24h)
  issue(tab, "February 2027")
  expect read(statement("2027-02", 5), ".about span")[1] == "Issued on Mar 1, 2027"
}
