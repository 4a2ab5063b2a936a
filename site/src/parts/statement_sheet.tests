import test_tabs { BrowserTab, css, open_tab }
import ../helpers { days_later, edit_details, issue, read }

with test_tabs

const kiosk = "/statements?month=2027-02&cafe=5"

test "a draft is headed by our name and address, and so is each statement of a printout" {
  set_time_limit(120s)
  tab = open_tab(kiosk)
  expect read(tab, ".statement")[0].starts_with("Riverside Bakery 7 Weir Road Station Kiosk")
  tab.click("All the month's statements")
  tab.set_printing(true)
  expect read(tab, ".statement > .letterhead") == List.filled(6, "Riverside Bakery 7 Weir Road")
}

test "a blank name or address is left out" {
  set_time_limit(120s)
  (cleared, left) = each(("Name", "7 Weir Road"), ("Address", "Riverside Bakery"))
  tab = open_tab(kiosk)
  edit_details(tab, [(cleared, "")])
  expect read(tab, ".letterhead > *") == [left]
}

fn issue_february(tab: BrowserTab, cafe: Str) {
  tab.click("Statements")
  issue(tab, "February 2027")
  tab.click(cafe)
}

test "an issued statement keeps the details that it was issued with" {
  set_time_limit(120s)
  tab = open_tab("/")
  issue_february(tab, "Station Kiosk")
  number_5 = read(tab, ".statement")
  edit_details(tab, [
    ("Name", "Mill Bakery"), ("Address", "2 Mill Lane"), ("How to pay", "Cash."),
    ("Days to pay", "7"),
  ])
  tab.reload()
  expect read(tab, ".statement") == number_5
  expect read(tab, ".letterhead") == ["Riverside Bakery 7 Weir Road"]
}

test "an issued statement gives its day of issue, with the year, from then on" {
  set_time_limit(120s)
  tab = open_tab("/")
  issue_february(tab, "Station Kiosk")
  about: List<Text> = ["Statement no. 5 February 2027 Issued on Mar 1, 2027"]
  expect read(tab, ".about") == about and read(days_later(tab, 9, kiosk), ".about") == about
}
