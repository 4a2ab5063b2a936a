import test_tabs { BrowserTab, css, open_tab }
import ../helpers { days_later, detail_labels, edit_details, give_credit, issue, read }

with test_tabs

const kiosk = "/statements?month=2027-02&cafe=5"

test "a draft is headed by our name and address, and so is each statement of a printout" {
  set_time_limit(120s)
  tab = open_tab(kiosk)
  expect read(tab, ".statement")[0].starts_with("Riverside Bakery 7 Weir Road Station Kiosk")
  tab.click("All the month's statements")
  tab.set_printing(true)
  expect read(tab, ".statement > .letterhead") == List.filled(6, "Riverside Bakery 7 Weir Road")
}

test "a blank name or address is left out" {
  set_time_limit(120s)
  (cleared, left) = each(("Name", "7 Weir Road"), ("Address", "Riverside Bakery"))
  tab = open_tab(kiosk)
  edit_details(tab, [(cleared, "")])
  expect read(tab, ".letterhead > *") == [left]
}

fn issue_february(tab: BrowserTab, cafe: Str) {
  tab.click("Statements")
  issue(tab, "February 2027")
  tab.click(cafe)
}

test "an issued statement keeps the details that it was issued with" {
  set_time_limit(120s)
  tab = open_tab("/")
  issue_february(tab, "Station Kiosk")
  number_5 = read(tab, ".statement")
  edit_details(tab, [
    ("Name", "Mill Bakery"), ("Address", "2 Mill Lane"), ("How to pay", "Cash."),
    ("Days to pay", "7"),
  ])
  tab.reload()
  expect read(tab, ".statement") == number_5
  expect read(tab, ".letterhead") == ["Riverside Bakery 7 Weir Road"]
}

test "an issued statement gives its day of issue, with the year, from then on" {
  set_time_limit(120s)
  tab = open_tab("/")
  issue_february(tab, "Station Kiosk")
  about: List<Text> = ["Statement no. 5 February 2027 Issued on Mar 1, 2027"]
  expect read(tab, ".about") == about and read(days_later(tab, 9, kiosk), ".about") == about
}

// The total, and all that's said below it of paying.
fn payment(tab: BrowserTab) -> List<Text> { read(tab, ".due, .due ~ .terms") }

const by_check = "Pay the driver by check."

test "a draft has neither date, and says how long after issue it's due" {
  set_time_limit(120s)
  tab = open_tab(kiosk)
  expect read(tab, ".about") == ["Draft statement February 2027"]
  expect payment(tab) == ["Total $1,100.00", "Due 14 days after issue", by_check]
  for (days, said) in [("0", "Due on issue"), ("1", "Due 1 day after issue")] {
    edit_details(tab, [("Days to pay", days)])
    expect payment(tab)[1..] == [said, by_check]
  }

  edit_details(tab, [("Days to pay", "")])
  expect payment(tab)[1..] == [by_check]
  edit_details(tab, [("Days to pay", "14"), ("How to pay", "")])
  expect payment(tab)[1..] == ["Due 14 days after issue"]
}

test "an issued statement is due by its day of issue plus the days to pay" {
  set_time_limit(120s)
  tab = open_tab("/")
  issue_february(tab, "Station Kiosk")
  expect payment(tab) == ["Total $1,100.00", "Due by Mar 15, 2027", by_check]
  tab.back()
  expect read(tab, ".month-total") == ["Total $9,538.80"]
  tab.set_printing(true)
  expect read(tab, ".due + .terms") == List.filled(6, "Due by Mar 15, 2027")
}

test "a month is issued with the details as they were last edited" {
  set_time_limit(120s)
  (days, due) = each(("30", "Due by Apr 2, 2027"), ("0", "Due by Mar 3, 2027"))
  monday = open_tab(kiosk)
  edit_details(monday, [("Name", "Weir Road Bakery"), ("Days to pay", days)])
  tab = days_later(monday, 2, "/")
  issue_february(tab, "Café Alma")
  expect read(tab, ".letterhead, .about")
    == ["Weir Road Bakery 7 Weir Road", "Statement no. 1 February 2027 Issued on Mar 3, 2027"]
  expect payment(tab)[1] == due
}

test "a statement that comes to less than nothing says there's nothing to pay" {
  set_time_limit(120s)
  tab = open_tab("/")
  issue_february(tab, "Station Kiosk")
  give_credit(tab, "Station Kiosk", "2027-02-26", "Croissant", "10", "Burnt")
  tab.visit("/statements?month=2027-03&cafe=5")
  expect payment(tab) == ["Total -$14.50", "Nothing to pay"]
}

test "with no details, a statement has only its day of issue, even once there are some" {
  set_time_limit(120s)
  tab = open_tab(kiosk)
  edit_details(tab, detail_labels.map(label => (label[..], "")))
  issue_february(tab, "Station Kiosk")
  number_5 = read(tab, ".statement")
  expect number_5[0].starts_with(
    "Station Kiosk Platform 1 Statement no. 5 February 2027 Issued on Mar 1, 2027"
  )
  expect tab.count(css(".letterhead")) == 0 and payment(tab) == ["Total $1,100.00"]
  edit_details(tab, detail_labels.map(label => (label[..], "7")))
  expect read(tab, ".statement") == number_5
}

test "printed by itself, a statement begins with our name, and long details fit across the sheet" {
  set_time_limit(120s)
  tab = open_tab(kiosk)
  long = "Riverside".repeat(30)
  edit_details(tab, [("Name", long), ("Address", long), ("How to pay", long)])
  tab.resize(700, 800)
  tab.set_printing(true)
  expect not tab.is_visible(css(".brand"))
  for part in [".letterhead b", ".letterhead p", ".terms + .terms"] {
    box = tab.bounding_box(css(part))
    expect box.width <= 700 and box.height > 30
  }
}
