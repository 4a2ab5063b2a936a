import test_tabs { open_tab }
import ../helpers { days_later, delivery, give_credit, insist, read, rows, take_call }

with test_tabs

test "a late cancellation is charged, and a credit can waive it without altering the slip" {
  set_time_limit(120s)
  monday = open_tab("/")
  take_call(monday, "Café Alma", "2027-03-02", "Croissant", "5")
  insist(monday)
  take_call(monday, "Station Kiosk", "2027-03-02", "Croissant", "0")
  monday.click("Save what's in time")

  tab = days_later(monday, 2, "/statements?month=2027-03")
  for (cafe, line) in [
    ("Station Kiosk", "Tue, Mar 2 | Croissant | Delivered | 20 | $1.45 | $29.00"),
    ("Ninth Street Deli", "Mon, Mar 1 | Baguette | Delivered | 20 | $2.10 | $42.00"),
    ("Marta's Kitchen", "Mon, Mar 1 | Country sourdough | Delivered | 5 | $5.20 | $26.00"),
  ] {
    tab.click(cafe)
    expect rows(tab, ".lines").has(line)
    tab.back()
  }

  tab.click("Café Alma")
  expect rows(tab, ".lines")[4..6] == [
    "Tue, Mar 2 | Croissant | Delivered | 5 | $1.45 | $7.25",
    "Tue, Mar 2 | Croissant | Canceled late | 13 | $1.45 | $18.85",
  ]
  expect read(tab, ".due") == ["Total $142.60"]

  give_credit(tab, "Café Alma", "2027-03-02", "Croissant", "19", "Waived")
  expect read(tab, ".problem") == ["That's more than the 18 that it's charged for."]
  expect read(tab, ".so-far") == ["Charged for 5 delivered and 13 canceled late."]
  tab.click("Cancel")
  for pieces in ["18", "13"] {
    give_credit(tab, "Café Alma", "2027-03-02", "Croissant", pieces, "Waived")
  }

  expect rows(tab, ".lines")[6] == "Tue, Mar 2 | Croissant | Credit: Waived | -13 | $1.45 | -$18.85"
  expect rows(tab, ".subtotals")[1] == "Croissant | 23 | $1.45 | $33.35"
  expect read(tab, ".due") == ["Total $123.75"]
  expect delivery(tab, "Café Alma", "2027-03-02")
    == "6 Country sourdough, 5 Croissant, 8 Cinnamon bun"
}

test "a credit of 0 removes the one before, and the logbook has both" {
  set_time_limit(120s)
  tab = open_tab("/statements?cafe=5")
  give_credit(tab, "Station Kiosk", "2027-02-26", "Croissant", "10", "Burnt")
  expect read(tab, ".due") == ["Total $1,085.50"]
  give_credit(tab, "Station Kiosk", "2027-02-26", "Croissant", "0", "")
  expect read(tab, ".due") == ["Total $1,100.00"]
  tab.click("Logbook")
  expect read(tab, "tbody td").chunks(4).map(row => row[1..].join(" | "))[..2] == [
    "Station Kiosk | No credit for Croissant on Fri, Feb 26. | ",
    "Station Kiosk | Credit for 10 × Croissant on Fri, Feb 26. | Burnt",
  ]
}

test "a credit needs a past day, a whole number and a reason" {
  set_time_limit(120s)
  (date, pieces, reason, problem) = each(
    ("2027-03-01", "1", "Burnt", "A credit is for a day that has passed."),
    ("2027-02-26", "-1", "Burnt", "The pieces have to be a whole number."),
    ("2027-02-26", "1", " ", "Give a reason, which goes on the statement."),
    ("2027-02-26", "0", "", "There's no credit to remove."),
  )
  tab = open_tab("/statements")
  give_credit(tab, "Station Kiosk", date, "Croissant", pieces, reason)
  expect read(tab, ".problem") == [problem]
}
