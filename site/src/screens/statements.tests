import csv
import test_tabs { css, open_tab }
import ../helpers {
  days_later, discontinue, give_credit, insist, read, rows, set_list_price, set_own_price,
}

with test_tabs

const march = "/statements?month=2027-03"

test "February's draft has each café's total, and each statement its breads and its days" {
  set_time_limit(120s)
  tab = open_tab("/")
  tab.click("Statements")
  expect read(tab, "h1") == ["Statements for February 2027"]
    and read(tab, ".standing .badge") == ["Draft"]
  expect rows(tab, ".totals") == [
    "Café Alma | $2,560.00",
    "Harbor Coffee | $824.40",
    "Marta's Kitchen | $1,672.80",
    "Ninth Street Deli | $2,097.60",
    "Station Kiosk | $1,100.00",
    "The Lark | $1,284.00",
  ]
  expect read(tab, ".month-total") == ["Total $9,538.80"]
  tab.click("Station Kiosk")
  expect read(tab, ".statement > header")
    == ["Station Kiosk Platform 1 Draft statement February 2027"]
  expect rows(tab, ".subtotals")
    == ["Croissant | 440 | $1.45 | $638.00", "Cinnamon bun | 264 | $1.75 | $462.00"]
  expect rows(tab, ".lines")[..2] == [
    "Mon, Feb 1 | Croissant | Delivered | 20 | $1.45 | $29.00",
    "Mon, Feb 1 | Cinnamon bun | Delivered | 12 | $1.75 | $21.00",
  ]
}

test "a month that has only just begun has no statements, and a wild one shows last month" {
  set_time_limit(120s)
  tab = open_tab("/statements?month=0001-01")
  tab.click("A month later")
  expect read(tab, "h1") == ["Statements for March 2027"]
    and read(tab, ".month-total") == ["Total $0.00"]
  expect tab.is_visible("No café has a statement for this month.")
  expect open_tab("{march}&cafe=99").is_visible("That café has no statement for this month.")
}

test "a café's own price wins over the list price for as long as it holds" {
  set_time_limit(120s)
  tab = open_tab("/")
  set_own_price(tab, "Station Kiosk", "Croissant", "2027-02-08", "1.30")
  set_own_price(tab, "Station Kiosk", "Croissant", "2027-02-22", none)
  set_list_price(tab, "Croissant", "2027-02-15", "1.60")
  tab.click("Statements")
  expect rows(tab, ".totals")[0] == "Café Alma | $2,606.80"
  tab.click("Station Kiosk")
  expect rows(tab, ".subtotals")[..3] == [
    "Croissant | 110 | $1.45 | $159.50",
    "Croissant | 220 | $1.30 | $286.00",
    "Croissant | 110 | $1.60 | $176.00",
  ]
  expect read(tab, ".due") == ["Total $1,083.50"]
}

test "nobody is charged for a day on which the bakery closed after the cutoffs" {
  set_time_limit(120s)
  monday = open_tab("/holidays")
  monday.click("Add a holiday")
  monday.type("First day", "2027-03-02")
  insist(monday)
  tab = days_later(monday, 2, march)
  expect rows(tab, ".totals") == [
    "Café Alma | $71.30",
    "Marta's Kitchen | $57.20",
    "Ninth Street Deli | $94.80",
    "Station Kiosk | $50.00",
    "The Lark | $53.80",
  ]
}

test "a replacement is billed at its own price" {
  set_time_limit(120s)
  first = open_tab("/")
  set_own_price(first, "Station Kiosk", "Croissant", "2027-03-01", "1.30")
  discontinue(first, "Croissant", "2027-03-15", "Cinnamon bun")
  tab = days_later(first, 15, "{march}&cafe=5")
  expect rows(tab, ".lines").filter(it => it.contains("Mar 12 ") or it.contains("Mar 15 ")) == [
    "Fri, Mar 12 | Croissant | Delivered | 20 | $1.30 | $26.00",
    "Fri, Mar 12 | Cinnamon bun | Delivered | 12 | $1.75 | $21.00",
    "Mon, Mar 15 | Cinnamon bun | Delivered | 32 | $1.75 | $56.00",
  ]
}

test "the download has a row for each line, and its amounts add up to the month's total" {
  set_time_limit(120s)
  tab = open_tab("/statements")
  tab.click("Download CSV")
  table = csv.rows(tab.downloads()[0].text().replace("\u{feff}", ""), ',')
  expect table[..2].map(row => row.join(",")) == [
    "number,café,day,bread,kind,pieces,price,amount",
    "draft,Café Alma,2027-02-01,Country sourdough,delivered,6,5.20,31.20",
  ]
  expect table[1..].sum(row => Usd.read(row[7]) else panic("it has no amount")) == 9538.80
}

test "a month's printout has every line of every statement" {
  set_time_limit(120s)
  tab = open_tab("/statements")
  tab.set_printing(true)
  expect read(tab, ".statement h2").size == 6 and read(tab, ".due")[4] == "Total $1,100.00"
  expect tab.count(css(".lines td")) == 6 * (84 + 52 + 84 + 84 + 48 + 72)
  tab.set_printing(false)
  expect tab.count(css(".statement")) == 0
}

test "a statement's amounts fit across a phone and a sheet of paper, even beside a long reason" {
  set_time_limit(120s)
  tab = open_tab("/statements?cafe=0")
  give_credit(tab, "Café Alma", "2027-02-01", "Country sourdough", "2", "Burnt on top. ".repeat(9))
  for (width, is_printing) in [(375, false), (700, true)] {
    tab.resize(width, 800)
    tab.set_printing(is_printing)
    for table in [".subtotals table", ".lines table"] {
      expect tab.bounding_box(css(table)).width <= F64(width)
    }
  }
}
