import csv
import test_tabs { BrowserTab, css, open_tab }
import ../helpers { days_later, give_credit, issue, read, rows, set_list_price, take_call }

with test_tabs

test "a month is issued after a yes, with its statements numbered by name, and can't be undone" {
  set_time_limit(120s)
  tab = open_tab("/statements")
  give_credit(tab, "The Lark", "2027-02-26", "Seeded rye", "1", "Burnt")
  tab.click("Issue February 2027")
  expect read(tab, "dialog p") == [
    "That makes nos. 1 to 6, for $9,534.00 in all. Earlier months will never be billed. Neither this nor anything before it can be undone.",
  ]
  tab.click("Cancel")
  expect read(tab, ".standing .badge") == ["Draft"] and tab.is_visible("Undo")
  issue(tab, "February 2027")
  expect read(tab, ".standing .badge") == ["Issued"] and not tab.is_visible("Undo")
  expect [0, 4, 5].map(at => rows(tab, ".totals")[at])
    == ["Café Alma | 1 | $2,560.00", "Station Kiosk | 5 | $1,100.00", "The Lark | 6 | $1,279.20"]
  tab.click("Download CSV")
  expect csv.rows(tab.downloads()[0].text(), ',')
    .map(row => row.join(","))
    .has("6,The Lark,2027-02-26,Seeded rye,credit,-1,4.80,-4.80")

  tab.click("A month later")
  expect tab.is_disabled("Issue March 2027") and tab.is_visible("It can be issued once it's over.")
  tab.click("A month later")
  expect tab.is_visible("Months go in order, and March 2027 is next.")
  tab.click("Logbook")
  expect read(tab, "tbody td")[2] == "Issued February 2027: nos. 1 to 6."
  expect not tab.is_visible("Undo the last entry")
}

test "a question that's open in another tab can't issue the month again" {
  set_time_limit(120s)
  (tab, other) = (open_tab("/statements"), open_tab("/statements"))
  other.click("Issue February 2027")
  issue(tab, "February 2027")
  saved = tab.stored(:unsent, "order-book")
  other.click("Issue")
  expect other.has_text(css(".toasts"), "February 2027 has already been issued.")
  expect other.stored(:unsent, "order-book") == saved
}

test "a yes doesn't issue statements that have changed since the question" {
  set_time_limit(120s)
  (tab, other) = (open_tab("/statements"), open_tab("/"))
  tab.click("Issue February 2027")
  set_list_price(other, "Croissant", "2027-02-15", "1.60")
  tab.click("Issue")
  expect tab.has_text(css(".toasts"), "Nothing was issued")
    and read(tab, ".standing .badge") == ["Draft"]
}

// It's April 1, and March is on the screen.
fn with_unpriced_focaccia() -> BrowserTab {
  first = open_tab("/breads")
  first.click("Add a bread")
  first.type("Name", "Focaccia")
  first.click("Save")
  take_call(first, "The Lark", "2027-03-10", "Focaccia", "4")
  first.click("Save")
  days_later(first, 31, "/statements")
}

test "pieces with no price are flagged, and hold the month up until they have one" {
  set_time_limit(120s)
  tab = with_unpriced_focaccia()
  expect read(tab, ".unpriced") == ["4 × Focaccia with no price, from Wed, Mar 10. Set its price"]
  expect rows(tab, ".totals").map(it => it.ends_with("plus pieces with no price"))
    == [false, false, false, false, false, true]
  expect tab.is_disabled("Issue March 2027")
  tab.click("The Lark")
  expect rows(tab, ".lines").has("Wed, Mar 10 | Focaccia | Delivered | 4 | No price | ")
  tab.back()

  tab.click("Price Focaccia")
  tab.type("Price per piece", "3.00")
  tab.type("From", "2027-03-01")
  tab.click("Save")
  issue(tab, "March 2027")
  expect rows(tab, ".totals").map(it => it.split('|').list()[1].trim().to_int())
    == [1, 2, 3, 4, 5, 6]
  tab.click("The Lark")
  expect rows(tab, ".subtotals").last() == "Focaccia | 4 | $3.00 | $12.00"
  tab.back()
  tab.click("A month earlier")
  expect read(tab, ".standing .badge") == ["Never billed"]
    and not tab.is_visible("Issue February 2027")
}

test "the warning's price starts from the day that it names, and any other from today" {
  set_time_limit(120s)
  tab = with_unpriced_focaccia()
  tab.click("Price Focaccia")
  expect tab.value("From") == "2027-03-10"
  tab.type("Price per piece", "3.00")
  tab.click("Save")
  expect read(tab, ".unpriced") == []
  issue(tab, "March 2027")
  expect read(tab, ".standing .badge") == ["Issued"]

  tab.click("Breads")
  tab.click("Price Focaccia")
  expect tab.value("From") == "2027-04-01"
}
