import test_tabs { css, open_blank_tab, open_tab, wait }
import ../helpers { read, slip }

with test_tabs

test "today's trays are the orders, rounded up" {
  tab = open_tab("/")
  expect read(tab, "h1") == ["Monday, March 1, 2027"]
  expect read(tab, ".bake .count b") == [
    "2 trays of 8", "2 trays of 6", "3 trays of 15", "3 trays of 10", "2 trays of 6",
    "2 trays of 20", "2 trays of 12",
  ]
  expect read(tab, ".bake .count small") == [
    "15 + 1 spare", "10 + 2 spare", "38 + 7 spare", "28 + 2 spare", "8 + 4 spare", "36 + 4 spare",
    "20 + 4 spare",
  ]
  expect read(tab, ".total") == ["155 to deliver + 24 spare = 179 on 16 trays"]
  expect [".tray", ".piece", ".piece.spare"].map(it => tab.count(css(it))) == [16, 179, 24]
  expect read(tab, ".overruled") == ["Changed after the cutoff. It was 23 on 3 trays."]
}

test "a batch closes at its cutoff while the page is open" {
  tab = open_tab("/?date=2027-03-03")
  wait(59m)
  expect read(tab, ".bake .cutoff")[..2]
    == ["Open until today 12:00 PM", "Open until today 10:00 AM"]
  wait(1m)
  expect read(tab, ".bake .cutoff")[..2]
    == ["Open until today 12:00 PM", "Cutoff was today 10:00 AM"]
}

test "the day and its cutoffs go by the office's own clock" {
  tab = open_blank_tab()
  tab.set_time_zone("Pacific/Honolulu")
  tab.visit("/")
  expect read(tab, "h1") == ["Sunday, February 28, 2027"]
}

test "each café's slip has its quantities, and says what's out of the ordinary" {
  tab = open_tab("/")
  expect slip(tab, "Café Alma")
    == ["6", "Country sourdough", "18", "Croissant", "8", "Cinnamon bun"]
  expect slip(tab, "The Lark")[4..] == ["36", "Brioche roll", "One time, usually 12"]
  expect slip(tab, "Marta's Kitchen")[..3] == ["5", "Country sourdough", "Asked for 12 too late"]
  expect slip(tab, "Harbor Coffee") == ["0", "Croissant", "Paused", "0", "Sandwich loaf", "Paused"]
  expect slip(tab, "Ninth Street Deli")[2..6]
    == ["20", "Baguette", "One time, usually 15", "Was 15 at the cutoff"]
  expect read(tab, ".stops")[0].starts_with("5 stops.")
}

test "the strip has a week of totals, and says how far each day has got" {
  tab = open_tab("/")
  expect read(tab, ".tile .pieces")
    == ["155", "124", "126", "124", "193", "137", "137"].map(it => "{it} pieces")
  expect read(tab, ".tile .state")
    == ["Started", "3 of 7 started", "Open", "Open", "Open", "Town festival", "Open"]
}

test "holidays close the bakery or bring Sunday's orders" {
  tab = open_tab("/")
  tab.click(css(".tile", text: none, showing: "Town festival"))
  expect read(tab, ".alert.holiday") == ["Town festival: cafés get their Sunday orders."]
  expect slip(tab, "Café Alma")[..3] == ["10", "Country sourdough", "Sunday's order"]
  tab.click("A week later")
  expect read(tab, "h1") == ["Saturday, March 13, 2027"]
  tab.type("Go to a day", "2027-03-11")
  tab.press("enter")
  expect read(tab, ".alert.holiday") == ["Oven repair: the bakery is closed."]
  expect tab.is_visible("The ovens can rest. Nothing is ordered for this day.")
  tab.click("Back to today")
  expect tab.value("Go to a day") == "2027-03-01"
  expect read(tab, "h1") == ["Monday, March 1, 2027"]
}

test "on paper, each slip has its date, and so does each cutoff" {
  set_time_limit(120s)
  tab = open_tab("/?date=2027-03-02")
  expect read(tab, ".dated") == []
  tab.set_printing(true)
  expect read(tab, ".slip .dated") == List.filled(6, "Tue, Mar 2, 2027")
  expect read(tab, ".bake .cutoff")[2..4]
    == ["Cutoff was Sun, Feb 28, 3:00 PM", "Open until Mon, Mar 1, 2:00 PM"]
}
