import test_tabs { css, open_blank_tab, open_tab, wait }
import ../helpers { read }

with test_tabs

test "today's trays are the orders, rounded up" {
  tab = open_tab("/")
  expect read(tab, "h1") == ["Monday, March 1, 2027"]
  expect read(tab, ".bake .count b") == [
    "2 trays of 8", "2 trays of 6", "3 trays of 15", "3 trays of 10", "2 trays of 6",
    "2 trays of 20", "2 trays of 12",
  ]
  expect read(tab, ".bake .count small") == [
    "15 + 1 spare", "10 + 2 spare", "38 + 7 spare", "28 + 2 spare", "8 + 4 spare", "36 + 4 spare",
    "20 + 4 spare",
  ]
  expect read(tab, ".total") == ["155 to deliver + 24 spare = 179 on 16 trays"]
  expect [".tray", ".piece", ".piece.spare"].map(it => tab.count(css(it))) == [16, 179, 24]
  expect read(tab, ".overruled") == ["Changed after the cutoff. It was 23 on 3 trays."]
}

test "a batch closes at its cutoff while the page is open" {
  tab = open_tab("/?date=2027-03-03")
  wait(59m)
  expect read(tab, ".bake .cutoff")[..2]
    == ["Open until today 12:00 PM", "Open until today 10:00 AM"]
  wait(1m)
  expect read(tab, ".bake .cutoff")[..2]
    == ["Open until today 12:00 PM", "Cutoff was today 10:00 AM"]
}

test "the day and its cutoffs go by the office's own clock" {
  tab = open_blank_tab()
  tab.set_time_zone("Pacific/Honolulu")
  tab.visit("/")
  expect read(tab, "h1") == ["Sunday, February 28, 2027"]
}
