import test_tabs { css, open_tab, wait }
import ../helpers { insist, read, take_call }

with test_tabs

test "the week has each bread's pieces and trays, and shades what's been started" {
  tab = open_tab("/week")
  expect read(tab, "tbody tr:has([href]) .batch b")[..7]
    == ["15", "15", "15", "15", "19", "22", "22"]
  expect read(tab, ".batch small")[14..21] == [3, 3, 3, 3, 6, 4, 4].map(it => "{it} trays")
  expect tab.count(css(".batch.started")) == 10 and read(tab, ".batch.overruled b") == ["28"]
  tab.click("A week later")
  expect read(tab, ".batch b")[..7] == ["15", "15", "15", "0", "19", "27", "22"]
  expect tab.count(css(".batch.started")) == 0
}

test "the doughs to start are in order of their cutoffs, and count down" {
  tab = open_tab("/week")
  expect read(tab, ".doughs time")[..4] == ["10:00 AM", "12:00 PM", "12:00 PM", "2:00 PM"]
  expect read(tab, ".doughs small")[..3] == [
    "12 on 2 trays, for Wed, Mar 3",
    "20 on 1 tray, for Tue, Mar 2",
    "16 on 2 trays, for Wed, Mar 3",
  ]
  expect read(tab, ".doughs small")[7..9]
    == ["12 on 2 trays, for Thu, Mar 4", "20 on 1 tray, for Wed, Mar 3"]
  expect read(tab, ".doughs .badge")[..2] == ["in 1h", "in 3h"]
  wait(61m)
  expect read(tab, ".doughs .badge")[..2] == ["Started", "in 1h 59m"]
}

test "the day's screen names the next cutoff, into the next day" {
  tab = open_tab("/")
  expect read(tab, ".next-cutoff") == ["The next cutoff is in 1h: Seeded rye for Wed, Mar 3."]
  wait(7h)
  expect read(tab, ".next-cutoff") == ["The next cutoff is in 18h: Seeded rye for Thu, Mar 4."]
  wait(8h)
  expect read(tab, "h1") == ["Tuesday, March 2, 2027"]
}

test "a dough that an earlier cutoff closes at once is still among today's" {
  tab = open_tab("/breads")
  tab.click("Edit Country sourdough")
  tab.type("Dough is started", "3 days before")
  tab.click("Save")
  tab.click("Week")
  expect read(tab, ".doughs li").filter(it => it.contains("sourdough")) == [
    "9:00 AM Country sourdough 16 on 2 trays, for Wed, Mar 3 Started",
    "12:00 PM Country sourdough 16 on 2 trays, for Thu, Mar 4 in 3h",
    "12:00 PM Country sourdough 24 on 3 trays, for Fri, Mar 5 in 1d 3h",
  ]
}

test "a dough that's changed after its cutoff says what it was" {
  tab = open_tab("/week")
  wait(1h)
  take_call(tab, "The Lark", "2027-03-03", "Seeded rye", "50")
  insist(tab)
  expect read(tab, ".doughs small")[..2]
    == ["60 on 10 trays, for Wed, Mar 3", "Was 12 on 2 trays at the cutoff"]
}

test "on paper, the doughs have dates, and no countdown" {
  set_time_limit(120s)
  tab = open_tab("/week")
  expect read(tab, ".doughs h2") == ["Doughs to start today", "Doughs to start tomorrow"]
  tab.set_printing(true)
  expect read(tab, ".doughs h2")
    == ["Doughs to start on Mon, Mar 1", "Doughs to start on Tue, Mar 2"]
  expect read(tab, ".doughs .badge") == []
}
