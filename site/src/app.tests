import test_tabs { css, open_tab }
import ./helpers { read }

with test_tabs

const addresses: List<Text> = [
  "/", "/week", "/cafes", "/cafes/0", "/breads", "/holidays", "/logbook",
]

test "every screen fits a phone and a tablet" {
  set_time_limit(120s)
  tab = open_tab("/")
  for address in addresses {
    tab.visit(address)
    for width in [375, 720, 780, 900, 970, 1130] {
      tab.resize(width, 800)
      expect not tab.overflows_horizontally(css("html"))
    }
  }
}

test "a date that makes no sense shows today, and an unknown address says so" {
  expect read(open_tab("/?date=0001-01-01"), "h1") == ["Monday, March 1, 2027"]
  expect open_tab("/pies").is_visible("Go to today's deliveries")
}

test "going back closes a dialog" {
  tab = open_tab("/")
  tab.click("Holidays")
  tab.click("Add a holiday")
  expect tab.is_visible("Save")
  tab.back()
  expect not tab.is_visible("Save")
}

test "clicking and typing at random breaks nothing" {
  set_time_limit(120s)
  open_tab(each("/", "/cafes/0", "/breads")).run_random_steps(60)
}
