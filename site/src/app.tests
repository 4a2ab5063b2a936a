import test_tabs { css, open_tab, wait }
import ./helpers { insist, read, take_call }

with test_tabs

const addresses: List<Text> = [
  "/", "/week", "/cafes", "/cafes/0", "/breads", "/holidays", "/logbook", "/statements",
  "/statements?cafe=0",
]

test "every screen fits a phone and a tablet" {
  set_time_limit(120s)
  tab = open_tab("/")
  for address in addresses {
    tab.visit(address)
    for width in [375, 720, 780, 900, 970, 1090, 1130, 1250] {
      tab.resize(width, 800)
      expect not tab.overflows_horizontally(css("html"))
    }
  }
}

test "a date that makes no sense shows today, and an unknown address says so" {
  expect read(open_tab("/?date=0001-01-01"), "h1") == ["Monday, March 1, 2027"]
  expect open_tab("/pies").is_visible("Go to today's deliveries")
}

test "each list of an empty book says that it's empty" {
  set_time_limit(120s)
  tab = open_tab("/")
  tab.click("Start your own book")
  tab.click("Erase and start")
  for (screen, message) in [
    ("Cafés", "There are no cafés yet."),
    ("Breads", "There are no breads yet."),
    ("Holidays", "No holiday is coming up."),
    ("Logbook", "Nothing has been entered yet."),
  ] {
    tab.click(screen)
    expect tab.is_visible(message)
  }
}

test "going back closes a dialog" {
  tab = open_tab("/")
  tab.click("Holidays")
  tab.click("Add a holiday")
  expect tab.is_visible("Save")
  tab.back()
  expect not tab.is_visible("Save")
}

test "clicking and typing at random breaks nothing" {
  set_time_limit(120s)
  open_tab(each("/", "/cafes/0", "/breads", "/statements")).run_random_steps(60)
}

test "in every list, just the rows that an overruled cutoff alters get a mark" {
  set_time_limit(120s)
  (address, row) = each(
    ("/?date=2027-03-03", ".line"),
    ("/?date=2027-03-03", ".bake"),
    ("/week", "td"),
    ("/week", ".doughs li"),
    ("/cafes/1", ".coming td"),
  )
  tab = open_tab(address)
  wait(1h)
  marked = "{row}:has(.late), {row}:has(.overruled)"
  (rows_before, marked_before) = (read(tab, row), read(tab, marked))
  take_call(tab, "The Lark", "2027-03-03", "Seeded rye", "50")
  insist(tab)
  altered = read(tab, row).filter(it => not rows_before.has(it))
  expect altered.size == 1 and read(tab, marked).filter(it => not marked_before.has(it)) == altered
}

test "a form warns of each plan that saving it takes away" {
  set_time_limit(120s)
  (address, listed) = each(("/holidays", ".holidays p"), ("/cafes/0", ".planned li"))
  tab = open_tab(address)
  if address == "/holidays" {
    tab.click("Add a holiday")
    tab.type("First day", "2027-03-06")
    tab.type("Last day", "2027-03-11")
  } else {
    for month in [5, 4] {
      tab.click("Edit the pattern")
      tab.type("Starting on", "2027-0{month}-01")
      tab.type("Baguette on Friday", "{month}")
      tab.click("Save")
    }

    tab.click("Edit the pattern")
    tab.type("Baguette on Friday", "1")
    tab.click("Replace what's planned for later too")
  }

  (plans, warnings) = (read(tab, listed), read(tab, ".plan"))
  tab.click("Save")
  expect (plans.count(plan => not read(tab, listed).has(plan)), warnings.size) == (2, 2)
}
