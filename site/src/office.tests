import test_tabs { BrowserTab, css, open_tab }
import ./clock_helpers { JumpingDevice, set_book_back, shift_clock }
import ./device { Device }
import ./helpers { delivery, edit_pattern, insist, read, save_a_call, slip, take_call }

with test_tabs, Device = JumpingDevice {}

test "a save looks at the clock, in case the computer has slept through a cutoff" {
  tab = open_tab("/?date=2027-03-03")
  take_call(tab, "The Lark", "2027-03-03", "Seeded rye", "5")
  Device.shift = 1h
  expect tab.is_visible("In time. No batch that's been started is affected.")
  tab.click("Save")
  expect read(tab, ".too-late span") == ["The Lark gets 2, not 5."]
  expect slip(tab, "The Lark")[2..4] == ["2", "Seeded rye"]
}

test "Undo looks at the clock, in case the computer has slept through a cutoff" {
  tab = open_tab("/?date=2027-03-03")
  take_call(tab, "The Lark", "2027-03-03", "Seeded rye", "5")
  tab.click("Save")
  Device.shift = 1h
  tab.click("Undo")
  expect slip(tab, "The Lark")[2..4] == ["5", "Seeded rye"]
  expect tab.has_text(css(".toasts"), "can't be undone now")
}

test "saving a bread looks at the clock, in case the computer has slept through a cutoff" {
  tab = open_tab("/breads")
  tab.click("Edit Country sourdough")
  tab.type("Pieces to a tray", "5")
  tab.type("Dough is started", "The day before")
  Device.shift = 3h
  tab.click("Save")
  tab.click("Day")
  tab.click(css(".tile", showing: "Wed"))
  expect read(tab, ".bake .count b")[0] == "2 trays of 8"
  expect read(tab, ".bake .cutoff")[0] == "Cutoff was today 12:00 PM"
}

test "a tab that's looked at again catches up with the clock" {
  tab = open_tab("/")
  shift_clock(tab, 25h)
  expect read(tab, ".clock") == ["Tue, Mar 2, 10:00 AM"]
}

test "a batch that was started at the last save stays started, however far the clock goes back" {
  Device.shift = 3h + 5m
  save_a_call(open_tab("/"))
  Device.shift -= each(1h, 24h, 30 * 24h, 9000 * 24h)
  tab = open_tab("/?date=2027-03-03")
  expect read(tab, ".bake .cutoff")[0] == "Cutoff was today 12:00 PM"
  take_call(tab, "Café Alma", "2027-03-03", "Country sourdough", "30")
  expect read(tab, ".too-late span") == ["Café Alma gets 6, not 30."]
  tab.click("Save what's in time")
  expect slip(tab, "Café Alma")[..3] == ["6", "Country sourdough", "Asked for 30 too late"]
  take_call(tab, "Café Alma", "2027-03-03", "Country sourdough", "30")
  insist(tab)
  expect read(tab, ".overruled") == ["Changed after the cutoff. It was 15 on 2 trays."]
}

test "a clock that has gone back is reported until it catches up" {
  Device.shift = 3h + 5m
  tab = open_tab("/")
  save_a_call(tab)
  expect tab.count(css(".clock-behind")) == 0
  shift_clock(tab, 2h + 5m)
  expect read(tab, ".clock-behind")[0].starts_with(
    "This device's clock has gone back to Mar 1, 2027, 11:05 AM. The book stays at Mar 1, 2027, 12:05 PM,"
  )
  shift_clock(tab, 3h + 5m)
  expect tab.count(css(".clock-behind")) == 0
}

test "after a save with the clock years ahead, a yes brings the book back to today" {
  tab = open_tab("/")
  save_a_call(tab)
  shift_clock(tab, 1000 * 24h)
  take_call(tab, "The Lark", "2029-12-10", "Baguette", "3")
  tab.click("Save")
  shift_clock(tab, 0s)
  tab.click("The clock is correct")
  expect read(tab, "dialog h2") == ["Is it really Mar 1, 2027, 9:00 AM?"]
  tab.click("Cancel")
  expect read(tab, "h1") == ["Sunday, November 25, 2029"]
  set_book_back(tab)
  expect read(tab, "h1") == ["Monday, March 1, 2027"] and tab.count(css(".clock-behind")) == 0
  expect read(tab, ".tile .state")[..3] == ["Started", "3 of 7 started", "Open"]
}

test "a batch that was only shown as started stays so when the clock goes back, in any tab" {
  tab = open_tab("/?date=2027-03-03")
  shift_clock(tab, 3h)
  shift_clock(tab, 2h)
  for it in [tab, open_tab("/?date=2027-03-03")] {
    expect read(it, ".bake .cutoff")[0] == "Cutoff was today 12:00 PM"
  }

  take_call(tab, "Café Alma", "2027-03-03", "Country sourdough", "30")
  tab.click("Save what's in time")
  expect slip(tab, "Café Alma")[..3] == ["6", "Country sourdough", "Asked for 30 too late"]
}

test "the book's own time holds in a browser that has never seen it" {
  Device.shift = 3h
  tab = open_tab("/")
  save_a_call(tab)
  Device.shift = 0s
  other = open_tab("/?date=2027-03-03", browser: "slow laptop")
  other.store(:unsent, "order-book", tab.stored(:unsent, "order-book"))
  expect read(other, ".bake .cutoff")[0] == "Cutoff was today 12:00 PM"
}

test "a tab that's been asleep doesn't take another tab's time for the clock going back" {
  (asleep, awake) = (open_tab("/"), open_tab("/"))
  shift_clock(awake, 3h)
  save_a_call(awake)
  expect read(asleep, ".clock") == ["Mon, Mar 1, 12:00 PM"]
  expect asleep.count(css(".clock-behind")) == 0
}

test "one yes sets every tab back, and doesn't save the sample" {
  Device.shift = 1000 * 24h
  (tab, other) = (open_tab("/"), open_tab("/"))
  shift_clock(tab, 0s)
  set_book_back(tab)
  expect [tab, other].map(it => read(it, ".clock")[0])
    == ["Mon, Mar 1, 9:00 AM", "Mon, Mar 1, 9:00 AM"]
  expect tab.stored(:unsent, "order-book") is none
}

// A tab that's frozen doesn't hear what the others save.
fn miss_saves(frozen: BrowserTab, other: BrowserTab) {
  frozen.store(:unsent, "order-book", other.stored(:unsent, "order-book"), is_heard: false)
}

test "a tab that has missed a save doesn't move orders to a bread that's gone" {
  (tab, other) = (open_tab("/breads"), open_tab("/breads", browser: "other"))
  other.click("Discontinue Cinnamon bun")
  other.type("Offer everyone", "Baguette")
  other.click("Save")
  tab.click("Discontinue Croissant")
  miss_saves(tab, other)
  tab.click("Save")
  expect slip(open_tab("/?date=2027-03-08"), "Station Kiosk")
    == ["20", "Croissant", "12", "Baguette"]
  expect read(tab, ".problem") == ["One of these breads has just been discontinued."]
}

type Errand = call | pattern | pause | holiday | ending | bread | cafe | price

fn fill_in_form(errand: Errand, browser: Str) -> BrowserTab {
  (address, button, field, text) = match errand {
    :call => ("/cafes/0", "Change one day", "Baguette", "3")
    :pattern => ("/cafes/0", "Edit the pattern", "Baguette on Friday", "3")
    :pause => ("/cafes/0", "Pause deliveries", "First day without bread", "2027-03-08")
    :holiday => ("/holidays", "Add a holiday", "First day", "2027-03-04")
    :ending => ("/breads", "Discontinue Baguette", "Offer everyone", "Croissant")
    :bread => ("/breads", "Edit Baguette", "Pieces to a tray", "3")
    :cafe => ("/cafes/0", "Edit details", "Phone", "3")
    :price => ("/breads", "Price Baguette", "Price per piece", "3")
  }

  tab = open_tab(address, browser: browser)
  tab.click(button)
  tab.type(field, text)
  tab
}

test "no form saves into a book that it hasn't shown, and each can be sent again once it has" {
  set_time_limit(120s)
  (tab, other) = (fill_in_form(each(Errand.all), "frozen"), open_tab("/"))
  save_a_call(other)
  miss_saves(tab, other)
  tab.click("Save")
  expect tab.stored(:unsent, "order-book") == other.stored(:unsent, "order-book")
  expect tab.screen().contains("Check this again.")
  tab.click("Save")
  expect tab.stored(:unsent, "order-book") != other.stored(:unsent, "order-book")
  expect not tab.is_visible("Save")
}

test "no form saves into a book that has replaced its own, where its ids mean something else" {
  set_time_limit(120s)
  (tab, other) = (fill_in_form(each(Errand.all), "frozen"), open_tab("/"))
  other.click("Start your own book")
  other.click("Erase and start")
  miss_saves(tab, other)
  tab.click("Save")
  expect tab.stored(:unsent, "order-book") == other.stored(:unsent, "order-book")
  expect tab.has_text(css(".toasts"), "Nothing was saved") and not tab.is_visible("Save")
}

const cafe_fields: List<(Text, Text)> = [
  ("Name", "Alma's"),
  ("Phone", "555-0100"),
  ("Address", "Pier 9"),
  ("Note for the driver", ""),
]

const bread_fields: List<(Text, Text)> = [
  ("Name", "Flute"), ("Pieces to a tray", "7"), ("Dough is started", "The same day"),
  ("At", "04:30"),
]

test "whichever field one tab edits, the others stay as another tab has saved them" {
  set_time_limit(120s)
  (address, button, fields) =
    each(("/cafes/0", "Edit details", cafe_fields), ("/breads", "Edit Baguette", bread_fields))
  (own_field, own_text) = fields[each(0..4)]
  (tab, other) = (open_tab(address), open_tab(address))
  for it in [tab, other] { it.click(button) }
  tab.type(own_field, own_text)
  for (field, text) in fields.filter(it => it.0 != own_field) { other.type(field, text) }
  expected = fields.map(((field, _)) => (if field == own_field { tab } else { other }).value(field))
  for it in [other, tab] { it.click("Save") }
  tab.click(button.replace("Baguette", "Flute"))
  expect fields.map(((field, _)) => tab.value(field)) == expected
}

test "a bread that was edited with the clock ahead goes by that edit once the book is set back" {
  (tab, wednesday) = (open_tab("/breads"), open_tab("/?date=2027-03-03"))
  shift_clock(tab, 30 * 24h)
  tab.click("Edit Country sourdough")
  tab.type("Pieces to a tray", "5")
  tab.type("At", "10:00")
  tab.click("Save")
  shift_clock(tab, 0s)
  set_book_back(tab)
  expect read(wednesday, ".bake .count b")[0] == "3 trays of 5"
  expect read(wednesday, ".bake .cutoff")[0] == "Open until today 10:00 AM"

  // Nothing closes early as the day that the clock had shown comes near.
  shift_clock(tab, 25 * 24h)
  expect read(tab, "tbody td")[3] == "From Sun, Mar 28"
}

test "a pattern that a fast clock made late isn't a plan, and can be entered again" {
  set_time_limit(120s)
  tab = open_tab("/")
  shift_clock(tab, 6h)
  edit_pattern(tab, "Station Kiosk", "2027-03-03", "Croissant", ["Wednesday"], "30")
  tab.click("Save what's in time")
  shift_clock(tab, 0s)
  set_book_back(tab)
  expect delivery(tab, "Station Kiosk", "2027-03-03") == "20 Croissant, 12 Cinnamon bun"
  edit_pattern(tab, "Station Kiosk", "2027-03-03", "Croissant", ["Wednesday"], "3")
  tab.type("Croissant on Wednesday", "30")
  expect read(tab, ".plan") == []
  tab.click("Save")
  expect delivery(tab, "Station Kiosk", "2027-03-03") == "30 Croissant, 12 Cinnamon bun"
}
