// The example in README.md.
import test_tabs { css }
import ./clock_helpers { JumpingDevice, open_after }
import ./device { Device }
import ./helpers { read, slip, take_call, trays }

with test_tabs, Device = JumpingDevice {}

test "the README's call gives the numbers that it shows, on any weekday, early or late" {
  set_time_limit(120s)
  days = each(0..7)
  tab = open_after(days * 24h + each(-9h, 14h + 59m))
  tab.click(css(".tile", showing: "Town festival"))
  expect slip(tab, "Café Alma")[3..5] == ["30", "Croissant"]
  expect trays(tab, "Croissant") == ["4 trays of 15", "50 + 10 spare"]

  take_call(tab, "Café Alma", "2027-03-{(6 + days).zero_pad(2)}", "Croissant", "48")
  expect tab.count(css(".in-time")) == 1
  tab.click("Save")
  expect slip(tab, "Café Alma")[3..6] == ["48", "Croissant", "One time, usually 30"]
  expect trays(tab, "Croissant") == ["5 trays of 15", "68 + 7 spare"]

  tab.click("Why 48 Croissant for Café Alma?")
  expect read(tab, ".story .running").last() == "48"
}
