import test_tabs { open_tab }
import ../helpers { read, take_call }

with test_tabs

test "before an overrule, the form says what the café would still pay for" {
  tab = open_tab("/")
  take_call(tab, "Café Alma", "2027-03-02", "Croissant", "5")
  expect read(tab, ".charged")
    == ["If you overrule, Café Alma still pays for 13 × Croissant on Tue, Mar 2, as canceled late."]
  tab.type("Croissant", "25")
  expect read(tab, ".too-late span") == ["Café Alma gets 18, not 25."]
  expect read(tab, ".charged") == []
}

test "the form says what cafés would still pay for after a Sunday holiday, but not a closing" {
  tab = open_tab("/holidays")
  tab.click("Add a holiday")
  tab.type("First day", "2027-03-02")
  expect read(tab, ".too-late h3") == ["Too late for 3 batches"] and read(tab, ".charged") == []
  tab.click("Cafés get their Sunday orders")
  expect read(tab, ".charged").has(
    "If you overrule, Station Kiosk still pays for 20 × Croissant on Tue, Mar 2, as canceled late."
  )
}
