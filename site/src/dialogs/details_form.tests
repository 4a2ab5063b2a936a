import test_tabs { css, open_tab }
import ../helpers { edit_details, our_details, read }

with test_tabs

test "the sample has our details, and they're kept as they're edited" {
  set_time_limit(120s)
  tab = open_tab(each("/statements", "/statements?cafe=5"))
  expect our_details(tab) == ["Riverside Bakery", "7 Weir Road", "Pay the driver by check.", "14"]
  edit_details(tab, [("Name", " Weir Road Bakery "), ("Address", "\u{a0}"), ("Days to pay", "90")])
  expect tab.has_text(css(".toasts"), "Saved our details.")
  tab.reload()
  expect our_details(tab) == ["Weir Road Bakery", "", "Pay the driver by check.", "90"]
}

test "days to pay of 91, -1 and 1.5 are refused" {
  set_time_limit(120s)
  tab = open_tab("/statements")
  edit_details(tab, [("Days to pay", each("91", "-1", "1.5"))])
  expect read(tab, ".problem") == ["The days to pay are a whole number from 0 to 90, or blank."]
  expect tab.stored(:unsent, "order-book") is none
}

test "two tabs that edit different details at once keep both" {
  set_time_limit(120s)
  (tab, other) = (open_tab("/statements"), open_tab("/statements"))
  tab.click("Our details")
  tab.type("Address", "9 Weir Road")
  edit_details(other, [("How to pay", "By transfer."), ("Days to pay", "")])
  tab.click("Save")
  expect our_details(other) == ["Riverside Bakery", "9 Weir Road", "By transfer.", ""]
}
