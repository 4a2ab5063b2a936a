// Helpers for the page's tests, which all begin on Monday, March 1, 2027, at 9:00 AM.
import test_tabs { BrowserTab, becomes_true, css, open_tab, wait }

pub const kiosk = "Station Kiosk"

// The texts of the elements that match, with any kind of space written as a plain one.
pub fn read(tab: BrowserTab, selector: Str) -> List<Text> {
  tab.texts(css(selector)).map(text => text.replace("\u{202f}", " ").replace("\u{a0}", " "))
}

// The lines of one café's delivery slip, each with its tags.
pub fn slip(tab: BrowserTab, cafe: Str) -> List<Text> {
  line = `.line[aria-label$=" for ` + cafe + `?"]`
  read(tab, "{line} > *")
}

// One bread's trays and pieces, from the day's bake list.
pub fn trays(tab: BrowserTab, bread: Str) -> List<Text> {
  at = read(tab, ".bake h3").find(bread) else panic("that bread is baked")
  read(tab, ".bake .count > *")[2 * at..2 * at + 2]
}

// Fills in the form for a phone call, and leaves it open.
pub fn take_call(tab: BrowserTab, cafe: Str, date: Str, bread: Str, amount: Str) {
  tab.click("Take a call")
  tab.type("Café", cafe)
  tab.type("Delivery day", date)
  tab.type(bread, amount)
}

// For a test that only needs something to have been saved. The logbook lists it as `the_call`.
pub fn save_a_call(tab: BrowserTab) {
  take_call(tab, "The Lark", "2027-03-04", "Baguette", "3")
  tab.click("Save")
}

pub const the_call = "Just for Thu, Mar 4: 3 × Baguette."

pub const overrule = "Change these anyway. The bakers have agreed."

// Ticks that box in the form that's open, and saves it.
pub fn insist(tab: BrowserTab) {
  tab.click(overrule)
  tab.click("Overrule the cutoff")
}

pub fn open_cafe(tab: BrowserTab, cafe: Str) {
  tab.click("Cafés")
  tab.click(cafe)
}

// Croissant is discontinued from Thursday, April 1, with Cinnamon bun for everyone.
pub fn enter_the_switch(tab: BrowserTab) {
  discontinue(tab, "Croissant", "2027-04-01", "Cinnamon bun")
}

pub fn discontinue(tab: BrowserTab, bread: Str, date: Str, replacement: Str) {
  tab.click("Breads")
  tab.click("Discontinue {bread}")
  tab.type("First day without it", date)
  tab.type("Offer everyone", replacement)
  tab.click("Save")
}

pub const every_day: List<Text> = [
  "Monday", "Tuesday", "Wednesday", "Thursday", "Friday", "Saturday", "Sunday",
]

// Fills in the form for a café's weekly pattern, and leaves it open.
pub fn edit_pattern(tab: BrowserTab, cafe: Str, date: Str, bread: Str, days: [Text], amount: Str) {
  open_cafe(tab, cafe)
  tab.click("Edit the pattern")
  tab.type("Starting on", date)
  for weekday in days { tab.type("{bread} on {weekday}", amount) }
}

// Goes to a day's sheet, and reads a café's slip as in "20 Croissant, 12 Cinnamon bun".
pub fn delivery(tab: BrowserTab, cafe: Str, date: Str) -> Text {
  tab.click("Day")
  tab.type("Go to a day", date)
  tab.press("enter")
  line = `.line[aria-label$=" for ` + cafe + `?"]`
  read(tab, "{line} > :not(.tag)").chunks(2).map(it => it.join(" ")).join(", ")
}

pub fn set_list_price(tab: BrowserTab, bread: Str, date: Str, price: Str) {
  tab.click("Breads")
  tab.click("Price {bread}")
  tab.type("Price per piece", price)
  tab.type("From", date)
  tab.click("Save")
}

// With no price, it puts the café back on the list price.
pub fn set_own_price(tab: BrowserTab, cafe: Str, bread: Str, date: Str, price: Text?) {
  open_cafe(tab, cafe)
  tab.click("Set a price")
  tab.type("Bread", bread)
  match price {
    some(text) => tab.type("Price per piece", text)
    none => tab.click("Put it back on the list price")
  }

  tab.type("From", date)
  tab.click("Save")
}

// Closes the page, and opens it at the same time some days later.
pub fn days_later(tab: BrowserTab, days: Int, address: Str) -> BrowserTab {
  tab.close()
  wait(24h * days)
  open_tab(address)
}

pub fn give_credit(tab: BrowserTab, cafe: Str, date: Str, bread: Str, pieces: Str, reason: Str) {
  tab.click("Give a credit")
  tab.type("Café", cafe)
  tab.type("Delivery day", date)
  tab.type("Bread", bread)
  tab.type("Pieces to take off", pieces)
  tab.type("Reason", reason)
  tab.click("Save")
}

// Each change has a field's label, and what to type in it.
pub fn edit_details(tab: BrowserTab, changes: [(Str, Str)]) {
  tab.click("Our details")
  for (label, text) in changes { tab.type(label, text) }
  tab.click("Save")
}

pub const detail_labels: List<Text> = ["Name", "Address", "How to pay", "Days to pay"]

pub fn our_details(tab: BrowserTab) -> List<Text> {
  tab.click("Our details")
  values = detail_labels.map(label => tab.value(label))
  tab.click("Cancel")
  values
}

// The month has to be on the screen.
pub fn issue(tab: BrowserTab, month: Str) {
  tab.click("Issue {month}")
  tab.click("Issue")
}

// Each row of a table, with its cells joined as in "Croissant | 440 | $1.45 | $638.00".
pub fn rows(tab: BrowserTab, table: Str) -> List<Text> {
  read(tab, "{table} td").chunks(tab.count(css("{table} th"))).map(row => row.join(" | "))
}

// These two need the logbook to be on the screen.
pub fn download_backup(tab: BrowserTab) -> Text {
  tab.click("Download a backup")
  tab.downloads().last()?.text() else panic("nothing was downloaded")
}

// It waits until the page has asked whether to restore it, or has refused it.
pub fn choose_backup(tab: BrowserTab, text: Str) {
  tab.add_file("backup.json", "application/json", text.bytes)
  tab.type(css("input[type=file]"), "backup.json")
  expect becomes_true(5s, () => tab.is_visible("Cancel") or tab.is_visible("Dismiss"))
}
