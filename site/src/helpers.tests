// Helpers for the page's tests, which all begin on Monday, March 1, 2027, at 9:00 AM.
import test_tabs { BrowserTab, css }

// The texts of the elements that match, with any kind of space written as a plain one.
pub fn read(tab: BrowserTab, selector: Str) -> List<Text> {
  tab.texts(css(selector)).map(text => text.replace("\u{202f}", " ").replace("\u{a0}", " "))
}

// The lines of one café's delivery slip, each with its tags.
pub fn slip(tab: BrowserTab, cafe: Str) -> List<Text> {
  line = `.line[aria-label$=" for ` + cafe + `?"]`
  read(tab, "{line} > *")
}

// Fills in the form for a phone call, and leaves it open.
pub fn take_call(tab: BrowserTab, cafe: Str, date: Str, bread: Str, amount: Str) {
  tab.click("Take a call")
  tab.type("Café", cafe)
  tab.type("Delivery day", date)
  tab.type(bread, amount)
}

pub const overrule = "Change these anyway. The bakers have agreed."
