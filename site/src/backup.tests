import test_tabs { BrowserTab, css, open_tab }
import ./helpers {
  choose_backup, days_later, download_backup, edit_details, issue, our_details, read, save_a_call,
  slip, take_call, the_call,
}

with test_tabs

test "an empty book leads to its first delivery" {
  tab = open_tab("/")
  tab.click("Start your own book")
  tab.click("Erase and start")
  expect not tab.is_visible("Start your own book") and tab.is_disabled("Enter its weekly pattern")
  tab.click("Add a bread")
  tab.type("Name", "Bloomer")
  tab.click("Save")
  tab.click("Add a café")
  tab.type("Name", "Wren")
  tab.click("Save")
  tab.click("Edit the pattern")
  tab.type("Bloomer on Tuesday", "13")
  tab.click("Save")
  tab.visit("/?date=2027-03-02")
  expect slip(tab, "Wren") == ["13", "Bloomer"]
  expect read(tab, ".total") == ["13 to deliver + 11 spare = 24 on 2 trays"]
}

test "a backup brings the book back, but only after a yes" {
  tab = open_tab("/logbook")
  save_a_call(tab)
  backup = download_backup(tab)
  other = open_tab("/logbook", browser: "new computer")
  choose_backup(other, backup)
  expect other.is_visible("Restore this backup?")
  other.click("Cancel")
  expect read(other, "tbody td")[1] == "Ninth Street Deli"
  choose_backup(other, backup)
  other.click("Restore")
  expect read(other, "tbody td")[2] == the_call
}

test "our details are in a backup, and an empty book has none" {
  set_time_limit(120s)
  tab = open_tab("/statements")
  edit_details(tab, [("Address", "9 Weir Road")])
  tab.click("Logbook")
  backup = download_backup(tab)
  tab.click("Start an empty book")
  tab.click("Erase and start")
  tab.visit("/statements")
  expect our_details(tab) == ["", "", "", ""]
  tab.click("Logbook")
  choose_backup(tab, backup)
  tab.click("Restore")
  tab.click("Statements")
  expect our_details(tab) == ["Riverside Bakery", "9 Weir Road", "Pay the driver by check.", "14"]
  tab.click("Station Kiosk")
  expect read(tab, ".letterhead") == ["Riverside Bakery 9 Weir Road"]
}

test "a file that isn't a sound book is refused" {
  tab = open_tab("/logbook")
  backup = download_backup(tab)
  damaged = [
    "",
    "\{}",
    backup.replace(`"customer":5`, `"customer":6`),
    backup.replace("[6,6,6,6,8", "[6,6,6,6,70000"),
    backup.replace(`"days_to_pay":14`, `"days_to_pay":91`),
    backup.replace(`"days_to_pay":14`, `"days_to_pay":-1`),
  ]
  for text in damaged {
    choose_backup(tab, text)
    expect tab.has_text(css(".toasts"), "That file isn't a backup")
      and not tab.is_visible("Restore this backup?")
    tab.click("Dismiss")
  }
}

test "a saved book that can't be read is reported" {
  tab = open_tab("/")
  tab.store(:unsent, "order-book", "torn")
  tab.reload()
  expect tab.has_text(css(".alert.danger"), "couldn't be read")
}

const unread_button = "Download the unreadable book"

fn download_unread(tab: BrowserTab) -> Text? {
  tab.click(unread_button)
  tab.downloads().last()?.text()
}

test "a saved book that can't be read can be downloaded, before and after the next save" {
  tab = open_tab("/logbook")
  expect not tab.is_visible(unread_button)
  tab.store(:unsent, "order-book", "torn")
  tab.reload()
  expect download_unread(tab) == "torn"
  save_a_call(tab)
  tab.reload()
  expect download_unread(tab) == "torn"
}

type FirstSave = call | restore | empty_book | no_room

test "whatever couldn't be read comes back unaltered in every tab, whatever is saved over it" {
  set_time_limit(120s)
  (tab, other) = (open_tab("/logbook"), open_tab("/logbook"))
  backup = download_backup(tab)
  text = each("", " \"Café\" 🥐\r\n", backup.replace(`"customer":5`, `"customer":6`))
  tab.store(:unsent, "order-book", text)
  expect [tab, other].all(it => download_unread(it) == text)
  first_save = each(FirstSave.all)
  tab.set_storage_full(first_save == :no_room)
  match first_save {
    :call | :no_room => { save_a_call(tab) }
    :restore => {
      choose_backup(tab, backup)
      tab.click("Restore")
    }
    :empty_book => {
      tab.click("Start an empty book")
      tab.click("Erase and start")
      tab.click("Logbook")
    }
  }

  expect [tab, other, open_tab("/logbook")].all(it => download_unread(it) == text)
}

const discard_button = "Discard the unreadable book"

fn open_torn() -> BrowserTab {
  tab = open_tab("/logbook")
  tab.store(:unsent, "order-book", "torn")
  tab.reload()
  tab
}

test "the logbook discards unreadable text after a yes, and keeps the book that's shown" {
  set_time_limit(120s)
  (has_call, has_room) = each((false, true), (true, true), (true, false))
  tab = open_torn()
  tab.set_storage_full(not has_room)
  if has_call { save_a_call(tab) }
  tab.click(discard_button)
  tab.click("Cancel")
  expect download_unread(tab) == "torn"
  tab.set_storage_full(false)
  tab.click(discard_button)
  tab.click("Discard it")
  expect not tab.is_visible(unread_button) and tab.count(css(".alert.danger")) == 0
  tab.reload()
  expect not tab.is_visible(unread_button) and (read(tab, "tbody td")[2] == the_call) == has_call
}

test "Escape and Enter both keep unreadable text, and a yes leaves the plain sample" {
  set_time_limit(120s)
  tab = open_torn()
  for key in ["escape", "enter"] {
    tab.click(discard_button)
    expect tab.is_visible("Discard the unreadable book?")
    tab.press(key)
    expect not tab.is_visible("Discard the unreadable book?") and download_unread(tab) == "torn"
  }

  tab.click(discard_button)
  tab.click("Discard it")
  expect tab.is_visible("Discarded the unreadable book.")
  tab.reload()
  expect tab.is_visible("Start your own book") and tab.count(css(".alert")) == 0
  expect not tab.is_visible(unread_button)
}

test "with no room, a restore offers the text's download, and only a yes changes anything" {
  set_time_limit(120s)
  (tab, has_unsaved_call) = (open_torn(), each(false, true))
  tab.set_storage_full(true)
  if has_unsaved_call { save_a_call(tab) }
  shown = read(tab, "main")
  choose_backup(tab, old_book)
  tab.click("Restore")
  expect read(tab, ".discard h2") == ["The unreadable book has to go"]
  tab.click("Download its text")
  expect tab.downloads().last()?.text() == "torn"
  tab.click("Cancel")
  expect read(tab, "main") == shown and tab.stored(:unsent, "order-book") == "torn"
  choose_backup(tab, old_book)
  tab.click("Restore")
  tab.set_storage_full(false)
  tab.click("Discard it")
  expect tab.screen().contains("Restored.") and not tab.screen().contains("couldn't")
  expect read(open_tab("/logbook"), "tbody td")[1] == "Wren"
}

test "a yes to discarding unreadable text spares whatever another tab has saved meanwhile" {
  set_time_limit(120s)
  (tab, is_heard) = (open_torn(), each(true, false))
  if each(false, true) {
    tab.set_storage_full(true)
    save_a_call(tab)
    tab.set_storage_full(false)
  }

  tab.click(discard_button)
  since = each("torn again", old_book)
  tab.store(:unsent, "order-book", since, is_heard: is_heard)
  if since == old_book {
    tab.store(:unsent, "order-book.unread", "torn", is_heard: is_heard)
  }

  tab.click("Discard it")
  expect tab.stored(:unsent, "order-book") == since
}

test "only a book that was saved is said to be restored" {
  set_time_limit(120s)
  is_full = each(false, true)
  tab = open_tab("/logbook")
  backup = download_backup(tab)
  tab.set_storage_full(is_full)
  choose_backup(tab, backup)
  tab.click("Restore")
  expect tab.screen().contains("Restored.") == not is_full
  expect tab.screen().contains("couldn't save the book") == is_full
}

test "the logbook offers no unreadable book if the saved one has always been readable" {
  tab = open_tab("/logbook")
  save_a_call(tab)
  tab.reload()
  expect not tab.is_visible(unread_button)
}

test "a book that's replaced in another tab takes its dialog and its screen with it" {
  set_time_limit(120s)
  address =
    each("/", "/week", "/cafes", "/cafes/1", "/breads", "/holidays", "/statements", "/logbook")
  (tab, other) = (open_tab(address), open_tab("/"))
  take_call(tab, "The Lark", "2027-03-04", "Baguette", "3")
  other.click("Start your own book")
  other.click("Erase and start")
  expect not tab.is_visible("Save") and not tab.has_text(css("main"), "Lark")
  expect tab.count(css("h1")) == 1
}

test "restoring and erasing warn of just the issued statements that would be lost" {
  set_time_limit(120s)
  first = open_tab("/logbook")
  none_issued = download_backup(first)
  first.click("Statements")
  issue(first, "February 2027")
  tab = days_later(first, 31, "/logbook")
  february_issued = download_backup(tab)
  choose_backup(tab, february_issued)
  expect read(tab, "dialog p")[0].ends_with("even the started batches.")
  tab.click("Cancel")
  tab.click("Statements")
  issue(tab, "March 2027")
  tab.click("Dismiss")
  tab.click("Logbook")

  both = " 12 issued statements would be lost, for February 2027 to March 2027,"
  for (backup, warned) in [
    (february_issued, " 6 issued statements would be lost, for March 2027,"),
    (none_issued, both),
  ] {
    choose_backup(tab, backup)
    expect read(tab, "dialog p")[0].contains(warned)
    tab.click("Cancel")
  }

  tab.click("Start an empty book")
  expect read(tab, "dialog p")[0].contains(both)
  tab.click("Erase and start")
  expect tab.is_visible("A fresh book")
}

test "a yes to an empty book doesn't erase statements that were issued after the question" {
  set_time_limit(120s)
  (tab, other) = (open_tab("/logbook"), open_tab("/statements"))
  tab.click("Start an empty book")
  issue(other, "February 2027")
  tab.click("Erase and start")
  expect tab.has_text(css(".toasts"), "another tab has issued statements")
  expect read(other, ".standing .badge") == ["Issued"]
}

// As the version before billing saved it. Wren has had 2 bloomers every day since February 1.
const old_book = `{"book":{"customers":[{"name":"Wren","phone":"","address":"","note":""}],`
  + `"products":[{"recipe":{"name":"Bloomer","shape":"boule","tray":12,`
  + `"cutoff":{"days_before":1,"minute":720}},"earlier":[]}],`
  + `"entries":[{"change":{"kind":"weekly","customer":0,"lines":[{"product":0,`
  + `"week":[2,2,2,2,2,2,2],"days":{"first":20850,"last":2932896},"starts":20850,`
  + `"keeps_later":false}]},"note":"","written":{"day":20840,"minute":540},`
  + `"first_open":[20841],"overrules":false}],"amended_at":{"day":20840,"minute":540}},`
  + `"is_sample":false,"edition":1}`

test "a book from before billing opens, with no prices and no details" {
  set_time_limit(120s)
  tab = open_tab("/statements")
  tab.store(:unsent, "order-book", old_book)
  expect read(tab, ".unpriced") == ["56 × Bloomer with no price, from Mon, Feb 1. Set its price"]
  expect tab.is_disabled("Issue February 2027")
  expect our_details(tab) == ["", "", "", ""]
}

// As the version before our details saved them, with February issued on March 1.
const old_billing = `,{"change":{"kind":"price","product":0,"from":20850,"price":3.25},"note":"",`
  + `"written":{"day":20878,"minute":540},"first_open":[20879],"overrules":false},`
  + `{"change":{"kind":"issue","month":"2027-02","first_number":1,"breads":["Bloomer"],`
  + `"statements":[{"customer":0,"name":"Wren","address":"",`
  + `"runs":[[0,"delivered",3.25,"",false,20850,[2,2,2,2,2,2,2,-21]]]}]},"note":"",`
  + `"written":{"day":20878,"minute":540},"first_open":[20879],"overrules":false}],`
  + `"amended_at":{"day":20878,"minute":540}`

test "a statement that was issued before there were details reads as it did" {
  set_time_limit(120s)
  (price, total) = each(("3.25", "182.00"), ("0.00", "0.00"))
  tab = open_tab("/statements?cafe=0")
  book = old_book.replace(`],"amended_at":{"day":20840,"minute":540}`, old_billing)
  tab.store(:unsent, "order-book", book.replace("3.25", price))
  edit_details(tab, [("Name", "Mill Bakery"), ("How to pay", "Cash."), ("Days to pay", "7")])
  tab.reload()
  expect our_details(tab) == ["Mill Bakery", "", "Cash.", "7"]
  expect read(tab, ".statement")[0].starts_with(
    "Wren Statement no. 1 February 2027 By bread Bread Pieces Price Amount "
      + "Bloomer 56 ${price} ${total} Total ${total} Day by day"
  )

  // Nothing was dropped, so the browser has no second copy to find room for.
  expect tab.stored(:unsent, "order-book.replaced") is none
}
