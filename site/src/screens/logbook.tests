import test_tabs { css, open_tab }
import ../helpers { read, save_a_call, the_call }

with test_tabs

test "the logbook has the newest first, and says which entries were late" {
  tab = open_tab("/logbook")
  expect read(tab, "tbody td")[..12] == [
    "Yesterday 5:10 PM",
    "Ninth Street Deli",
    "Just for Mon, Mar 1: 20 × Baguette. Overruled a cutoff",
    "Office lunch, and Jo said yes",
    "Yesterday 3:10 PM",
    "Marta's Kitchen",
    "Just for Mon, Mar 1: 12 × Country sourdough. Missed a cutoff",
    "Soup night",
    "Sat, Feb 27, 1:10 PM",
    "Café Alma",
    "Just for Fri, Mar 5: 45 × Croissant.",
    "Film crew",
  ]
  expect tab.count(css("tbody .tag")) == 2 and not tab.is_visible("Undo the last entry")
}

test "the last entry can be undone from the logbook, after a reload too" {
  tab = open_tab("/logbook")
  save_a_call(tab)
  tab.reload()
  expect read(tab, "tbody td")[2] == the_call
  tab.click("Undo the last entry")
  expect read(tab, "tbody td")[1] == "Ninth Street Deli"
}

test "each kind of entry is put into words" {
  tab = open_tab("/breads")
  tab.click("Discontinue Brioche roll")
  tab.type("Offer everyone", "Baguette")
  tab.click("Save")
  tab.click("Logbook")
  changes = read(tab, "tbody td").chunks(4).map(row => row[2])
  expect changes[0] == "Brioche roll is discontinued from Wed, Mar 3. The Lark gets Baguette."
  expect changes[5..9] == [
    "Paused from Sat, Feb 27 to Thu, Mar 4.",
    "On Sat, Mar 6, cafés get their Sunday orders.",
    "On Thu, Mar 11, the bakery is closed.",
    "Weekly from Mon, Feb 1. Croissant: Mon–Fri 20, Sat 10. Cinnamon bun: Mon–Fri 12, Sat 6.",
  ]
  expect changes.last() == "List price for Country sourdough: $5.20 from Mon, Feb 1."
}
