import test_tabs { open_tab }
import ../helpers { read }

with test_tabs

// `typed` has each field's label, and what to type in it.
data Mistake { address: Text, button: Text, typed: List<(Text, Text)> = [], problem: Text }

const mistakes: List<Mistake> = [
  Mistake {
    address: "/statements",
    button: "Give a credit",
    problem: "Choose a café, a day and a bread.",
  },
  Mistake {
    address: "/breads",
    button: "Price Baguette",
    typed: [("Price per piece", "2"), ("From", "")],
    problem: "Choose the day from which it holds.",
  },
  Mistake { address: "/cafes", button: "Add a café", problem: "Give the café a name." },
  Mistake {
    address: "/cafes/3",
    button: "Resume the pause from Sat, Feb 27 to Thu, Mar 4",
    typed: [("Deliver again from", "2027-03-05")],
    problem: "That day isn't in this pause.",
  },
  Mistake { address: "/holidays", button: "Add a holiday", problem: "Choose the first day." },
  Mistake {
    address: "/holidays",
    button: "Add a holiday",
    typed: [("First day", "2027-03-20"), ("Last day", "3027-03-20")],
    problem: "Check the year of the last day.",
  },
  Mistake {
    address: "/breads",
    button: "Edit Baguette",
    typed: [("At", "")],
    problem: "Choose the time when its dough is started.",
  },
]

test "a form that isn't finished is refused at Save, says why, and saves nothing" {
  set_time_limit(120s)
  mistake = each(mistakes)
  tab = open_tab(mistake.address)
  tab.click(mistake.button)
  for (label, text) in mistake.typed { tab.type(label, text) }
  expect read(tab, ".problem") == []
  tab.click("Save")
  expect read(tab, ".problem") == [mistake.problem]
  expect tab.stored(:unsent, "order-book") is none
}
