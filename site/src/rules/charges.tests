import ./entry { Change }
import ./fixtures {
  from_an_earlier_version, holiday, lark, monday, morning, once, pause, small_book, sourdough, wren,
}

// Wren's 8 sourdough for Tuesday have been started.
const tuesday = monday + 1

// Each change comes with whether it overrules the cutoff.
fn charged_after(changes: [(Change, Bool)]) -> (Int, Int) {
  var book = small_book()
  for (change, overrules) in changes { book.write(change, morning, overrules: overrules) }
  it = charged(book, Cell { customer: wren, product: sourdough, day: tuesday })
  (it.delivered, it.canceled_late)
}

fn call(quantity: Count) -> Change { once(wren, sourdough, tuesday, quantity) }

test "a café pays for what's delivered, and for what an overrule took off" {
  expect charged_after([(call(3), false)]) == (8, 0)
  expect charged_after([(call(3), true)]) == (3, 5)
  expect charged_after([(call(3), true), (call(6), true)]) == (6, 2)
  expect charged_after([(call(20), true)]) == (20, 0)
  expect charged_after([(call(20), true), (call(9), true)]) == (9, 0)
  expect charged_after([(pause(wren, monday, tuesday), true)]) == (0, 8)
  expect charged_after([(holiday(tuesday, tuesday, :like_sunday), true)]) == (0, 8)
  expect charged_after([(pause(lark, monday, tuesday), true)]) == (8, 0)
}

test "nothing is canceled late on a day when the bakery is closed" {
  (close, reopen) = (holiday(tuesday, tuesday, :closed), holiday(tuesday, tuesday, :as_usual))
  expect charged_after([(close, true)]) == (0, 0)
  expect charged_after([(close, false)]) == (8, 0)
  expect charged_after([(close, true), (call(3), true)]) == (3, 0)
  expect charged_after([(close, false), (call(3), true)]) == (3, 0)
  expect charged_after([(close, true), (reopen, false)]) == (0, 0)
  expect charged_after([(close, true), (reopen, true), (call(3), true)]) == (3, 5)
}

test "a pause that was in time on a closed day isn't charged once the day is reopened" {
  (close, reopen) = (holiday(tuesday, tuesday, :closed), holiday(tuesday, tuesday, :as_usual))
  away = pause(wren, tuesday, tuesday)
  expect charged_after([(close, true), (away, false), (reopen, each(false, true))]) == (0, 0)

  // Here it was the café that canceled, and its form said what that would cost.
  expect charged_after([(away, true), (close, true), (reopen, true)]) == (0, 8)
  expect charged_after([(close, true), (away, false), (reopen, true), (call(3), true)]) == (3, 5)
}

test "a book from an earlier version keeps its quantities and its charges" {
  (pause_overrules, expected) = each((false, (8, 0)), (true, (0, 8)))
  var book = small_book()
  book.write(holiday(tuesday, tuesday, :closed), morning, overrules: true)
  book.write(pause(wren, tuesday, tuesday), morning, overrules: pause_overrules)
  book.write(holiday(tuesday, tuesday, :as_usual), morning, overrules: true)
  cell = Cell { customer: wren, product: sourdough, day: tuesday }
  it = charged(from_an_earlier_version(book), cell)
  expect (it.delivered, it.canceled_late) == expected
}
