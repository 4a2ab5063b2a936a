import ./entry { Change }
import ./fixtures { holiday, lark, monday, morning, once, pause, small_book, sourdough, wren }

// Wren's 8 sourdough for Tuesday have been started.
const tuesday = monday + 1

// Each change comes with whether it overrules the cutoff.
fn charged_after(changes: [(Change, Bool)]) -> (Int, Int) {
  var book = small_book()
  for (change, overrules) in changes { book.write(change, morning, overrules: overrules) }
  it = charged(book, Cell { customer: wren, product: sourdough, day: tuesday })
  (it.delivered, it.canceled_late)
}

fn call(quantity: Count) -> Change { once(wren, sourdough, tuesday, quantity) }

test "a café pays for what's delivered, and for what an overrule took off" {
  expect charged_after([(call(3), false)]) == (8, 0)
  expect charged_after([(call(3), true)]) == (3, 5)
  expect charged_after([(call(3), true), (call(6), true)]) == (6, 2)
  expect charged_after([(call(20), true)]) == (20, 0)
  expect charged_after([(call(20), true), (call(9), true)]) == (9, 0)
  expect charged_after([(pause(wren, monday, tuesday), true)]) == (0, 8)
  expect charged_after([(holiday(tuesday, tuesday, :like_sunday), true)]) == (0, 8)
  expect charged_after([(pause(lark, monday, tuesday), true)]) == (8, 0)
}

test "nothing is canceled late on a day when the bakery is closed" {
  (close, reopen) = (holiday(tuesday, tuesday, :closed), holiday(tuesday, tuesday, :as_usual))
  expect charged_after([(close, true)]) == (0, 0)
  expect charged_after([(close, false)]) == (8, 0)
  expect charged_after([(close, true), (call(3), true)]) == (3, 0)
  expect charged_after([(close, false), (call(3), true)]) == (3, 0)
  expect charged_after([(close, true), (reopen, false)]) == (0, 0)
  expect charged_after([(close, true), (reopen, true), (call(3), true)]) == (3, 5)
}
