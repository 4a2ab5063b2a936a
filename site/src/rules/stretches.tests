import ./fixtures { holiday, lark, morning, pause, small_book, sourdough, wren }

type Small = Int where 0 <= it <= 6

test "the stretches listed are those that the orders follow" (
  changes: List<(Small, Small, Opening)>,
) {
  var book = small_book()
  for (start, length, opening) in changes {
    book.write(holiday(10 + start, 10 + start + length, opening), morning)
    book.write(pause(lark, 10 + length, 10 + start + length, is_away: opening == :closed), morning)
  }

  expect pauses(book, wren) == []
  for day in 9..24 {
    order = book.order(lark, sourdough, day)
    expect (on_day(holidays(book), day)?.opening else :as_usual) == order.opening
    expect pauses(book, lark).count(it => it.days.has(day)) == if order.is_paused { 1 } else { 0 }
  }
}
