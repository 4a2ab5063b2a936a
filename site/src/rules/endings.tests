import ./fixtures { ending, lark, monday, morning, once, pause, rolls, rye, small_book }
import ./fixtures { sourdough, week_of, weekly, wren }

test "a replacement takes over the weekly pattern and the one-time changes" {
  var book = small_book()
  book.write(once(lark, sourdough, monday + 4, 50), morning)
  book.write(ending(sourdough, monday + 3, [(lark, rolls)]), morning)
  expect week_of(book, lark, sourdough) == [1, 2, 3, 0, 0, 0, 0]
  expect week_of(book, lark, rolls) == [10, 10, 10, 14, 60, 26, 7]
  expect week_of(book, lark, rolls, first: monday + 7) == [11, 12, 13, 14, 15, 26, 7]
  expect week_of(book, wren, sourdough) == [8, 8, 8, 0, 0, 0, 0]
  expect week_of(book, wren, rolls) == [0, 0, 0, 0, 0, 0, 0]
}

test "a replacement can be replaced in its turn" {
  var book = small_book()
  book.write(ending(sourdough, monday + 4, [(wren, rye)]), morning)
  expect affected_orders(book, rye, monday + 2).map(it => it.customer) == [wren]
  book.write(ending(rye, monday + 2, [(wren, rolls)]), morning)
  expect week_of(book, wren, rolls) == [0, 0, 0, 0, 8, 0, 0]
  expect current_products(book) == [rolls]
  expect products_on(book, monday + 3) == [sourdough, rolls]
}

test "paused, future and one-time orders are all affected" {
  var book = small_book()
  book.write(pause(lark, monday, monday + 99), morning)
  book.write(weekly(lark, rye, [1, 0, 0, 0, 0, 0, 0], first: monday + 40), morning)
  book.write(once(wren, rye, monday + 400, 5), morning)
  expect affected_orders(book, rye, monday + 2) == [
    Affected { customer: lark, week: [1, 0, 0, 0, 0, 0, 0], one_time_days: [] },
    Affected { customer: wren, week: empty_week, one_time_days: [monday + 400] },
  ]
  expect affected_orders(book, rye, monday + 401).size == 1
}

test "a switch waits for the slower dough" {
  :ending(switch) = ending(rolls, 0, [(lark, rye)]) else panic("that's an ending")
  expect earliest_switch(small_book(), switch, morning) == monday + 2
  expect earliest_switch(small_book(), Ending { ..switch, replacements: [] }, morning) == monday + 1
}

test "an ending can't overrule a cutoff" {
  var book = small_book()
  book.write(ending(sourdough, monday, [(lark, rolls)]), morning, overrules: true)
  expect week_of(book, lark, sourdough) == [1, 2, 0, 0, 0, 0, 0]
  expect week_of(book, lark, rolls) == [10, 10, 13, 14, 15, 26, 7]
}

test "an order that moved late is affected by its new product's ending" {
  var book = small_book()
  book.write(ending(sourdough, monday, [(wren, rolls)]), morning)
  expect affected_orders(book, rolls, monday + 1).map(it => it.customer) == [lark, wren]
}
