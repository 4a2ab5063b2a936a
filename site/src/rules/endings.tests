import ./days { Span }
import ./entry { Weekly, WeeklyLine }
import ./fixtures {
  called_off, ending, lark, monday, morning, noon, old_version_pattern, once, pause, rolls, rye,
  small_book, sourdough, week_of, wren,
}
import ./phone_calls { once_change }

test "a replacement takes over the weekly pattern and the one-time changes" {
  var book = small_book()
  book.write(once(lark, sourdough, monday + 4, 50), morning)
  book.write(ending(sourdough, monday + 3, [(lark, rolls)]), morning)
  expect week_of(book, lark, sourdough) == [1, 2, 3, 0, 0, 0, 0]
  expect week_of(book, lark, rolls) == [10, 10, 10, 14, 60, 26, 7]
  expect week_of(book, lark, rolls, first: monday + 7) == [11, 12, 13, 14, 15, 26, 7]
  expect week_of(book, wren, sourdough) == [8, 8, 8, 0, 0, 0, 0]
  expect week_of(book, wren, rolls) == [0, 0, 0, 0, 0, 0, 0]
}

test "a replacement can be replaced in its turn" {
  var book = small_book()
  book.write(ending(sourdough, monday + 4, [(wren, rye)]), morning)
  expect affected_orders(book, rye, monday + 2).map(it => it.customer) == [wren]
  book.write(ending(rye, monday + 2, [(wren, rolls)]), morning)
  expect week_of(book, wren, rolls) == [0, 0, 0, 0, 8, 0, 0]
  expect current_products(book) == [rolls]
  expect products_on(book, monday + 3) == [sourdough, rolls]
}

test "paused, future and one-time orders are all affected" {
  var book = small_book()
  book.write(pause(lark, monday, monday + 99), morning)
  book.write(old_version_pattern(lark, rye, [1, 0, 0, 0, 0, 0, 0], first: monday + 40), morning)
  book.write(once(wren, rye, monday + 400, 5), morning)
  expect affected_orders(book, rye, monday + 2) == [
    Affected { customer: lark, week: [1, 0, 0, 0, 0, 0, 0], one_time_days: [] },
    Affected { customer: wren, week: empty_week, one_time_days: [monday + 400] },
  ]
  expect affected_orders(book, rye, monday + 401).size == 1
}

test "a switch waits for the slower dough" {
  :ending(switch) = ending(rolls, 0, [(lark, rye)]) else panic("that's an ending")
  expect earliest_switch(small_book(), switch, morning) == monday + 2
  expect earliest_switch(small_book(), Ending { ..switch, replacements: [] }, morning) == monday + 1
}

test "an ending can't overrule a cutoff" {
  var book = small_book()
  book.write(ending(sourdough, monday, [(lark, rolls)]), morning, overrules: true)
  expect week_of(book, lark, sourdough) == [1, 2, 0, 0, 0, 0, 0]
  expect week_of(book, lark, rolls) == [10, 10, 13, 14, 15, 26, 7]
}

test "an order that moved late is affected by its new product's ending" {
  var book = small_book()
  book.write(ending(sourdough, monday, [(wren, rolls)]), morning)
  expect affected_orders(book, rolls, monday + 1).map(it => it.customer) == [lark, wren]
}

fn can_keep(book: Book, product: ProductId, day: Day, minute: Int) -> Bool {
  can_call_off(book, ending_of(book, product) else panic("it has one"), Stamp { day, minute })
}

test "an ending can be called off until the earliest cutoff of its first day" {
  (product, replacement, closes_on) = each<(ProductId, ProductId?, Day)>(
    (rolls, none, monday + 6),
    (rolls, rye, monday + 5),
    (sourdough, rolls, monday + 5),
  )
  var book = small_book()
  swaps: List<(CustomerId, ProductId)> = if replacement is some(it) { [(lark, it)] } else { [] }
  book.write(ending(product, monday + 7, swaps), morning)
  expect can_keep(book, product, closes_on, noon - 1)
  expect not can_keep(book, product, closes_on, noon)
}

test "the cutoff of a replacement's replacement can stop an ending from being called off" {
  (takes_over, is_allowed) = each((monday + 3, false), (monday + 7, false), (monday + 8, true))
  var book = small_book()
  buns = book.add_product(book.product(rolls).recipe)
  book.write(ending(rolls, monday + 7, [(lark, buns)]), morning)
  book.write(ending(buns, takes_over, [(lark, rye)]), morning)
  expect can_keep(book, rolls, monday + 5, noon - 1)
  expect can_keep(book, rolls, monday + 5, noon) == is_allowed
}

test "an ending is called off once, and the same one can then be entered again" {
  var book = small_book()
  switch = ending(sourdough, monday + 3, [(lark, rolls)])
  for _ in 0..40 {
    book.write(switch, morning)
    expect week_of(book, lark, rolls) == [10, 10, 10, 14, 15, 26, 7]
    first = ending_of(book, sourdough) else panic("it has one")
    book.write(called_off(switch), morning)
    expect week_of(book, lark, rolls) == [10, 10, 10, 10, 10, 20, 0]
    expect current_products(book).size == 3 and not can_call_off(book, first, morning)
  }
}

test "a pattern that an earlier version cut short at the switch goes on once that's called off" {
  var book = small_book()
  switch = ending(sourdough, monday + 4, [(lark, rolls)])
  book.write(old_version_pattern(lark, sourdough, List.filled(7, 50), first: monday + 6), morning)
  book.write(switch, morning)
  days = Span { first: monday + 2, last: monday + 3 }
  lines = [sourdough, rolls].map(product => WeeklyLine { product, week: List.filled(7, 0), days })
  book.write(:weekly(Weekly { customer: lark, lines }), morning)
  expect week_of(book, lark, rolls) == [10, 10, 0, 0, 15, 26, 50]
  book.write(called_off(switch), morning)
  expect week_of(book, lark, sourdough) == [1, 2, 0, 0, 0, 0, 50]
  expect week_of(book, lark, rolls) == [10, 10, 0, 0, 0, 0, 0]
}

test "a one-time change that was taken back under the replacement's name doesn't return" {
  var book = small_book()
  switch = ending(sourdough, monday + 3, [(lark, rolls)])
  book.write(once(lark, sourdough, monday + 4, 50), morning)
  book.write(switch, morning)
  book.write(once_change(book, lark, monday + 4, [(rolls, 15)]) else panic("it was 60"), morning)
  book.write(called_off(switch), morning)
  expect [sourdough, rolls].map(it => book.quantity(lark, it, monday + 4)) == [5, 10]
}
