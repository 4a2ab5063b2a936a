import ./fixtures {
  holiday, lark, monday, morning, noon, old_version_pattern, once, pause, rolls, small_book,
  sourdough, week_of, wren,
}

test "a new weekly pattern begins with each product's first open day" {
  var book = small_book()
  book.write(old_version_pattern(lark, sourdough, [9, 9, 9, 9, 9, 9, 9]), morning)
  book.write(old_version_pattern(lark, rolls, [9, 9, 9, 9, 9, 9, 9]), morning)
  expect week_of(book, lark, sourdough) == [1, 2, 9, 9, 9, 9, 9]
  expect week_of(book, lark, rolls) == [10, 9, 9, 9, 9, 9, 9]
}

test "a one-time change is for one day, and can be taken back" {
  var book = small_book()
  book.write(once(lark, sourdough, monday + 3, 30), morning)
  expect week_of(book, lark, sourdough) == [1, 2, 3, 30, 5, 6, 7]
  expect week_of(book, lark, sourdough, first: monday + 7) == [1, 2, 3, 4, 5, 6, 7]
  book.write(once(lark, sourdough, monday + 3, none), morning)
  expect week_of(book, lark, sourdough) == [1, 2, 3, 4, 5, 6, 7]
}

test "a change at the cutoff is too late, unless the cutoff is overruled" {
  var book = small_book()
  change = once(lark, sourdough, monday + 2, 30)
  book.write(change, Stamp { day: monday, minute: noon })
  expect book.quantity(lark, sourdough, monday + 2) == 3
  expect book.order(lark, sourdough, monday + 2, reading: :asked).once == 30
  book.write(change, Stamp { day: monday, minute: noon }, overrules: true)
  expect book.quantity(lark, sourdough, monday + 2) == 30
  expect book.order(lark, sourdough, monday + 2, reading: :at_cutoff).once is none
}

test "a pause cancels earlier one-time changes, but not later ones" {
  var book = small_book()
  book.write(once(lark, sourdough, monday + 3, 30), morning)
  book.write(pause(lark, monday + 1, monday + 5), morning)
  book.write(once(lark, sourdough, monday + 4, 40), morning)
  expect week_of(book, lark, sourdough) == [1, 2, 0, 0, 40, 0, 7]
  expect week_of(book, lark, rolls) == [10, 0, 0, 0, 0, 0, 0]
  expect week_of(book, wren, sourdough) == [8, 8, 8, 8, 8, 0, 0]
}

test "resuming late brings no bread that was never started" {
  var book = small_book()
  book.write(pause(lark, monday, monday + 6), Stamp { day: 0, minute: 0 })
  book.write(pause(lark, monday, monday + 6, is_away: false), morning)
  expect week_of(book, lark, sourdough) == [0, 0, 3, 4, 5, 6, 7]
}

test "a holiday closes the bakery or brings Sunday's orders, but doesn't end a pause" {
  var book = small_book()
  book.write(holiday(monday + 2, monday + 2, :closed), morning)
  book.write(pause(lark, monday + 4, monday + 4), morning)
  book.write(holiday(monday + 3, monday + 4, :like_sunday), morning)
  expect week_of(book, lark, sourdough) == [1, 2, 0, 7, 0, 6, 7]
  expect week_of(book, wren, sourdough) == [8, 8, 0, 0, 0, 0, 0]
}

test "a pause covers a product that's added later" {
  var book = small_book()
  book.write(pause(lark, monday + 4, monday + 5), morning)
  buns = book.add_product(book.product(rolls).recipe)
  book.write(old_version_pattern(lark, buns, [1, 1, 1, 1, 1, 1, 1]), morning)
  expect week_of(book, lark, buns) == [0, 1, 1, 1, 0, 0, 1]
}

test "an entry can be undone until a cutoff passes" {
  var book = small_book()
  book.write(once(lark, sourdough, monday + 2, 30), morning)
  expect not book.undo(Stamp { day: monday, minute: noon })
  expect book.undo(Stamp { day: monday, minute: noon - 1 })
  expect book == small_book()
  book.write(once(lark, sourdough, monday + 1, 30), morning, overrules: true)
  expect not book.undo(morning)
}
