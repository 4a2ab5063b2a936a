import ./fixtures {
  daily, ending, lark, monday, morning, old_version_pattern, once, pattern, rolls, rye, small_book,
  sourdough, week_of, wren,
}

test "a pattern of either bread carries over, but only for a café with a replacement" {
  var book = small_book()
  book.write(ending(sourdough, monday + 4, [(lark, rolls)]), morning)
  for customer in [lark, wren] {
    book.write(pattern(customer, sourdough, daily(30), monday + 2), morning)
  }

  expect week_of(book, lark, rolls) == [10, 10, 10, 10, 40, 50, 30]
  expect week_of(book, wren, rolls) == daily(0)
  expect week_of(book, wren, sourdough) == [8, 8, 30, 30, 0, 0, 0]
  book.write(pattern(lark, rolls, daily(1), monday + 3), morning)
  expect week_of(book, lark, rolls) == [10, 10, 10, 1, 31, 31, 31]
}

test "a call or a pattern from the switch on is the whole number, and stays" {
  var book = small_book()
  book.write(ending(sourdough, monday + 3, [(lark, rolls)]), morning)
  book.write(once(lark, rolls, monday + 3, 50), morning)
  book.write(pattern(lark, rolls, daily(25), monday + 5), morning)
  book.write(pattern(lark, sourdough, daily(100), monday + 2), morning)
  expect week_of(book, lark, rolls) == [10, 10, 10, 50, 110, 25, 25]
}

test "a pattern between two switches stands for the first bread, and the second is added" {
  (first, second) = each(
    (ending(rye, monday + 2, [(lark, rolls)]), ending(sourdough, monday + 5, [(lark, rolls)])),
    (ending(sourdough, monday + 5, [(lark, rolls)]), ending(rye, monday + 2, [(lark, rolls)])),
    (ending(sourdough, monday + 5, [(lark, rye)]), ending(rye, monday + 2, [(lark, rolls)])),
  )
  var book = small_book()
  book.write(pattern(lark, rye, daily(100), monday + 2), morning)
  for change in [first, second] { book.write(change, morning) }
  book.write(pattern(lark, rolls, daily(20), monday + 3), morning)
  expect week_of(book, lark, rolls) == [10, 10, 110, 20, 20, 26, 27]
}

test "a pattern that was saved before they carried over still doesn't" {
  var book = small_book()
  book.write(ending(sourdough, monday + 4, [(lark, rolls)]), morning)
  book.write(old_version_pattern(lark, sourdough, daily(0), first: monday + 2), morning)
  expect week_of(book, lark, rolls) == [10, 10, 10, 10, 15, 26, 7]
  book.write(old_version_pattern(lark, rolls, daily(1), first: monday + 2), morning)
  expect week_of(book, lark, rolls) == [10, 10, 1, 1, 1, 1, 1]
}
