import ./days { Stamp }
import ./fixtures {
  ending, lark, monday, morning, old_version_pattern, once, pause, rolls, small_book, sourdough,
}

fn outline(book: Book, cell: Cell) -> List<(Timing, Int)> {
  story(book, cell).map(step => (step.timing, step.after))
}

test "a story has the entries that matter, and ends with what's delivered" {
  var book = small_book()
  cell = Cell { customer: lark, product: sourdough, day: monday + 1 }
  book.write(once(lark, rolls, cell.day, 99), morning)
  book.write(pause(lark, monday, monday + 3), morning)
  book.write(once(lark, sourdough, cell.day, 5), morning, overrules: true)
  expect outline(book, cell) == [(:in_time, 2), (:too_late, 2), (:overruled, 5)]
}

test "a replaced pattern is left out, and a replacement is told" {
  var book = small_book()
  book.write(old_version_pattern(lark, rolls, [3, 3, 3, 3, 3, 3, 3]), morning)
  book.write(ending(sourdough, monday + 2, [(lark, rolls)]), morning)
  cell = Cell { customer: lark, product: rolls, day: monday + 3 }
  expect outline(book, cell) == [(:in_time, 3), (:in_time, 7)]
}

test "an entry from after the day is told only if it counts, as for a bread that was added later" {
  var book = small_book()
  book.write(pause(lark, monday + 3, monday + 9), Stamp { day: monday + 4, minute: 0 })
  expect outline(book, Cell { customer: lark, product: rolls, day: monday + 3 }) == [(:in_time, 10)]

  // The book has been set back since.
  buns = book.add_product(book.product(rolls).recipe)
  book.write(old_version_pattern(lark, buns, [3, 3, 3, 3, 3, 3, 3]), morning)
  expect outline(book, Cell { customer: lark, product: buns, day: monday + 3 })
    == [(:in_time, 0), (:in_time, 0)]
}
