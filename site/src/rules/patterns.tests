import ./fixtures { lark, monday, morning, old_version_pattern, once, small_book, sourdough }

const ones: Week = [1, 1, 1, 1, 1, 1, 1]

test "a pattern leaves out one-time changes, and lists what's planned" {
  var book = small_book()
  book.write(once(lark, sourdough, monday + 2, 99), morning)
  book.write(old_version_pattern(lark, sourdough, ones, first: monday + 14), morning)
  found = patterns(book, lark, monday, morning)[0]
  expect found.delivered_week == [1, 2, 3, 4, 5, 6, 7]
  expect found.changes == [WeekChange { from: monday + 14, week: ones }]
}
