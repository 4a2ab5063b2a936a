import ./entry { Weekly }
import ./fixtures { ending, lark, monday, morning, once, rolls, small_book, sourdough, week_of }
import ./fixtures { weekly }

const ones: Week = [1, 1, 1, 1, 1, 1, 1]

test "a pattern leaves out one-time changes, and lists what's planned" {
  var book = small_book()
  book.write(once(lark, sourdough, monday + 2, 99), morning)
  book.write(weekly(lark, sourdough, ones, first: monday + 14), morning)
  found = patterns(book, lark, monday, morning)[0]
  expect found.week == [1, 2, 3, 4, 5, 6, 7]
  expect found.later == [Planned { from: monday + 14, week: ones }]
}

test "a correction keeps a replacement that's on its way, unless it's told not to" {
  for (replaces_later, expected) in [
    (false, [11, 12, 13, 14, 15, 26, 7]),
    (true, [1, 1, 1, 1, 1, 1, 1]),
  ] {
    var book = small_book()
    book.write(ending(sourdough, monday + 7, [(lark, rolls)]), morning)
    line = patterns(book, lark, monday, morning)[1].line_for(ones, monday, replaces_later)
    book.write(:weekly(Weekly { customer: lark, lines: [line] }), morning)
    expect week_of(book, lark, rolls) == [10, 1, 1, 1, 1, 1, 1]
    expect week_of(book, lark, rolls, first: monday + 7) == expected
  }
}
