import ./entry { Weekly }
import ./fixtures { ending, lark, monday, morning, once, rolls, small_book, sourdough, week_of }
import ./fixtures { holiday, weekly }

const ones: Week = [1, 1, 1, 1, 1, 1, 1]

test "a pattern leaves out one-time changes, and lists what's planned" {
  var book = small_book()
  book.write(once(lark, sourdough, monday + 2, 99), morning)
  book.write(weekly(lark, sourdough, ones, first: monday + 14), morning)
  found = patterns(book, lark, monday, morning)[0]
  expect found.week == [1, 2, 3, 4, 5, 6, 7]
  expect found.later == [Planned { from: monday + 14, week: ones }]
}

test "a correction keeps a replacement that's on its way, unless it's told not to" {
  for (replaces_later, expected) in [
    (false, [11, 12, 13, 14, 15, 26, 7]),
    (true, [1, 1, 1, 1, 1, 1, 1]),
  ] {
    var book = small_book()
    book.write(ending(sourdough, monday + 7, [(lark, rolls)]), morning)
    lines = patterns(book, lark, monday, morning)[1].lines_for(book, ones, monday, replaces_later)
    book.write(:weekly(Weekly { customer: lark, lines }), morning)
    expect week_of(book, lark, rolls) == [10, 1, 1, 1, 1, 1, 1]
    expect week_of(book, lark, rolls, first: monday + 7) == expected
  }
}

type Offset = Int where 0 <= it <= 6

test "changing one box asks for that number on its own days, and for nothing on any other" (
  earlier_starts: List<Offset>,
  festival: Offset,
  start: Offset,
  box: Offset,
) {
  var book = small_book()
  long_ago = Stamp { day: -10, minute: 0 }
  book.write(holiday(monday + festival, monday + festival, :like_sunday), long_ago)
  for index, offset in earlier_starts {
    book.write(weekly(lark, sourdough, List.filled(7, index), first: monday + offset), long_ago)
  }

  (from, evening) = (monday + start, Stamp { day: monday, minute: 18 * 60 })
  shown = patterns(book, lark, from, evening)[0]
  var week = copy shown.week
  week[box] = 9999
  lines = shown.lines_for(book, week, from, false)
  changed = book.with_change(:weekly(Weekly { customer: lark, lines }), evening, "", true)
  until = shown.later.first()?.from else last_day
  for day in monday..monday + 14 {
    own_box = if day == monday + festival { 6 } else { (day - monday) % 7 }
    expect changed.quantity(lark, sourdough, day)
      == if own_box == box and from <= day < until {
        9999
      } else {
        book.quantity(lark, sourdough, day)
      }
  }
}
