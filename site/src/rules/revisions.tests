import ./entry { Weekly }
import ./fixtures {
  ending, enter_pattern, holiday, lark, monday, morning, old_version_pattern, pattern, rolls,
  small_book, sourdough, week_of,
}

const ones: Week = [1, 1, 1, 1, 1, 1, 1]

test "a correction keeps a replacement that's on its way, even with the tick" {
  var book = small_book()
  book.write(ending(sourdough, monday + 7, [(lark, rolls)]), morning)
  expect enter_pattern(edit book, rolls, ones, monday, replaces_plans: each(false, true))
  expect week_of(book, lark, rolls) == [10, 1, 1, 1, 1, 1, 1]
  expect week_of(book, lark, rolls, first: monday + 7) == [2, 3, 4, 5, 6, 7, 8]
}

test "a whole number is a plan, even if it's the café's own number, and only the tick replaces it" {
  own: Week = [10, 10, 10, 10, 10, 20, 0]
  (replaces_plans, expected) =
    each((false, [10, 10, 10, 10, 10, 20, 0]), (true, [2, 3, 4, 5, 6, 7, 8]))
  var book = small_book()
  book.write(ending(sourdough, monday + 7, [(lark, rolls)]), morning)
  expect enter_pattern(edit book, rolls, own, monday + 14)
  expect revisions(book, lark, monday, morning)[1].plans
    == [Plan { from: monday + 14, week: own, is_whole: true }]
  expect enter_pattern(edit book, rolls, ones, monday + 2, replaces_plans: replaces_plans)
  expect week_of(book, lark, rolls, first: monday + 14) == expected
}

test "a line that an earlier version cut short at the switch isn't taken for a plan" {
  (product, expected) =
    each((sourdough, [11, 11, 11, 11, 11, 21, 1]), (rolls, [2, 3, 4, 5, 6, 7, 8]))
  var book = small_book()
  book.write(ending(sourdough, monday + 7, [(lark, rolls)]), morning)
  line = WeeklyLine {
    product,
    week: List.filled(7, 0),
    days: Span { first: monday + 2, last: monday + 6 },
  }

  book.write(:weekly(Weekly { customer: lark, lines: [line] }), morning)
  expect week_of(book, lark, rolls, first: monday + 7) == [11, 12, 13, 14, 15, 26, 7]
  expect enter_pattern(edit book, product, ones, monday + 3)
  expect week_of(book, lark, rolls, first: monday + 7) == expected
}

test "a pattern that's too late for the old bread can be in time for its replacement" {
  var book = small_book()
  book.write(ending(sourdough, monday + 2, [(lark, rolls)]), morning)
  evening = Stamp { day: monday, minute: 18 * 60 }
  expect enter_pattern(edit book, sourdough, ones, monday + 1, now: evening)
  expect week_of(book, lark, sourdough) == [1, 2, 0, 0, 0, 0, 0]
  expect week_of(book, lark, rolls) == [10, 10, 11, 11, 11, 21, 1]
  expect revisions(book, lark, monday + 1, evening).map(it => (it.asked_week, it.plans.size))[..2]
    == [(ones, 0), ([10, 10, 10, 10, 10, 20, 0], 0)]
}

test "the form never shows a whole number for a pattern that the old bread is added to" {
  var book = small_book()
  book.write(ending(rolls, monday + 2, [(lark, sourdough)]), morning)
  book.write(pattern(lark, sourdough, ones, monday + 2), morning)
  shown = revisions(book, lark, monday + 1, Stamp { day: monday, minute: 18 * 60 })[0]
  expect shown.asked_week == [1, 2, 3, 4, 5, 6, 7] and shown.plans.map(it => it.week) == [ones]
}

type Offset = Int where 0 <= it <= 6

test "changing one box asks for that number on its own days, and for nothing on any other" (
  earlier_starts: List<Offset>,
  festival: Offset,
  start: Offset,
  box: Offset,
) {
  var book = small_book()
  long_ago = Stamp { day: -10, minute: 0 }
  book.write(holiday(monday + festival, monday + festival, :like_sunday), long_ago)
  for index, offset in earlier_starts {
    book.write(
      old_version_pattern(lark, sourdough, List.filled(7, index), first: monday + offset),
      long_ago,
    )
  }

  (from, evening) = (monday + start, Stamp { day: monday, minute: 18 * 60 })
  shown = revisions(book, lark, from, evening)[0]
  var week = copy shown.asked_week
  week[box] = 9999
  lines = shown.lines_for(book, week, false)
  changed = book.with_change(:weekly(Weekly { customer: lark, lines }), evening, "", true)
  until = shown.plans.first()?.from else last_day
  for day in monday..monday + 14 {
    own_box = if day == monday + festival { 6 } else { (day - monday) % 7 }
    expect changed.quantity(lark, sourdough, day)
      == if own_box == box and from <= day < until {
        9999
      } else {
        book.quantity(lark, sourdough, day)
      }
  }
}

test "a number that was too late stays so, even if a Sunday holiday hides it from the next edit" {
  var book = small_book()
  tuesday = monday + 1
  expect enter_pattern(edit book, sourdough, [1, 30, 3, 4, 5, 6, 7], tuesday)
  book.write(holiday(tuesday, tuesday, :like_sunday), morning, overrules: true)
  expect enter_pattern(edit book, sourdough, [1, 30, 3, 4, 50, 6, 7], tuesday)
  book.write(holiday(tuesday, tuesday, :as_usual), morning, overrules: true)
  expect week_of(book, lark, sourdough) == [1, 2, 3, 4, 50, 6, 7]
}
