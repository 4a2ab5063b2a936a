import json
import time { YearMonth }
import ./amendments { amend }
import ./book { Customer }
import ./fixtures { credited, february, january, lark, march, monday, morning, once, priced }
import ./fixtures { priced_book, rolls, rye, sourdough, wren }
import ./money { Usd }
import ./months { bills_for }
import ./our_details { Details }
import ./soundness { is_sound }

fn on(day: Day) -> Stamp { Stamp { day, minute: 0 } }

fn issue(edit book: Book, month: YearMonth, today: Day) -> Bool {
  amend(
    edit book,
    :billing(:issue(numbered(book, draft(book, month, today), today)), ""),
    on(today),
  )
}

test "a month is issued once it's over, and then only the next one can be" {
  var book = priced_book()
  expect not issue(edit book, january, 30)
  expect issue(edit book, january, 31)
  expect not issue(edit book, january, 31)
  expect not issue(edit book, march, 100)
  expect issue(edit book, february, 100) and issue(edit book, march, 100)
  expect [january, february, march].map(it => bills_for(book, it, 100).number(wren)) == [2, 4, 6]
}

test "the months before the first are never billed or credited" {
  var book = priced_book()
  expect issue(edit book, february, 100)
  expect not issue(edit book, january, 100) and bills_for(book, january, 100).statements == []
  expect not amend(edit book, :billing(credited(lark, rolls, 30, 1), "Burnt"), on(100))
  expect amend(edit book, :billing(credited(lark, rolls, 32, 1), "Burnt"), on(100))
}

test "a month with no statements takes its turn, and no numbers" {
  var book = priced_book()
  expect issue(edit book, YearMonth { year: 1969, month: 12 }, 31) and issue(edit book, january, 31)
  expect bills_for(book, january, 31).number(lark) == 1
}

test "what's issued has to be the draft as it is now" {
  var book = priced_book()
  shown = numbered(book, draft(book, january, 31), 31)
  expect not amend(edit book, :billing(:issue(Issue { ..shown, first_number: 2 }), ""), on(31))
  for issued_on in [none, some(30), some(32)] {
    expect not amend(edit book, :billing(:issue(Issue { ..shown, issued_on }), ""), on(31))
  }

  for change in [priced(none, rolls, monday, 0.55), once(lark, rye, monday + 5, 1)] {
    var changed = book.with_change(change, morning, "", false)
    expect not amend(edit changed, :billing(:issue(shown), ""), on(31))
  }

  expect amend(edit book, :details(Details { how_to_pay: "Another bank" }), on(31))
  expect not amend(edit book, :billing(:issue(shown), ""), on(31))
}

test "an issued month reads as its draft did, whatever follows, and can't be undone" {
  var book = priced_book()
  expect amend(edit book, :billing(credited(lark, rolls, monday, 3), "Burnt"), on(31))
  expected = Bills { ..draft(book, january, 31), first_number: 1, issued_on: 31 }
  expect issue(edit book, january, 31)
  expect amend(edit book, :customer(lark, Customer { name: "Zebra", address: "Elsewhere" }), on(31))
  expect amend(edit book, :billing(priced(none, sourdough, 0, 9.00), ""), on(31))
  expect amend(edit book, :undo(book.entries.last()), on(31))
  expect not amend(edit book, :undo(book.entries.last()), on(31))
  expect bills_for(json.decode<Book>(json.encode(book)), january, 40) == expected
}

test "issued pieces that lose their price are flagged, and hold up the next month" {
  var book = priced_book()
  book.write(once(lark, rye, monday + 5, 4), morning)
  book.write(priced(lark, rye, 0, 3.00), morning)
  expect issue(edit book, january, 31)
  expect amend(edit book, :billing(priced(lark, rye, monday, none), ""), on(31))
  bills = draft(book, february, 100)
  expect bills.statements[0].corrections().map(it => (it.pieces, it.price))
    == [(-4, 3.00), (4, none)]
  expect issue_problem(book, bills, 100) == :unpriced
}

test "a day that has been corrected once is corrected from what that left" {
  var book = priced_book()
  expect amend(edit book, :billing(priced(none, sourdough, 20, 3.00), ""), on(31))
  expect issue(edit book, january, 31)
  for (month, price) in [(february, Usd.units(400)), (march, Usd.units(500))] {
    for from in [0, 20] {
      expect amend(edit book, :billing(priced(none, sourdough, from, price), ""), on(100))
    }

    if month == february { expect issue(edit book, february, 100) }
  }

  corrections = draft(book, march, 100).statements[1].corrections()
  expect corrections.filter(it => it.day == 21).map(it => (it.pieces, it.price))
    == [(-8, 4.00), (8, 5.00)]
}

test "a saved issue with an unknown id or a wild number isn't sound" {
  var book = priced_book()
  expect issue(edit book, january, 31) and is_sound(book)
  (sound, damaged) = each(
    (`"first_number":1`, `"first_number":0`),
    (`"issued_on":31`, `"issued_on":9000000`),
    (`"customer":1,"name"`, `"customer":2,"name"`),
    (`[1,"delivered"`, `[3,"delivered"`),
    (`false,0,[4,`, `false,1,[4,`),
    (`false,0,[4,`, `false,-9000000,[4,`),
    (`false,0,[4,`, `false,0,[4000000000,`),
  )
  expect not is_sound(json.decode<Book>(json.encode(book).replace(sound, damaged)))
}
