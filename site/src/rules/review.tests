import ./fixtures { noon }
import ./fixtures {
  ending, holiday, lark, monday, morning, once, rolls, small_book, sourdough, wren,
}

test "a change that's in time has nothing late" {
  expect late_batches(small_book(), once(lark, sourdough, monday + 2, 30), morning) == []
}

test "a late change says what it would do to the trays" {
  expect late_batches(small_book(), once(lark, sourdough, monday + 1, 9), morning) == [
    LateBatch {
      product: sourdough,
      day: monday + 1,
      lines: [LateLine { customer: lark, started: 2, asked: 9 }],
      started: Batch(10, 8),
      asked: Batch(17, 8),
    },
  ]
}

test "a closing is late for each started batch, and never for the past" {
  late = late_batches(small_book(), holiday(monday - 3, monday + 5, :closed), morning)
  expect late.map(it => (it.day - monday, it.product, it.lines.map(line => line.customer)))
    == [(0, sourdough, [lark, wren]), (0, rolls, [lark]), (1, sourdough, [lark, wren])]
}

test "nothing is written if a cutoff has passed since the review" {
  for change in [
    once(lark, sourdough, monday + 2, 30),
    ending(rolls, monday + 2, [(lark, sourdough)]),
  ] {
    var book = small_book()
    request = Request {
      change,
      note: "",
      shown: late_batches(book, change, morning),
      overrules: false,
    }

    expect not write_as_shown(edit book, request, Stamp { day: monday, minute: noon })
    expect book == small_book()
    expect write_as_shown(edit book, request, Stamp { day: monday, minute: noon - 1 })
  }
}
