// Draws histories in which breads are discontinued ahead, and compares each with one that has to
// give the same deliveries.
import ./book { Book }
import ./entry { Change, Opening }
import ./fixtures {
  called_off, daily, ending, enter_pattern, holiday, lark, monday, morning, once, pause, rolls, rye,
  small_book, sourdough,
}
import ./product { ProductId }

// Every bread is still open on this day, and the others are counted from it.
const first = monday + 2
const days_compared = 18

type What = Int where 0 <= it <= 2
type Small = Int where 0 <= it <= 6

type Errand =
  | pattern(What, Small)
  | call(What, Small, Small?)
  | pause(Small, Bool)
  | holiday(Small, Opening)

type Errands = List<Errand> where it.size <= 6

// Sourdough is replaced by rolls. Rye may be too, or it may replace the rolls in their turn.
type Switches = one(Small) | two_into_one(Small, Small) | chain(Small, Small)

fn switch_days(switches: Switches) -> (Int, Int) {
  match switches {
    :one(day) => (first + 1 + day, first + 1 + day)
    :two_into_one(day, other) | :chain(day, other) => (first + 1 + day, first + 1 + other)
  }
}

fn endings_for(switches: Switches) -> List<Change> {
  (day, other) = switch_days(switches)
  own = ending(sourdough, day, [(lark, rolls)])
  match switches {
    :one(_) => [own]
    :two_into_one(_, _) => [own, ending(rye, other, [(lark, rolls)])]
    :chain(_, _) => [own, ending(rolls, other, [(lark, rye)])]
  }
}

// Its patterns start on `earliest` or later. No two of their sums are alike, since a pattern that
// only repeats the numbers before it isn't a plan.
fn run(edit book: Book, errands: [Errand], earliest: Int, scale: Int) {
  for index, errand in errands {
    match errand {
      :pattern(what, day) =>
        _ = enter_pattern(edit book, ProductId(what), daily(scale << index), earliest + day)
      :call(what, day, count) =>
        book.write(once(lark, ProductId(what), first + 3 + day, count), morning)
      :pause(day, is_away) =>
        book.write(pause(lark, first + 3 + day, first + 5 + day, is_away: is_away), morning)
      :holiday(day, opening) =>
        book.write(holiday(first + 3 + day, first + 4 + day, opening), morning)
    }
  }
}

fn deliveries(book: Book) -> List<List<Int>> {
  book.product_ids().map(product => {
    List.filled_by(days_compared, day => book.quantity(lark, product, monday + day))
  })
}

test "a pattern that starts before a switch gives the same, whichever was entered first" (
  earlier: Errands,
  switches: Switches,
  between: Errands,
  what: What,
  start: Small,
  boxes: List<Small>,
  tick: Bool,
) {
  set_time_limit(120s)
  product = if switches is :one(_) { ProductId(what % 2) } else { ProductId(what) }
  (day, other) = switch_days(switches)
  starts = min(first + start, min(day, other) - 1)

  // The tick would replace the patterns that were entered between, as it says.
  replaces_plans = tick and not between.any(it => it is :pattern(_, _))
  books = [true, false].map(is_pattern_first => {
    var book = small_book()
    run(edit book, earlier, first, 1000)
    for is_first_turn in [true, false] {
      if is_first_turn == is_pattern_first {
        _ = enter_pattern(
          edit book,
          product,
          daily(100),
          starts,
          boxes: boxes + [0],
          replaces_plans: replaces_plans,
        )
      } else {
        for change in endings_for(switches) { book.write(change, morning) }
        run(edit book, between, max(day, other), 1_000_000)
      }
    }

    book
  })

  expect deliveries(books[0]) == deliveries(books[1])
}

test "once a switch is called off, the orders are as if it had never been entered" (
  earlier: Errands,
  switches: Switches,
  since: Errands,
  is_first: Bool,
  after: Errands,
) {
  set_time_limit(120s)
  all = endings_for(switches)
  dropped = all[if is_first { 0 } else { all.size - 1 }]
  (day, other) = switch_days(switches)

  // A pattern from a switch on is the whole number, so it would have been typed differently.
  changes = since.filter(errand => {
    errand is not :pattern(_, start) or first + start < min(day, other)
  })

  books = [true, false].map(was_entered => {
    var book = small_book()
    run(edit book, earlier, first, 1000)
    for change in all {
      if was_entered or change != dropped { book.write(change, morning) }
    }

    run(edit book, changes, first, 1_000_000)
    if was_entered { book.write(called_off(dropped), morning) }
    run(edit book, after, first, 1_000_000_000)
    book
  })

  expect deliveries(books[0]) == deliveries(books[1])
}

test "a whole number stays when its switch is called off, with a later pattern beneath it" {
  var book = small_book()
  switch = ending(sourdough, first + 1, [(lark, rolls)])
  book.write(switch, morning)
  book.write(once(lark, rolls, first + 2, 50), morning)
  expect enter_pattern(edit book, rolls, daily(25), first + 3)
  expect enter_pattern(edit book, rolls, daily(3), first)
  :ending(ended) = switch else panic("that's an ending")
  expect whole_numbers(book, ended, lark) == [
    WholeNumber { product: rolls, day: first + 2, amount: :once(50) },
    WholeNumber { product: rolls, day: first + 3, amount: :weekly(List.filled(7, 25)) },
  ]
  book.write(called_off(switch), morning)
  expect deliveries(book).map(days => List.filled_by(8, at => days[at]))[..2]
    == [[1, 2, 3, 4, 5, 6, 7, 1], [10, 10, 3, 3, 50, 25, 25, 25]]
}
