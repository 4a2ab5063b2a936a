// What's proved of the changes that are entered between a discontinuation and its switch.
import ./book { Book }
import ./days { Day, Stamp }
import ./entry { Cell, Ending, Weekly, WeeklyLine }
import ./makeup { Makeup }
import ./promises { Occasion }
import ./shares { Move, Share, patterned }

// A pattern for the replacement gave the whole number, and later ones of other breads don't alter
// it. quantities.stet says the same of a call.
pub proof fn a_whole_number_stays(at: Occasion, weekly: Weekly, cell: Cell) {
  spec makeup = at.book.makeup_in(cell, :delivered)

  require makeup.once.is_empty() and every line in weekly.lines { line.product != cell.product }
  require every share in makeup.usual[1..] { share.route.last()?.is_covered == true }

  claim at.after(:weekly(weekly), cell).quantity(cell.day) == at.before(cell).quantity(cell.day)

  spec after = makeup.with_pattern(weekly, cell.day, [])
  prove after.usual.size == makeup.usual.size and after.usual[0] == makeup.usual[0]
  prove every index in 1..after.usual.size {
    after.usual[index].is_covered() and makeup.usual[index].is_covered()
  }

  prove every weekday in 0..7 { after.on(weekday) == makeup.on(weekday) }
}

// It's proved for two breads that haven't replaced any other for this café, and for one line of a
// pattern. This one makes the calls itself, since adding two orders could overflow.
pub fn a_pattern_or_its_switch_may_come_first(
  at: Occasion,
  ending: Ending,
  line: WeeklyLine,
  cell: Cell,
) -> Bool {
  require ending.replacement_for(cell.customer) == cell.product and cell.product != ending.product
  require cell.day >= ending.from and line.starts_before(ending.from)
  require not at.is_started(cell) and not at.book.is_started(ending.product, cell.day, at.now)
  require at.book.makeup(cell).usual.size == 1
  require at.book.makeup(Cell { ..cell, product: ending.product }).usual.size == 1
  claim result

  weekly = Weekly { customer: cell.customer, lines: [line] }
  replaced = Cell { ..cell, product: ending.product }
  proof either_order(
    at.book.makeup(cell),
    at.book.makeup(replaced),
    weekly,
    line,
    ending.from,
    cell.day,
  )

  one = with_ending(with_pattern(at.book, weekly, at.now, cell, replaced), ending, at.now, cell)
  other = with_pattern(with_ending(at.book, ending, at.now, cell), weekly, at.now, cell, cell)
  one.quantity(cell.customer, cell.product, cell.day)
    == other.quantity(cell.customer, cell.product, cell.day)
}

// Each of these writes a change, and says what that does to the cells that are passed.
fn with_pattern(book: Book, weekly: Weekly, now: Stamp, cell: Cell, other: Cell) -> Book {
  claim result.products == book.products
  claim every it in [cell, other] {
    if it.customer == weekly.customer and not book.is_started(it.product, it.day, now) {
      result.makeup_in(it, :delivered)
        == book.makeup_in(it, :delivered).with_pattern(weekly, it.day, [])
    }
  }

  book.with_change(:weekly(weekly), now, "", false)
}

fn with_ending(book: Book, ending: Ending, now: Stamp, cell: Cell) -> Book {
  require ending.replacement_for(cell.customer) == cell.product and cell.day >= ending.from
  require [cell.product, ending.product].all(it => not book.is_started(it, cell.day, now))

  spec replaced = Cell { ..cell, product: ending.product }
  claim result.products == book.products
  claim result.makeup_in(cell, :delivered) == book.makeup_in(cell, :delivered)
    .plus(book.makeup_in(replaced, :delivered), ending.from, cell.day)

  _ = book.makeup(cell)
    .plus(book.makeup(Cell { ..cell, product: ending.product }), ending.from, cell.day)
  book.with_change(:ending(ending), now, "", false)
}

proof fn either_order(
  own: Makeup,
  ended: Makeup,
  weekly: Weekly,
  line: WeeklyLine,
  from: Day,
  day: Day,
) {
  require own.usual.size == 1 and ended.usual.size == 1 and own.product != ended.product
  require weekly.lines == [line] and line.starts_before(from)

  spec (new_own, new_ended) =
    (own.with_pattern(weekly, day, []), ended.with_pattern(weekly, day, []))
  spec (first, sum) = (new_own.plus(new_ended, from, day), own.plus(ended, from, day))
  spec second = sum.with_pattern(weekly, day, [])
  claim first.quantity(day) == second.quantity(day)

  alone(own, weekly, line, day)
  alone(ended, weekly, line, day)
  pairs_up(own, ended, from, day)
  pairs_up(new_own, new_ended, from, day)
  together(
    sum,
    own.usual[0],
    ended.usual[0],
    own.delivered(day)[0],
    ended.delivered(day)[0],
    weekly,
    line,
    from,
    day,
  )
  prove first.once.is_empty() == second.once.is_empty()
  prove first.usual == second.usual
  prove first.once.sum(share => share.quantity()) == second.once.sum(share => share.quantity())
}

// What a line does to a share that has come through no switch.
spec fn after_line(share: Share, line: WeeklyLine, day: Day) -> Share {
  is_applied = line.days.has(day)
    and line.product == share.product
    and share.once is none
    and not (line.keeps_later and share.starts_after(line.pattern_start()))
  if is_applied {
    Share { ..share, week: line.week, starts: line.pattern_start() }
  } else {
    share
  }
}

proof fn alone(makeup: Makeup, weekly: Weekly, line: WeeklyLine, day: Day) {
  require makeup.usual.size == 1 and weekly.lines == [line]

  spec after = makeup.with_pattern(weekly, day, [])
  claim after.usual == [after_line(makeup.usual[0], line, day)]
  claim after.once == makeup.once
  claim after.delivered(day)[0].quantity()
    == after_line(makeup.delivered(day)[0], line, day).quantity()
}

// These are just the two shares, of which the second has moved into the first.
spec fn is_pair(shares: [Share], own: Share, ended: Share, from: Day) -> Bool {
  own.route.is_empty()
    and ended.route.is_empty()
    and own.product != ended.product
    and shares == [own, Share { ..ended, route: [Move { into: own.product, from }] }]
}

proof fn pairs_up(own: Makeup, ended: Makeup, from: Day, day: Day) {
  require own.usual.size == 1 and ended.usual.size == 1 and own.product != ended.product

  spec sum = own.plus(ended, from, day)
  claim is_pair(sum.usual, own.usual[0], ended.usual[0], from)
  claim own.delivered(day)[0].product == own.product
    and ended.delivered(day)[0].product == ended.product
  claim sum.once.is_empty()
    or is_pair(sum.once, own.delivered(day)[0], ended.delivered(day)[0], from)
}

proof fn together(
  sum: Makeup,
  own: Share,
  ended: Share,
  own_day: Share,
  ended_day: Share,
  weekly: Weekly,
  line: WeeklyLine,
  from: Day,
  day: Day,
) {
  require is_pair(sum.usual, own, ended, from)
    and (sum.once.is_empty() or is_pair(sum.once, own_day, ended_day, from))
  require own_day.product == own.product and ended_day.product == ended.product
  require weekly.lines == [line] and line.starts_before(from)

  spec after = sum.with_pattern(weekly, day, [])
  claim is_pair(after.usual, after_line(own, line, day), after_line(ended, line, day), from)
  claim after.once.is_empty() == sum.once.is_empty()
  claim sum.once.is_empty()
    or is_pair(after.once, after_line(own_day, line, day), after_line(ended_day, line, day), from)

  if sum.follows(line, day) {
    paired(sum.usual, own, ended, line, from, day)
    if not sum.once.is_empty() {
      prove sum.carries_over(line)
      paired(sum.once, own_day, ended_day, line, from, day)
    }
  }
}

proof fn paired(shares: [Share], own: Share, ended: Share, line: WeeklyLine, from: Day, day: Day) {
  require is_pair(shares, own, ended, from) and line.starts_before(from) and line.days.has(day)
  claim is_pair(
    patterned(shares, [line]),
    after_line(own, line, day),
    after_line(ended, line, day),
    from,
  )
}
