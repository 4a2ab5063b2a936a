// A replacement's order is kept as a share for each bread that has gone into it, so that each can
// go on following the café's pattern of that bread.
import ./days { Day, Weekday }
import ./entry { Count, Week, WeeklyLine, empty_week }
import ./product { ProductId }

// A share has been part of `into` since the day `from`. It's covered while that bread's pattern is
// the whole number, and then adds nothing.
pub data Move { into: ProductId, from: Day, is_covered: Bool = false }

// `starts` is when its pattern did. `route` has a move for each switch that it has come through.
pub data Share {
  product: ProductId,
  week: Week = empty_week,
  starts: Day? = none,
  route: List<Move> = [],
  // On a day with a one-time change, it's `once`, or else the pattern's number for `weekday`.
  once: Count? = none,
  weekday: Weekday = 0,
}

pub fn Share.is_covered(self) -> Bool { @route.any(move => move.is_covered) }

pub fn Share.on(self, weekday: Weekday) -> Count {
  if @is_covered() { 0 } else { @week[weekday] }
}

pub fn Share.quantity(self) -> Count { @once else @on(@weekday) }

pub fn Share.starts_after(self, day: Day) -> Bool { @starts is some(start) and start > day }

// The day from which it's part of another bread's order, if it is.
pub fn Share.switch_day(self) -> Day? { @route.last()?.from }

// It can't reach the new bread before it has reached the old one.
fn Share.moved(self, into: ProductId, from: Day) -> Share {
  claim result.is_covered() == @is_covered()

  Share { ..self, route: @route + [Move { into, from: max(from, @switch_day() else from) }] }
}

// Whether it joins the line's bread after the line starts, and so is added on top of it.
pub fn Share.is_added_to(self, line: WeeklyLine) -> Bool {
  @route.any(move => move.into == line.product and line.starts_before(move.from))
}

// Whether the line's numbers are meant to stand for this share.
fn Share.is_within(self, line: WeeklyLine) -> Bool {
  @product == line.product
    or @route.any(move => move.into == line.product and not line.starts_before(move.from))
}

// A pattern gives way to a one-time change of any bread that it stands for.
fn Share.outranks(self, line: WeeklyLine) -> Bool {
  (@once is not none and @is_within(line))
    or (line.keeps_later and @product == line.product and @starts_after(line.pattern_start()))
}

fn Move.after(self, lines: [WeeklyLine]) -> Move {
  line = lines.first_where(it => it.product == @into) else return self
  Move { ..self, is_covered: not line.starts_before(@from) }
}

fn Share.after(self, lines: [WeeklyLine]) -> Share {
  route = @route.map(move => move.after(lines))
  line = lines.first_where(it => it.product == @product) else return Share { ..self, route }
  Share { ..self, route, week: line.week, starts: line.pattern_start() }
}

pub fn share_of(shares: [Share], product: ProductId?) -> read Share? {
  shares.first_where(share => share.product == product)
}

// The shares of a discontinued bread, as they join its replacement.
pub fn moved(shares: [Share], into: ProductId, from: Day) -> List<Share> {
  claim result.sum(share => share.quantity()) == shares.sum(share => share.quantity())
  claim every weekday in 0..7 {
    result.sum(share => share.on(weekday)) == shares.sum(share => share.on(weekday))
  }

  shares.map(share => share.moved(into, from))
}

// The shares after these lines of a new pattern.
pub fn patterned(shares: [Share], lines: [WeeklyLine]) -> List<Share> {
  applied = lines.filter(line => not shares.any(share => share.outranks(line)))
  shares.map(share => share.after(applied))
}
