// How an issued statement's lines are saved. Two years can have over 400,000 of them, and the
// browser has room for about 5 MB.
import ./days { Day }
import ./entry { Count }
import ./money { Price }
import ./product { ProductId }
import ./statements { Kind, StatementLine }

// What a run's lines have in common. With `is_off`, their pieces are taken off the bill.
pub data Heading { product: ProductId, kind: Kind, price: Price, note: Text, is_off: Bool }

// `packed` has the pieces for each day from `first` on, and 0 where there's no line. A negative
// number in it stands for that many days that each have the same as a week before.
pub data Run { heading: Heading, first: Day, packed: List<Int> }

// The fields' names would take more room than their values.
pub Run is StandIn {
  fn stand_in(self) -> (ProductId, Kind, Price, Text, Bool, Day, List<Int>) {
    Heading { product, kind, price, note, is_off } = @heading
    (product, kind, price, note, is_off, @first, @packed)
  }

  fn from_stand_in(take saved: (ProductId, Kind, Price, Text, Bool, Day, List<Int>)) -> Run? {
    (product, kind, price, note, is_off, first, packed) = saved
    Run { heading: Heading { product, kind, price, note, is_off }, first, packed }
  }
}

fn week_before(counts: [Count], at: Size) -> Count {
  if at < 7 { 0 } else { counts[at - 7] }
}

fn pack(counts: [Count]) -> List<Int> {
  var packed = List<Int>()
  for at, count in counts {
    if count != week_before(counts, at) {
      packed.push(count)
    } else if packed.last() is some(last) and last < 0 {
      packed[packed.size - 1] -= 1
    } else {
      packed.push(-1)
    }
  }

  packed
}

pub fn Run.counts(self) -> List<Count> {
  var counts = List<Count>()
  for number in @packed {
    if number >= 0 {
      counts.push(number)
    } else {
      for _ in number..0 { counts.push(week_before(counts, counts.size)) }
    }
  }

  counts
}

pub fn Run.last(self) -> Day {
  @first + @packed.sum(number => if number < 0 { -number } else { 1 }) - 1
}

// The lines have to be in a statement's order. It's none if one has no price.
pub fn runs_of(lines: [StatementLine]) -> List<Run>? {
  var found = Map<Heading, (Day, List<Count>)>()
  for StatementLine { day, product, kind, pieces, price, note } in lines {
    heading = Heading { product, kind, price: try price, note, is_off: pieces < 0 }
    edit run = found.get_or_insert(heading, (day, []))
    run.1.grow_by(day - run.0 - run.1.size, 0)
    run.1.push(pieces.abs())
  }

  found.map((heading, (first, counts)) => Run { heading, first, packed: pack(counts) })
}

pub fn lines_of(runs: [Run]) -> List<StatementLine> {
  var lines = List<StatementLine>()
  for run in runs {
    Heading { product, kind, price, note, is_off } = run.heading
    for offset, count in run.counts() {
      if count == 0 { continue }
      pieces = if is_off { -count } else { count }
      lines.push(StatementLine { day: run.first + offset, product, kind, pieces, price, note })
    }
  }

  lines.sort_by(line => line.place())
  lines
}
