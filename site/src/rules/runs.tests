import json

type Small = Int where 0 <= it <= 2

// Each is a day, a bread, a kind, the pieces, a price and whether there's a note.
test "any statement's lines come back as they were, through JSON too" (
  drawn: List<(u8, Small, Kind, i8, Small, Bool)>,
) {
  lines = drawn.filter(it => it.3 != 0).map(((day, bread, kind, pieces, price, has_note)) => {
    note = if has_note { "Burnt" } else { "" }
    StatementLine {
      day: day % 40,
      product: ProductId(bread),
      kind,
      pieces,
      price: Price.units(price),
      note,
    }
  })

  statement = Map.of(lines, line => (line.place(), line)).values().sorted_by(line => line.place())
  saved = json.encode(runs_of(statement) else panic("each has a price"))
  expect lines_of(json.decode<List<Run>>(saved)) == statement
}

fn run_of(counts: [Count]) -> Run {
  heading = Heading {
    product: ProductId(2),
    kind: :delivered,
    price: 1.45,
    note: "",
    is_off: false,
  }

  Run { heading, first: 100, packed: pack(counts) }
}

test "counts that often repeat come back from a run as they were" (drawn: List<Small>) {
  run = run_of(drawn.map(it => it))
  expect run.counts() == drawn.map(it => it) and run.last() == 99 + drawn.size
}

test "a standing order takes little more room than its week" {
  var counts = List.filled_by(31, day => Count([6, 6, 6, 6, 8, 12, 0][day % 7]))
  counts[16] = 45
  expect json.encode([run_of(counts)])
    == `[[2,"delivered",1.45,"",false,100,[6,6,6,6,8,12,-10,45,-6,6,-7]]]`
}

test "a line with no price can't be saved" {
  line = StatementLine { day: 0, product: ProductId(0), kind: :delivered, pieces: 1, price: none }
  expect runs_of([line]) is none
}
