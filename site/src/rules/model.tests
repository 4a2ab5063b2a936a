// Compares the book with a wall chart that has a box for every customer, product and day, and on
// which a change is simply chalked into each box that's still open, or whose quantity it leaves as
// it is. Its patterns are those of an earlier version, which didn't carry over, so it also shows
// that an old book keeps its quantities. switch_model.tests has the ones that do.
import ./book { Book }
import ./days { Stamp }
import ./endings
import ./entry { Change, CustomerId, Opening }
import ./fixtures
import ./product { Cutoff, ProductId, Recipe }
import ./review
import ./sheet { Sheet }

const days_charted = 24

type Who = Int where 0 <= it <= 1
type What = Int where 0 <= it <= 2
type Small = Int where 0 <= it <= 4

// Days are counted from yesterday, so that some changes are for the past.
type Call =
  | weekly(Who, What, Small, Small)
  | once(Who, What, Small, Small?)
  | pause(Who, Small, Small, Bool)
  | holiday(Small, Opening)
  | ending(What, Small, Who, Bool)

type Step = call(Call) | overrule(Call) | wait(Small) | revise(What, Small, Small)

// Twelve steps stay within the days that are charted.
type Steps = List<Step> where it.size <= 12

type Box {
  week: List<Int>,
  once: Int? = none,
  is_away: Bool = false,
  opening: Opening = :as_usual,
  has_ended: Bool = false,
}

// `started` has the quantities and the tray size that each batch had at its cutoff.
type Chart {
  hour: Int,
  lead_days: List<Int>,
  trays: List<Int>,
  boxes: Map<(Int, Int, Int), Box> = Map(),
  started: Map<(Int, Int), (Int, Int)> = Map(),
}

fn Chart.new() -> Chart {
  var chart = Chart { hour: fixtures.monday * 24 + 9, lead_days: [2, 1, 2], trays: [8, 12, 6] }
  for day in 0..days_charted {
    for who in 0..2 {
      for what in 0..3 {
        chart.boxes[(who, what, day)] = Box { week: [0, 0, 0, 0, 0, 0, 0] }
      }
    }

    chart.boxes[(0, 0, day)] = Box { week: [1, 2, 3, 4, 5, 6, 7] }
    chart.boxes[(0, 1, day)] = Box { week: [10, 10, 10, 10, 10, 20, 0] }
    chart.boxes[(1, 0, day)] = Box { week: [8, 8, 8, 8, 8, 0, 0] }
  }

  chart.start_doughs()
  chart
}

fn Chart.now(self) -> Stamp { Stamp { day: @hour / 24, minute: @hour % 24 * 60 } }

fn Chart.box(self, who: Int, what: Int, day: Int) -> Box {
  @boxes.get((who, what, day)) else panic("every box is charted")
}

fn Chart.quantity(self, who: Int, what: Int, day: Int) -> Int {
  box = @box(who, what, day)
  if box.has_ended { return 0 }
  if box.once is some(count) { return count }
  if box.is_away or box.opening == :closed { return 0 }
  if box.opening == :like_sunday { box.week[6] } else { box.week[(day + 3) % 7] }
}

fn Chart.total(self, what: Int, day: Int) -> Int {
  @quantity(0, what, day) + @quantity(1, what, day)
}

fn Chart.start_doughs(edit self) {
  for what in 0..3 {
    for day in 0..days_charted {
      if @hour >= (day - @lead_days[what]) * 24 + 12 and not @started.has((what, day)) {
        @started[(what, day)] = (@total(what, day), @trays[what])
      }
    }
  }
}

// An earlier version chalked nothing into a started box without an overrule.
fn Chart.chalk(edit self, call: Call, insists: Bool, is_old: Bool = false) {
  overrules = insists and call is not :ending(_, _, _, _)
  before = copy self
  today = @hour / 24
  for (who, what, day) in before.boxes.keys() {
    if not before.may_change(what, day, call is not :ending(_, _, _, _)) { continue }
    ahead = day - today + 1
    var box = before.box(who, what, day)
    match call {
      :weekly(customer, product, from, count) => if (customer, product) == (who, what)
          and ahead >= from {
        box.week = [count, 0, count, 1, count, 2, 3]
      }
      :once(customer, product, on, count) => if (customer, product, on) == (who, what, ahead) {
        box.once = count
      }
      :pause(customer, from, length, is_away) => if customer == who
          and from <= ahead <= from + length {
        box.is_away = is_away
        if is_away { box.once = none }
      }
      :holiday(on, opening) => if on == ahead {
        box.opening = opening
        if opening == :closed { box.once = none }
      }
      :ending(product, from, customer, is_replaced) => if ahead >= from {
        takes_over = is_replaced and who == customer and what == (product + 1) % 3
        if what == product { box = Box { week: [0, 0, 0, 0, 0, 0, 0], has_ended: true } }
        if takes_over and before.may_change(product, day, overrules) {
          ended = before.box(who, product, day)
          for weekday in 0..7 { box.week[weekday] += ended.week[weekday] }
          total = before.quantity(who, what, day) + before.quantity(who, product, day)
          is_alike =
            (box.is_away, box.opening, false) == (ended.is_away, ended.opening, ended.has_ended)
          if box.once is not none or ended.once is not none or not is_alike { box.once = total }
        }
      }
    }

    @boxes[(who, what, day)] = box
    is_listed = @quantity(who, what, day) != before.quantity(who, what, day)
    if (is_listed or is_old) and not before.may_change(what, day, overrules) {
      @boxes[(who, what, day)] = before.box(who, what, day)
    }
  }
}

fn Chart.may_change(self, what: Int, day: Int, overrules: Bool) -> Bool {
  not @started.has((what, day)) or (overrules and day >= @hour / 24)
}

fn change_for(call: Call, today: Int) -> Change {
  yesterday = today - 1
  match call {
    :weekly(who, what, from, count) => {
      fixtures.old_version_pattern(
        CustomerId(who),
        ProductId(what),
        [count, 0, count, 1, count, 2, 3],
        first: yesterday + from,
      )
    }
    :once(who, what, on, count) =>
      fixtures.once(CustomerId(who), ProductId(what), yesterday + on, count)
    :pause(who, from, length, is_away) => {
      fixtures.pause(CustomerId(who), yesterday + from, yesterday + from + length, is_away: is_away)
    }
    :holiday(on, opening) => fixtures.holiday(yesterday + on, yesterday + on, opening)
    :ending(what, from, who, is_replaced) => {
      swaps: List<(CustomerId, ProductId)> = if is_replaced {
        [(CustomerId(who), ProductId((what + 1) % 3))]
      } else {
        []
      }

      fixtures.ending(ProductId(what), yesterday + from, swaps)
    }
  }
}

// The review has to list just the quantities that overruling would alter in started batches.
fn check_review(book: Book, chart: Chart, call: Call) {
  var overruled = copy chart
  overruled.chalk(call, true)
  expected = chart.boxes.keys().filter(((who, what, day)) => {
    chart.started.has((what, day))
      and chart.quantity(who, what, day) != overruled.quantity(who, what, day)
  })

  late = review.late_batches(book, change_for(call, chart.now().day), chart.now())
  listed = late.flat_map(it => it.lines.map(line => (Int(line.customer), Int(it.product), it.day)))
  expect listed.sorted() == expected.sorted()
}

fn check_sheets(book: Book, chart: Chart) {
  for day in 0..days_charted {
    sheet = Sheet(book, day)
    for what, bake in sheet.bakes {
      for who in 0..2 {
        (line, box) = (sheet.deliveries[who].lines[what], chart.box(who, what, day))
        expect line.quantity == chart.quantity(who, what, day)

        // These are what a later overrule would uncover.
        expect (line.order.week[..], line.order.is_paused, line.order.opening)
          == (box.week[..], box.is_away, box.opening)
      }

      expect book.is_started(bake.product, day, chart.now()) == chart.started.has((what, day))
      planned = chart.started.get((what, day)) else (chart.total(what, day), chart.trays[what])
      expect (bake.at_cutoff.ordered, bake.at_cutoff.tray_size) == planned
    }
  }
}

// Nobody who is due a product is left out when it's to be discontinued.
fn check_affected(book: Book, chart: Chart) {
  for (who, what, day) in chart.boxes.keys() {
    from = book.product(ProductId(what)).first_open(chart.now())
    if day >= from and chart.quantity(who, what, day) > 0 {
      expect endings.affected_orders(book, ProductId(what), from).any(it => Int(it.customer) == who)
    }
  }
}

test "the book agrees with a wall chart" (steps: Steps, old_steps: Small) {
  set_time_limit(120s)
  var book = fixtures.small_book(), chart = Chart()
  for index, step in steps {
    now = chart.now()
    match step {
      :call(call) | :overrule(call) => {
        check_review(book, chart, call)
        book.write(change_for(call, now.day), now, overrules: step is :overrule(_))
        is_old = index < old_steps * old_steps
        if is_old { book = fixtures.from_an_earlier_version(book) }
        chart.chalk(call, step is :overrule(_), is_old: is_old)
      }
      :wait(length) => chart.hour += [1, 2, 3, 12, 24][length]
      :revise(what, days_before, tray) => {
        cutoff = Cutoff { days_before, minute: fixtures.noon }
        book.revise_product(
          ProductId(what),
          Recipe { name: "", shape: :tin, tray: tray + 1, cutoff },
          now,
        )
        (chart.lead_days[what], chart.trays[what]) = (days_before, tray + 1)
      }
    }

    chart.start_doughs()
  }

  check_sheets(book, chart)
  check_affected(book, chart)
}
