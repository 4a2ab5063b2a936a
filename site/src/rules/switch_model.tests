// Compares the book with a wall chart of one café's sourdough and rolls, one of which may be
// discontinued for the other. Each change goes the way that a form's does, as the days pass.
import ./amendments { amend }
import ./book { Book }
import ./days { Stamp }
import ./endings
import ./entry { Change, Weekly }
import ./fixtures { lark, monday }
import ./product { ProductId }
import ./review { Request, late_batches }
import ./revisions { revisions }

const days_charted = 24

type What = Int where 0 <= it <= 1
type Small = Int where 0 <= it <= 4

// Days are counted from today. A pattern has one number in every box, and replaces later plans.
type Action = pattern(What, Small) | call(What, Small) | discontinue(What, Small) | keep
type Step = act(Action, overrules: Bool) | wait(Small)

// Twelve steps stay within the days that are charted.
type Steps = List<Step> where it.size <= 12

// What has been ordered of a bread itself, and the whole numbers that it has as a replacement.
type Box { usual: Int, once: Int? = none, whole_usual: Int? = none, whole_once: Int? = none }

type Switch { ended: Int, from: Int }
type Chart { hour: Int, boxes: List<List<Box>>, switch: Switch? = none }

fn Chart.new() -> Chart {
  weeks = [[1, 2, 3, 4, 5, 6, 7], [10, 10, 10, 10, 10, 20, 0]]
  boxes = weeks.map(week => List.filled_by(days_charted, day => Box { usual: week[(day + 3) % 7] }))
  Chart { hour: monday * 24 + 9, boxes }
}

fn Chart.today(self) -> Int { @hour / 24 }

fn Chart.is_started(self, what: Int, day: Int) -> Bool { @hour >= (day - 2 + what) * 24 + 12 }

fn Chart.is_open_for_both(self, day: Int) -> Bool { [0, 1].all(what => not @is_started(what, day)) }

// The bread that goes out for this one.
fn Chart.baked(self, what: Int, day: Int) -> Int {
  if @switch is some(switch) and day >= switch.from { 1 - switch.ended } else { what }
}

fn Chart.quantity(self, what: Int, day: Int) -> Int {
  (own, other) = (@boxes[what][day], @boxes[1 - what][day])
  if @baked(what, day) != what { return 0 }
  if @baked(1 - what, day) != what { return own.once else own.usual }
  sum = (own.once else own.usual) + (other.once else other.usual)
  is_one_time = own.once is not none or other.once is not none
  own.whole_once else (if is_one_time { sum } else { own.whole_usual else sum })
}

// Returns false if the office can't do that.
fn Chart.chalk(edit self, action: Action, count: Int, overrules: Bool) -> Bool {
  match action {
    :pattern(what, ahead) | :call(what, ahead) => {
      first = @today() + ahead
      if @baked(what, first) != what { return false }
      is_whole = @baked(1 - what, first) == what
      for day in first..(if action is :call(_, _) { first + 1 } else { days_charted }) {
        if @is_started(@baked(what, day), day) and not overrules { continue }
        edit box = @boxes[what][day]
        match (action, is_whole) {
          (:call(_, _), true) => box.whole_once = count
          (:call(_, _), false) => box.once = count
          (_, true) => box.whole_usual = count
          (_, false) => (box.usual, box.whole_usual) = (count, none)
        }
      }
    }
    :discontinue(what, ahead) => {
      if @switch is not none or not @is_open_for_both(@today() + ahead) { return false }
      @switch = Switch { ended: what, from: @today() + ahead }
    }
    :keep => {
      if @switch is not some(switch) or not @is_open_for_both(switch.from) { return false }
      for edit box in @boxes[1 - switch.ended] {
        once = if box.whole_once is none { box.once } else { box.whole_once }
        box = Box { usual: box.whole_usual else box.usual, once }
      }

      @switch = none
    }
  }

  true
}

// It's none if the page wouldn't offer it.
fn change_for(book: Book, action: Action, count: Int, now: Stamp) -> Change? {
  switch = endings.standing(book).first()
  match action {
    :pattern(what, ahead) => {
      rows = revisions(book, lark, now.day + ahead, now)
      row = try rows.first_where(it => it.product == ProductId(what))
      :weekly(Weekly { customer: lark, lines: row.lines_for(book, List.filled(7, count), true) })
    }
    :call(what, ahead) => {
      if not endings.products_on(book, now.day + ahead).has(ProductId(what)) { return none }
      fixtures.once(lark, ProductId(what), now.day + ahead, count)
    }
    :discontinue(what, ahead) => {
      if switch is not none { return none }
      fixtures.ending(ProductId(what), now.day + ahead, [(lark, ProductId(1 - what))])
    }
    :keep => :called_off(try switch)
  }
}

test "a switch agrees with a wall chart" (first: What, ahead: Small, steps: Steps) {
  set_time_limit(120s)
  var book = fixtures.small_book(), chart = Chart()
  for index, step in [Step.act(:discontinue(first, ahead), false)] + steps {
    :act(action, overrules) = step else {
      if step is :wait(length) { chart.hour += [1, 2, 3, 12, 24][length] }
      continue
    }

    // It's no sum of earlier numbers, so the form sees a change in every box.
    count = 1000 + 50 * index
    now = Stamp { day: chart.today(), minute: chart.hour % 24 * 60 }
    was = copy chart
    var insisted = copy chart
    _ = insisted.chalk(action, count, true)
    is_allowed = chart.chalk(action, count, overrules)
    change = change_for(book, action, count, now) else {
      expect not is_allowed
      continue
    }

    shown = late_batches(book, change, now)
    expect amend(edit book, :request(Request { change, note: "", shown, overrules }), now)
      == is_allowed
    for what in 0..2 {
      for day in 0..days_charted {
        expect book.quantity(lark, ProductId(what), day) == chart.quantity(what, day)
        expect shown.any(it => it.product == ProductId(what) and it.day == day)
          == (was.is_started(what, day) and was.quantity(what, day) != insisted.quantity(what, day))
      }
    }
  }
}
