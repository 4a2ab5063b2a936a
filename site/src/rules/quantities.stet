// What weekly patterns and holidays deliver, and what's left when an exception is taken back. Like
// those in promises.stet, each of these holds for any book.
import ./entry { Cell, Ending, Holiday, Once, OnceLine, Pause, Weekly, WeeklyLine }
import ./makeup { a_whole_pattern_is_the_week, a_whole_pattern_leaves_the_day }
import ./order { Order }
import ./promises { Occasion }

// Day 4, which was January 5, 1970, was a Monday.
spec fn on_its_weekday(order: Order, cell: Cell) -> Int { order.week[(cell.day - 4).floor_mod(7)] }

// Nothing is special about this café and this bread on this day, though it may be a holiday.
spec fn is_standing(order: Order) -> Bool {
  order.once is none and not order.is_paused and not order.is_discontinued
}

pub proof fn nothing_is_delivered_until_it_is_ordered(at: Occasion, cell: Cell) {
  require at.book.entries.is_empty()
  claim at.before(cell) == Order {} and at.before(cell).quantity(cell.day) == 0
}

pub proof fn a_weekly_pattern_is_delivered(
  at: Occasion,
  weekly: Weekly,
  line: WeeklyLine,
  cell: Cell,
) {
  require at.takes_effect(cell)
    and weekly.customer == cell.customer
    and at.book.makeup_in(cell, :delivered).is_given_whole(weekly, cell.day)
  require weekly.lines.first_where(
    it => it.product == cell.product and it.days.first <= cell.day <= it.days.last
  ) == line

  spec (before, after) = (at.before(cell), at.after(:weekly(weekly), cell))
  claim after == Order { ..before, week: line.week }
  claim if is_standing(before) and before.opening == :as_usual {
    after.quantity(cell.day) == line.week[(cell.day - 4).floor_mod(7)]
  }

  spec makeup = at.book.makeup_in(cell, :delivered)
  a_whole_pattern_is_the_week(makeup, weekly, line, cell.day)
  a_whole_pattern_leaves_the_day(makeup, weekly, cell.day)
}

pub proof fn a_weekly_pattern_stays_in_its_place(at: Occasion, weekly: Weekly, cell: Cell) {
  require weekly.customer != cell.customer or every line in weekly.lines {
    is_unrelated = every share in at.book.makeup_in(cell, :delivered).usual {
      share.product != line.product
    }

    is_unrelated or cell.day < line.days.first or cell.day > line.days.last
  }

  claim at.after(:weekly(weekly), cell) == at.before(cell)
}

// No new pattern sends bread to a locked door, or wipes out what was agreed on the phone.
pub proof fn a_weekly_pattern_yields_to_exceptions(at: Occasion, weekly: Weekly, cell: Cell) {
  spec before = at.before(cell)
  spec is_exception = not is_standing(before) or before.opening == :closed

  // Where a switch has added a one-time change to a standing order, that order can still change.
  spec is_sum = before.once is not none and not at.book.makeup_in(cell, :delivered).is_called()
  claim if is_exception
      and (not is_sum or at.book.makeup_in(cell, :delivered).is_given_whole(weekly, cell.day)) {
    at.after(:weekly(weekly), cell).quantity(cell.day) == before.quantity(cell.day)
  }

  spec makeup = at.book.makeup_in(cell, :delivered)
  a_whole_pattern_leaves_the_day(makeup, weekly, cell.day)
}

pub proof fn a_holiday_stays_in_its_place(at: Occasion, holiday: Holiday, cell: Cell) {
  spec (before, after) = (at.before(cell), at.after(:holiday(holiday), cell))
  claim after.week == before.week and after.is_paused == before.is_paused
  claim if cell.day < holiday.days.first or cell.day > holiday.days.last { after == before }
}

pub proof fn a_holiday_decides_its_days(at: Occasion, holiday: Holiday, cell: Cell) {
  require at.takes_effect(cell) and holiday.days.first <= cell.day <= holiday.days.last

  spec (before, after) = (at.before(cell), at.after(:holiday(holiday), cell))
  spec once = if holiday.opening == :closed { none } else { before.once }
  claim after == Order { ..before, opening: holiday.opening, once }
  claim after.quantity(cell.day) == match holiday.opening {
    :closed => 0
    _ if not is_standing(before) => before.quantity(cell.day)
    :like_sunday => before.week[6]
    :as_usual => on_its_weekday(before, cell)
  }
}

// What a café gets when it has no pause and no one-time change.
spec fn standing_quantity(order: Order, cell: Cell) -> Int {
  if order.is_discontinued { return 0 }
  match order.opening {
    :closed => 0
    :like_sunday => order.week[6]
    :as_usual => on_its_weekday(order, cell)
  }
}

pub proof fn resuming_brings_the_standing_order_back(at: Occasion, pause: Pause, cell: Cell) {
  require at.takes_effect(cell) and not pause.is_away and pause.customer == cell.customer
  require pause.days.first <= cell.day <= pause.days.last

  spec (before, after) = (at.before(cell), at.after(:pause(pause), cell))
  claim after == Order { ..before, is_paused: false }
  claim if before.once is none { after.quantity(cell.day) == standing_quantity(before, cell) }
}

pub proof fn a_one_time_change_can_be_taken_back(at: Occasion, once: Once, cell: Cell) {
  require at.takes_effect(cell) and once.customer == cell.customer and once.day == cell.day
  require once.lines.first_where(line => line.product == cell.product)
    == OnceLine { product: cell.product, quantity: none }

  spec before = at.before(cell)
  claim at.after(:once(once), cell).quantity(cell.day)
    == if before.is_paused { 0 } else { standing_quantity(before, cell) }
}

pub proof fn an_ending_leaves_other_breads_alone(at: Occasion, ending: Ending, cell: Cell) {
  require cell.day < ending.from
    or (cell.product != ending.product and every it in ending.replacements {
      it.customer != cell.customer or it.product != cell.product
    })

  claim at.after(:ending(ending), cell) == at.before(cell)
}
