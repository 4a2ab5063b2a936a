// Only for books from before patterns carried over a switch. The form of that time cut a pattern's
// lines short at the switch, so they have to go on if that's called off.
import ./days { Span, last_day }
import ./entry { Change, CustomerId, Ending, WeeklyLine }

pub fn was_cut_short(line: WeeklyLine, customer: CustomerId, ending: Ending) -> Bool {
  line.asked_from is none
    and line.days.last < ending.from
    and line.days.last + 1 == ending.from
    and (line.product == ending.product or line.product == ending.replacement_for(customer))
}

// The rest of each line that was cut short, as it would have been without these endings.
pub fn continued_lines(change: Change, without: [Ending]) -> List<WeeklyLine> {
  :weekly(weekly) = change else return []
  if without.is_empty() { return [] }
  weekly.lines
    .filter(line => without.any(ending => was_cut_short(line, weekly.customer, ending)))
    .filter_map(line => rest_of(line))
}

fn rest_of(line: WeeklyLine) -> WeeklyLine? {
  if line.days.last >= last_day { return none }
  days = Span { first: line.days.last + 1, last: last_day }
  WeeklyLine { ..line, days, asked_from: line.pattern_start(), keeps_later: true }
}
