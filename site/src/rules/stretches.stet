// The pauses and holidays as they stand, once later entries have shortened or replaced earlier
// ones.
import ./book { Book }
import ./days { Day, Span }
import ./entry { CustomerId, Opening }

// A pause is a stretch for which the café is closed.
pub data Stretch { days: Span, opening: Opening, note: Text }

pub fn pauses(book: Book, customer: CustomerId) -> List<Stretch> {
  var stretches = List<Stretch>()
  for entry in book.entries {
    if entry.change is :pause(pause) and pause.customer == customer {
      opening: Opening = if pause.is_away { :closed } else { :as_usual }
      stretches = painted(stretches, Stretch { days: pause.days, opening, note: entry.note })
    }
  }

  stretches
}

pub fn holidays(book: Book) -> List<Stretch> {
  var stretches = List<Stretch>()
  for entry in book.entries {
    if entry.change is :holiday(holiday) {
      stretch = Stretch { days: holiday.days, opening: holiday.opening, note: entry.note }
      stretches = painted(stretches, stretch)
    }
  }

  stretches
}

pub fn on_day(stretches: [Stretch], day: Day) -> Stretch? {
  stretches.first_where(stretch => stretch.days.has(day))
}

// Lays one stretch over the others, which keep only the days on either side of it.
fn painted(stretches: [Stretch], over: Stretch) -> List<Stretch> {
  var kept = List<Stretch>()
  for stretch in stretches {
    Span { first, last } = stretch.days
    if first < over.days.first {
      kept.push(Stretch { ..stretch, days: Span { first, last: min(last, over.days.first - 1) } })
    }

    if last > over.days.last {
      kept.push(Stretch { ..stretch, days: Span { first: max(first, over.days.last + 1), last } })
    }
  }

  if over.opening != :as_usual { kept.push(over) }
  kept.sorted_by(stretch => stretch.days.first)
}
