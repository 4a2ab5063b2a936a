// What the forms' date fields have in common.
import time
import ../office
import ../rules/days { Day, Span, day_of }
import ../words
import ./form_state { Unfinished }

// It spells the day out, since a wrong weekday is the easiest slip to notice.
pub view DateField(label: Str, edit date: time.Date?, hint: Str = "") {
  <label>
    {label}
    <input type="date" aria-label={label} value={edit @date}/>
    <small>
      if day_of(@date) is some(day) { {words.day(day)} } else { {hint} }
    </small>
  </label>
}

pub fn coming_day(date: time.Date?, if_missing: Str) -> Day {
  day = day_of(date) else fail Unfinished { message: if_missing }
  if day < office.today { fail Unfinished { message: "That day has passed." } }
  day
}

// `if_blank` is the last day when none is given.
pub fn span_from(first: Day, last_date: time.Date?, if_blank: Day) -> Span {
  if last_date is none { return Span { first, last: max(first, if_blank) } }
  last = day_of(last_date) else fail Unfinished { message: "Check the year of the last day." }
  if last < first {
    fail Unfinished { message: "The last day is before the first." }
  }

  Span { first, last }
}
