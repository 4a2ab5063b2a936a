// Sets a holiday for every café at once, or takes one back.
import time
import ../office
import ../rules/days { Span, date_of }
import ../rules/entry { Change, Holiday, Opening }
import ../rules/stretches
import ../words
import ./canceled { CanceledChanges }
import ./change_form { ChangeForm }
import ./dates { DateField, coming_day, span_from }
import ./form_state { FormState, state_of }

pub view HolidayForm() {
  var first: time.Date? = none
  var last: time.Date? = none
  var opening = Opening.closed

  live state = state_of(() => holiday(@first, @last, @opening))

  <ChangeForm title="New holiday" state={@state} note_label="Name" news="Saved the holiday.">
    <Days first={edit @first} last={edit @last}/>
    <fieldset>
      <legend>"On these days"</legend>
      <label>
        <input
          type="radio"
          name="opening"
          checked={@opening == :closed}
          on.change={@opening = :closed}
        />
        "The bakery is closed"
      </label>
      <label>
        <input
          type="radio"
          name="opening"
          checked={@opening == :like_sunday}
          on.change={@opening = :like_sunday}
        />
        "Cafés get their Sunday orders"
      </label>
    </fieldset>
    <ReplacedHolidays state={@state}/>
    if @state is :ready(:holiday(planned)) and planned.opening == :closed {
      <CanceledChanges customers={office.customers_by_name} days={planned.days}/>
    }
  </ChangeForm>
}

pub view ReopenForm(days: Span) {
  var first: time.Date? = date_of(max(days.first, office.today))
  var last: time.Date? = date_of(days.last)

  live state = state_of(() => holiday(@first, @last, :as_usual))

  <ChangeForm title="Open as usual" state={@state} note_label="Note" news="Open as usual.">
    <p>"These days go back to the cafés' weekly patterns."</p>
    <Days first={edit @first} last={edit @last}/>
    <ReplacedHolidays state={@state}/>
  </ChangeForm>
}

view Days(edit first: time.Date?, edit last: time.Date?) {
  <div class="pair">
    <DateField label="First day" date={edit @first}/>
    <DateField label="Last day" date={edit @last} hint="Leave it blank for a single day"/>
  </div>
}

view ReplacedHolidays(state: FormState<Change>) {
  :ready(:holiday(planned)) = state else return

  for other in stretches.holidays(office.book) key other.days.first {
    days = other.days.overlap(planned.days) else continue
    <p class="alert warning plan">
      "This replaces {words.holiday_name(other)} {words.span(days)}, when {words.opening(other.opening)}."
    </p>
  }
}

fn holiday(first: time.Date?, last: time.Date?, opening: Opening) -> Change {
  first_day = coming_day(first, "Choose the first day.")
  :holiday(Holiday { days: span_from(first_day, last, first_day), opening })
}
