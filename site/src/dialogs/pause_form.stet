// Pauses a café's deliveries, or resumes them.
import time
import ../office
import ../rules/days { Span, date_of, last_day }
import ../rules/entry { Change, CustomerId, Pause }
import ../words
import ./canceled { CanceledChanges }
import ./change_form { ChangeForm }
import ./dates { DateField, coming_day, span_from }
import ./form_state { Unfinished, state_of }

pub view PauseForm(customer: CustomerId) {
  var first: time.Date? = date_of(office.today + 1)
  var last: time.Date? = none

  live state = state_of(() => pause(customer, @first, @last))

  <ChangeForm
    title="Pause {words.cafe(customer)}"
    state={@state}
    note_label="Reason"
    news="Paused."
  >
    <div class="pair">
      <DateField label="First day without bread" date={edit @first}/>
      <DateField label="Last day without bread" date={edit @last} hint="Until further notice"/>
    </div>
    <p class="muted">"The weekly pattern is kept, and carries on by itself afterward."</p>
    if @state is :ready(:pause(away)) {
      <CanceledChanges customers={[customer]} days={away.days}/>
    }
  </ChangeForm>
}

fn pause(customer: CustomerId, first: time.Date?, last: time.Date?) -> Change {
  days = span_from(coming_day(first, "Choose the first day."), last, last_day)
  :pause(Pause { customer, days, is_away: true })
}

pub view ResumeForm(customer: CustomerId, paused: Span) {
  var back: time.Date? = date_of(max(paused.first, min(office.today + 1, paused.last)))

  live state = state_of(() => resume(customer, paused, @back))

  <ChangeForm
    title="Resume {words.cafe(customer)}"
    state={@state}
    note_label="Note"
    news="Resumed."
  >
    <p>"Paused {words.span(paused)}."</p>
    <DateField label="Deliver again from" date={edit @back}/>
  </ChangeForm>
}

fn resume(customer: CustomerId, paused: Span, back: time.Date?) -> Change {
  first = coming_day(back, "Choose a day.")
  if not paused.has(first) { fail Unfinished { message: "That day isn't in this pause." } }
  :pause(Pause { customer, days: Span { first, last: paused.last }, is_away: false })
}
