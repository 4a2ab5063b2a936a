// One day's deliveries and trays.
import locale
import router
import time
import ../office
import ../parts/bake_list { BakeList }
import ../parts/day_strip { DayStrip }
import ../parts/first_steps { FirstSteps }
import ../parts/frame { Frame }
import ../parts/print_button { PrintButton }
import ../parts/slips { Slips }
import ../rules/days { Day, date_of, day_of }
import ../rules/sheet { Sheet }
import ../rules/starts { next_start }
import ../rules/stretches
import ../words

view DayScreen(date: time.Date? = none) at "/" in Frame {
  live day = day_of(date) else office.today
  live sheet = Sheet(office.book, @day)
  live holiday = stretches.on_day(stretches.holidays(office.book), @day)

  <title>"{locale.date(date_of(@day))} · Standing Orders"</title>
  <header>
    <hgroup>
      <h1>{locale.date(date_of(@day), :full)}</h1>
      <NextCutoff/>
    </hgroup>
    <div class="row no-print">
      if @day != office.today { <a class="button ghost" href="/">"Back to today"</a> }
      <DayPicker day={@day}/>
      <PrintButton/>
    </div>
  </header>
  <DayStrip chosen={@day}/>
  if @holiday is some(special) {
    <p class="alert holiday">
      "{words.holiday_name(special)}: {words.opening(special.opening)}."
      if special.opening == :closed and @sheet.ordered() > 0 {
        " What's listed had already been started, or was ordered specially."
      }
    </p>
  }
  if office.book.entries.all(entry => entry.change.is_billing()) {
    <FirstSteps/>
  } else {
    <div class="day">
      <Slips sheet={@sheet}/>
      <BakeList sheet={@sheet}/>
    </div>
  }
}

view NextCutoff() {
  if next_start(office.book, office.now) is some(next) {
    name = words.bread(next.product)
    <p class="next-cutoff no-print">
      "The next cutoff is {words.time_left(next.at)}: {name} for {words.day(next.delivery)}."
    </p>
  }
}

// The field has a var of its own, so that a year that's half typed isn't taken away.
view DayPicker(day: Day) {
  var typed: time.Date? = date_of(day)

  task follow_day {
    restart on day
    @typed = date_of(day)
  }

  <input
    class="jump"
    type="date"
    aria-label="Go to a day"
    value={edit @typed}
    on.change={if day_of(@typed) is some(chosen) { router.replace("/?date={date_of(chosen)}") }}
  />
}
