// The days when every café's order is different.
import icons { Icon }
import locale
import ../desk
import ../office
import ../parts/frame { Frame }
import ../rules/days { date_of }
import ../rules/stretches { Stretch }
import ../words

view HolidaysScreen() at "/holidays" in Frame {
  live coming = stretches.holidays(office.book).filter(it => it.days.last >= office.today)

  <title>"Holidays · Standing Orders"</title>
  <header>
    <hgroup>
      <h1>"Holidays"</h1>
      <p>"Days when the bakery is closed, or every café gets its Sunday order."</p>
    </hgroup>
    <button on.click={desk.open(:holiday)}><Icon name={icons.plus}/>"Add a holiday"</button>
  </header>
  if @coming.is_empty() { <p class="empty">"No holiday is coming up."</p> }
  <ul class="holidays">
    for holiday in @coming key holiday.days.first { <HolidayCard holiday={holiday}/> }
  </ul>
}

view HolidayCard(holiday: Stretch) {
  live first = date_of(holiday.days.first)

  <li class="card">
    <a class="leaf" href="/?date={@first}" aria-label="See {words.day(holiday.days.first)}">
      <small>{locale.month_name(@first.month, short: true)}</small>
      <b>{@first.day}</b>
    </a>
    <div class="about">
      <h2>{words.holiday_name(holiday)}</h2>
      <p>"{words.capitalized(words.span(holiday.days))}, {words.opening(holiday.opening)}."</p>
    </div>
    <button
      class="small ghost"
      aria-label="Remove the holiday {words.span(holiday.days)}"
      on.click={desk.open(:reopen(holiday.days))}
    >
      "Remove"
    </button>
  </li>
}
