// A week of days to choose from, each with its total and how much of it can still be changed.
import icons { Icon }
import ../office
import ../rules/days { Day, date_of, weekday_of }
import ../rules/endings
import ../rules/sheet { Sheet }
import ../rules/stretches { Stretch }
import ../words

pub view DayStrip(chosen: Day) {
  live first = office.today + (chosen - office.today).floor_div(7) * 7
  live holidays = stretches.holidays(office.book)

  <nav class="strip" aria-label="Days">
    <a class="button ghost icon" aria-label="A week earlier" href="/?date={date_of(chosen - 7)}">
      <Icon name={icons.chevron_left}/>
    </a>
    for day in @first..@first + 7 {
      <DayTile day={day} is_chosen={day == chosen} holiday={stretches.on_day(@holidays, day)}/>
    }
    <a class="button ghost icon" aria-label="A week later" href="/?date={date_of(chosen + 7)}">
      <Icon name={icons.chevron_right}/>
    </a>
  </nav>
}

view DayTile(day: Day, is_chosen: Bool, holiday: Stretch?) {
  live ordered = Sheet(office.book, day).ordered()
  live products = endings.products_on(office.book, day)
  live started = @products.count(product => office.book.is_started(product, day, office.now))

  <a
    class="tile"
    class.started={@started > 0 and @started == @products.size}
    href="/?date={date_of(day)}"
    aria-current={if is_chosen { "date" }}
  >
    <span class="weekday">
      if day == office.today { "Today" } else { {words.weekday(weekday_of(day))} }
    </span>
    <b class="date">{date_of(day).day}</b>
    <span class="pieces">
      {@ordered}
      <span class="wide-only">
        if @ordered == 1 { " piece" } else { " pieces" }
      </span>
    </span>
    <small class="state" class.holiday={holiday is not none}>
      if holiday is some(special) {
        {words.holiday_name(special)}
      } else if day < office.today {
        "Past"
      } else if @started == 0 {
        "Open"
      } else if @started == @products.size {
        "Started"
      } else {
        "{@started} of {@products.size} started"
      }
    </small>
  </a>
}
