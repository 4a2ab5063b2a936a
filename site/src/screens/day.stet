// One day's trays and deliveries.
import icons { Icon }
import locale
import time
import ../office
import ../parts/bake_list { BakeList }
import ../parts/frame { Frame }
import ../rules/days { date_of, day_of }
import ../rules/sheet { Sheet }

view DayScreen(date: time.Date? = none) at "/" in Frame {
  live day = day_of(date) else office.today
  live sheet = Sheet(office.book, @day)

  <title>"{locale.date(date_of(@day))} · Standing Orders"</title>
  <header>
    <hgroup>
      <h1>{locale.date(date_of(@day), :full)}</h1>
    </hgroup>
    <button class="ghost" on.click={Window.print()}><Icon name={icons.printer}/>"Print"</button>
  </header>
  <div class="day">
    <BakeList sheet={@sheet}/>
  </div>
}
