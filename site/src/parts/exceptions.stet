// The exceptions to one café's weekly pattern that are still to come.
import ../desk
import ../office
import ../rules/days { Span, last_day }
import ../rules/entry { CustomerId }
import ../rules/stretches
import ../words

pub view OneTimeChanges(customer: CustomerId) {
  live cells = office.book.one_time_cells(customer, Span { first: office.today, last: last_day })

  <section class="one-time">
    <header>
      <h2>"One-time changes"</h2>
      <button on.click={desk.open(:once(customer, office.today + 1))}>"Change one day"</button>
    </header>
    if @cells.is_empty() { <p class="muted">"None is coming up."</p> }
    <ul class="list">
      for cell in @cells key cell {
        order = office.book.order(customer, cell.product, cell.day)
        <li>
          <div>
            <b>{words.amount(cell)}</b>
            <small>"{words.day(cell.day)} · usually {order.usual(cell.day)}"</small>
          </div>
          <button
            class="small ghost"
            aria-label="Change {words.amount(cell)} on {words.day(cell.day)}"
            on.click={desk.open(:once(customer, cell.day))}
          >
            "Change"
          </button>
        </li>
      }
    </ul>
  </section>
}

pub view Pauses(customer: CustomerId) {
  live pauses = stretches.pauses(office.book, customer).filter(it => it.days.last >= office.today)

  <section class="pauses">
    <header>
      <h2>"Pauses"</h2>
      <button on.click={desk.open(:pause(customer))}>"Pause deliveries"</button>
    </header>
    if @pauses.is_empty() { <p class="muted">"No pause is planned."</p> }
    <ul class="list">
      for pause in @pauses key pause.days.first {
        <li>
          <div><b>"Paused {words.span(pause.days)}"</b><small>{pause.note}</small></div>
          <button
            class="small ghost"
            aria-label="Resume the pause {words.span(pause.days)}"
            on.click={desk.open(:resume(customer, pause.days))}
          >
            "Resume"
          </button>
        </li>
      }
    </ul>
  </section>
}
