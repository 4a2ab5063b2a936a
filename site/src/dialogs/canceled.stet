// Warns of the one-time changes that a pause or a closing would cancel.
import ../office
import ../rules/days { Span }
import ../rules/entry { CustomerId }
import ../words

pub view CanceledChanges(customers: [CustomerId], days: Span) {
  // Those in started batches are listed as too late instead, unless they're for nothing.
  live cells = customers
    .flat_map(customer => office.book.one_time_cells(customer, days))
    .filter(cell => {
      not office.book.is_started(cell.product, cell.day, office.now)
        or office.book.quantity(cell.customer, cell.product, cell.day) == 0
    })

  if not @cells.is_empty() {
    <div class="alert warning canceled">
      <div>
        <b>"This also cancels {@cells.size.with_noun("one-time change", "one-time changes")}"</b>
        for cell in @cells key cell {
          <div class="lost">
            "{words.cafe(cell.customer)}, {words.day(cell.day)}: {words.amount(cell)}"
          </div>
        }
      </div>
    </div>
  }
}
