// What one café really gets over a week, once every exception has been applied.
import ../desk
import ../office
import ../rules/days { Day }
import ../rules/entry { Cell, CustomerId }
import ../rules/sheet { Delivery, SlipLine }
import ../words
import ./bread_grid { BreadGrid }
import ./week_buttons { WeekButtons }

pub view ComingDeliveries(customer: CustomerId) {
  var weeks_ahead = 0

  live first = office.today + 7 * @weeks_ahead
  live deliveries = List.filled_by(7, offset => Delivery(office.book, customer, @first + offset))
  live products = office.book.product_ids().filter(product => {
    @deliveries.any(delivery => delivery.lines[Int(product)].is_listed())
  })

  <section class="coming">
    <header>
      <h2>"Deliveries from {words.day(@first)}"</h2>
      <WeekButtons weeks_ahead={edit @weeks_ahead}/>
    </header>
    <BreadGrid
      label="Deliveries"
      products={@products}
      headings={List.filled_by(7, offset => words.short_day(@first + offset))}
      empty="Nothing goes out on these days."
    >
      view day_cell(product, column) {
        line = @deliveries[column].lines.get(Int(product)) else return
        <Quantity customer={customer} line={line} day={@first + column}/>
      }
    </BreadGrid>
    <p class="key">
      <span class="tag started">"Started"</span>
      <span class="tag">"Not the weekly pattern"</span>
      <span class="tag late">"A change came late"</span>
    </p>
  </section>
}

view Quantity(customer: CustomerId, line: SlipLine, day: Day) {
  <button
    class="plain quantity"
    class.started={office.book.is_started(line.product, day, office.now)}
    class.exception={line.order.reason() != :weekly}
    class.late={line.came_too_late() or line.was_overruled()}
    aria-label="Why {line.quantity} {words.bread(line.product)} on {words.day(day)}?"
    on.click={desk.open(:why(Cell { customer, product: line.product, day }))}
  >
    {line.quantity}
  </button>
}
