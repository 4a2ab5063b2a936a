// The day's delivery list, as a slip for each café.
import ../desk
import ../office
import ../rules/days { Day }
import ../rules/entry { Cell, CustomerId }
import ../rules/sheet { Delivery, Sheet, SlipLine }
import ../words

pub view Slips(sheet: Sheet) {
  live deliveries = sheet.deliveries.filter(it => it.lines.any(line => line.is_listed()))
  live stops = @deliveries.count(delivery => delivery.total() > 0)

  <section class="delivering">
    <h2>"To deliver"</h2>
    if @deliveries.is_empty() {
      <p class="empty">"No café has an order for this day."</p>
    } else {
      <p class="stops">
        "{@stops.with_noun("stop", "stops")}. Choose a line to see why it's that many."
      </p>
      <div class="slips">
        for delivery in @deliveries { <Slip delivery={delivery} day={sheet.day}/> }
      </div>
    }
  </section>
}

view Slip(delivery: Delivery, day: Day) {
  live customer = office.book.customer(delivery.customer)
  live directions = [@customer.address, @customer.note].filter(it => not it.is_blank()).join(" · ")

  <article class="slip" class.idle={delivery.total() == 0}>
    <h3><a href="/cafes/{Int(delivery.customer)}">{@customer.name}</a></h3>
    <p class="dated print-only">{words.day_in(none, day)}</p>
    if not @directions.is_empty() { <small class="directions">{@directions}</small> }
    <ul>
      for line in delivery.lines if line.is_listed() {
        <li><LineButton customer={delivery.customer} line={line} day={day}/></li>
      }
    </ul>
  </article>
}

view LineButton(customer: CustomerId, line: SlipLine, day: Day) {
  live name = words.bread(line.product)

  <button
    class="plain line"
    aria-label="Why {line.quantity} {@name} for {words.cafe(customer)}?"
    on.click={desk.open(:why(Cell { customer, product: line.product, day }))}
  >
    <b class="quantity">{line.quantity}</b>
    <span class="name">{@name}</span>
    if exception_tag(line, day) is some(tag) { <small class="tag">{tag}</small> }
    if line.was_overruled() {
      <small class="tag late">"Was {line.at_cutoff} at the cutoff"</small>
    }
    if line.came_too_late() {
      <small class="tag late">"Asked for {line.asked} too late"</small>
    }
  </button>
}

fn exception_tag(line: SlipLine, day: Day) -> Text? {
  match line.order.reason() {
    :weekly => none
    :once => "One time, usually {line.order.usual(day)}"
    :paused => "Paused"
    :closed => "Bakery closed"
    :like_sunday => "Sunday's order"
    :discontinued => "Discontinued"
  }
}
