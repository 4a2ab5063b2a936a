// Discontinues a bread, and offers a replacement to each café that has ordered it.
import time
import ../office
import ../rules/days { Day, date_of, day_of }
import ../rules/endings { Affected }
import ../rules/entry { Cell, Change, CustomerId, Ending, Replacement, empty_week }
import ../rules/product { ProductId }
import ../words
import ./change_form { ChangeForm }
import ./dates { DateField, coming_day }
import ./form_state { Unfinished, state_of }

pub view EndingForm(product: ProductId) {
  var date: time.Date? = date_of(first_choice_of_day(product))
  var for_everyone = endings.suggested_replacement(office.book, product)
  var exceptions = Map<CustomerId, ProductId?>()

  live name = words.bread(product)
  live affected = endings.affected_orders(office.book, product, day_of(@date) else office.today)
  live replacements = @affected.filter_map(order => {
    Replacement { customer: order.customer, product: try choice(order.customer) }
  })

  live state = state_of(() => ending(product, @date, @replacements))

  fn choice(customer: CustomerId) -> ProductId? { @exceptions.get(customer) else @for_everyone }

  <ChangeForm
    title="Discontinue {@name}"
    state={@state}
    note_label="Reason"
    news="Discontinued {@name}."
  >
    <div class="pair">
      <DateField label="First day without it" date={edit @date}/>
      if not @affected.is_empty() {
        <label>
          "Offer everyone"
          <Choices
            aria-label="Offer everyone"
            ended={product}
            chosen={@for_everyone}
            on.choose={(@for_everyone, @exceptions) = (value, Map())}
          />
        </label>
      }
    </div>
    if @affected.is_empty() {
      <p class="empty">"Nobody has ordered it from that day on."</p>
    }
    <ul class="list affected">
      for order in @affected {
        <li>
          <AffectedOrder order={order} product={product}/>
          <Choices
            aria-label="Replacement for {words.cafe(order.customer)}"
            ended={product}
            chosen={choice(order.customer)}
            on.choose={@exceptions[order.customer] = value}
          />
        </li>
      }
    </ul>
    <p class="muted">
      "A replacement is added piece for piece to what the café already has of it. "
      "A weekly pattern of either bread that starts before the switch carries over, even if it's entered later. "
      "A café with no replacement here gets none."
    </p>
  </ChangeForm>
}

view AffectedOrder(order: Affected, product: ProductId) {
  <div>
    <b>{words.cafe(order.customer)}</b>
    if order.week != empty_week { <small>{words.week(order.week)}</small> }
    for day in order.one_time_days {
      <small>
        "Once on {words.day(day)}: {office.book.quantity(order.customer, product, day)}"
      </small>
    }
  </div>
}

view Choices(ended: ProductId, chosen: ProductId?, on.choose: ProductId?, ...select) {
  <select value={chosen} on.change={on.choose(value)} ...>
    <option value="">"No replacement"</option>
    for other in endings.current_products(office.book) if other != ended {
      <option value={Int(other)}>{words.bread(other)}</option>
    }
  </select>
}

// On this day every bread is still open, so any replacement will do.
fn first_choice_of_day(product: ProductId) -> Day {
  candidates = endings.current_products(office.book) + [product]
  candidates.map(it => office.book.product(it).first_open(office.now)).max() else office.today
}

fn ending(product: ProductId, date: time.Date?, replacements: [Replacement]) -> Change {
  // Another tab may have discontinued a bread since this form was opened.
  current = endings.current_products(office.book)
  if not current.has(product) or replacements.any(it => not current.has(it.product)) {
    fail Unfinished { message: "One of these breads has just been discontinued." }
  }

  planned = Ending {
    product,
    from: coming_day(date, "Choose the first day without it."),
    replacements,
  }

  earliest = endings.earliest_switch(office.book, planned, office.now)
  if planned.from < earliest {
    fail Unfinished {
      message: "Doughs have been started. The earliest day is {words.day(earliest)}.",
    }
  }

  :ending(planned)
}
