// Sets a bread's list price, or a café's own price, from a chosen day.
import time
import ../desk
import ../office
import ../rules/days { Day, date_of, day_of }
import ../rules/entry { CustomerId, NewPrice }
import ../rules/money { read_price }
import ../rules/prices { schedule }
import ../rules/product { ProductId }
import ../saves
import ../words
import ./bread_field { BreadField }
import ./dates { DateField }
import ./form_dialog { FormDialog }
import ./form_state { Unfinished, state_of }

// With no customer, it's the list price.
pub view PriceForm(customer: CustomerId?, first_product: ProductId?, first_day: Day) {
  var product = first_product
  var date: time.Date? = date_of(first_day)
  var typed = ""
  var is_back_on_list = false

  live state = state_of(() => new_price(customer, @product, @date, @typed, @is_back_on_list))

  fn save() {
    :ready(price) = @state else return
    if saves.save_price(price) { desk.close() }
  }

  <FormDialog
    title={if customer is some(id) { "Own price for {words.cafe(id)}" } else { "List price" }}
    save_label="Save"
    problem={@state.problem()}
    on.save={save()}
  >
    <BreadField product={edit @product}/>
    <div class="pair">
      <label>
        "Price per piece"
        <input inputmode="decimal" disabled={@is_back_on_list} value={edit @typed}/>
      </label>
      <DateField label="From" date={edit @date}/>
    </div>
    if customer is not none {
      <label>
        <input type="checkbox" checked={edit @is_back_on_list}/>"Put it back on the list price"
      </label>
    }
    if @product is some(chosen) {
      if customer is not none {
        <Schedule label="Own prices" customer={customer} product={chosen}/>
      }
      <Schedule label="List prices" customer={none} product={chosen}/>
    }
    <p class="muted">"It holds until the next later price, and replaces one for the same day."</p>
  </FormDialog>
}

view Schedule(label: Str, customer: CustomerId?, product: ProductId) {
  live prices = schedule(office.prices, customer, product).map(words.dated_price)

  <p class="schedule">
    <b>"{label}: "</b>
    if @prices.is_empty() { "none yet" } else { {@prices.join(" · ")} }
  </p>
}

fn new_price(
  customer: CustomerId?,
  bread: ProductId?,
  date: time.Date?,
  typed: Str,
  is_back_on_list: Bool,
) -> NewPrice {
  product = bread else fail Unfinished { message: "Choose a bread." }
  from = day_of(date) else fail Unfinished { message: "Choose the day from which it holds." }
  if is_back_on_list { return NewPrice { customer, product, from, price: none } }
  price = read_price(typed)
    else fail Unfinished { message: "A price is from $0.00 to $999.99, in whole cents." }
  NewPrice { customer, product, from, price }
}
