// Takes a phone call: what one café wants on one day.
import icons { Icon }
import time
import ../office
import ../parts/bake_list { CutoffNote }
import ../parts/loaf { Loaf }
import ../rules/days { Day, date_of, day_of }
import ../rules/endings
import ../rules/entry { Cell, Change, Count, CustomerId }
import ../rules/phone_calls { once_change }
import ../rules/pieces { max_pieces, read_pieces }
import ../rules/product { ProductId }
import ../rules/stretches
import ../words
import ./cafe_field { CafeField }
import ./change_form { ChangeForm }
import ./dates { DateField, coming_day }
import ./form_state { Unfinished, state_of }

pub view OnceForm(first_customer: CustomerId?, first_day: Day) {
  var customer = first_customer
  var date: time.Date? = date_of(first_day)
  var typed = Map<ProductId, Text>()

  live state = state_of(() => change(@customer, @date, @typed))

  <ChangeForm
    title="One-time change"
    state={@state}
    note_label="Note"
    news="Saved. The weekly pattern stays as it is."
  >
    <div class="pair">
      <CafeField customer={edit @customer} prompt="Who's calling?"/>
      <DateField label="Delivery day" date={edit @date}/>
    </div>
    if @customer is some(caller) and day_of(@date) is some(day) {
      <UnusualDay customer={caller} day={day}/>
      <ul class="amounts">
        for product in endings.products_on(office.book, day) {
          <AmountRow
            cell={Cell { customer: caller, product, day }}
            typed={@typed.get(product)}
            on.type={@typed[product] = value}
          />
        }
      </ul>
    }
  </ChangeForm>
}

fn change(caller: CustomerId?, date: time.Date?, typed: Map<ProductId, Text>) -> Change {
  customer = caller else fail Unfinished { message: "Choose a café." }
  day = coming_day(date, "Choose a delivery day.")
  var amounts = List<(ProductId, Count)>()
  for product in endings.products_on(office.book, day) {
    text = typed.get(product) else continue
    amount = read_pieces(text) else {
      name = words.bread(product)
      fail Unfinished { message: "{name} needs a whole number from 0 to {max_pieces}." }
    }

    amounts.push((product, amount))
  }

  once_change(office.book, customer, day, amounts)
    else fail Unfinished { message: "Nothing has been changed yet." }
}

view UnusualDay(customer: CustomerId, day: Day) {
  if stretches.on_day(stretches.holidays(office.book), day) is some(holiday) {
    <p class="alert warning">"{words.holiday_name(holiday)}: {words.opening(holiday.opening)}."</p>
  }
  if stretches.on_day(stretches.pauses(office.book, customer), day) is some(pause) {
    <p class="alert warning">"This café is paused {words.span(pause.days)}."</p>
  }
}

view AmountRow(cell: Cell, typed: Text?, on.type: Text) {
  live recipe = office.book.product(cell.product).recipe
  live order = office.book.order(cell.customer, cell.product, cell.day)
  live text = typed else "{@order.quantity(cell.day)}"
  live amount = read_pieces(@text)

  // Once a switch has come, the old bread's order can't change, so there's nothing to tell.
  live replaced = office.book.makeup(cell).usual
    .filter(share => share.switch_day() is some(from) and from > office.today)

  fn step(by: Int) { on.type("{((@amount else 0) + by).clamp(0, max_pieces)}") }

  <li class.changed={@amount != @order.usual(cell.day)}>
    <Loaf shape={@recipe.shape}/>
    <div class="what">
      <b>{@recipe.name}</b>
      if @amount != @order.usual(cell.day) {
        <small class="tag">"Usually {@order.usual(cell.day)}"</small>
      }
      for share in @replaced key share.product {
        <small class="whole">
          "The whole number, including what replaces {words.bread(share.product)}"
        </small>
      }
      <CutoffNote product={cell.product} day={cell.day}/>
    </div>
    <div class="stepper">
      <button
        type="button"
        class="icon"
        tabindex="-1"
        aria-label="Fewer {@recipe.name}"
        on.click={step(-1)}
      >
        <Icon name={icons.minus}/>
      </button>
      <input
        inputmode="numeric"
        aria-label={@recipe.name}
        aria-invalid={@amount is none}
        value={@text}
        on.input={on.type(value)}
      />
      <button
        type="button"
        class="icon"
        tabindex="-1"
        aria-label="More {@recipe.name}"
        on.click={step(1)}
      >
        <Icon name={icons.plus}/>
      </button>
    </div>
  </li>
}
