// Takes some of a past day's pieces of one bread off a café's bill.
import time
import unicode
import ../desk
import ../office
import ../rules/billing { CreditProblem, credit_problem }
import ../rules/charges { charged, credit_for, credits }
import ../rules/days { date_of, day_of }
import ../rules/entry { Cell, Credit, CustomerId }
import ../rules/product { ProductId }
import ../saves
import ../words
import ./bread_field { BreadField }
import ./cafe_field { CafeField }
import ./dates { DateField }
import ./form_dialog { FormDialog }
import ./form_state { Unfinished, state_of }

pub view CreditForm(first_customer: CustomerId?) {
  var customer = first_customer
  var product: ProductId? = none
  var date: time.Date? = date_of(office.today - 1)
  var typed = ""
  var reason = ""

  live cell = cell_of(@customer, @product, @date)
  live state = state_of(() => new_credit(@cell, @typed, unicode.trim(@reason)))

  fn save() {
    :ready(credit) = @state else return
    if saves.save_credit(credit, unicode.trim(@reason)) { desk.close() }
  }

  <FormDialog title="Credit" save_label="Save" problem={@state.problem()} on.save={save()}>
    <div class="pair">
      <CafeField customer={edit @customer} prompt="Which café?"/>
      <DateField label="Delivery day" date={edit @date}/>
    </div>
    <div class="pair">
      <BreadField product={edit @product}/>
      <label>"Pieces to take off" <input inputmode="numeric" value={edit @typed}/></label>
    </div>
    <label>"Reason" <input value={edit @reason}/></label>
    if @cell is some(chosen) and chosen.day < office.today { <SoFar cell={chosen}/> }
  </FormDialog>
}

view SoFar(cell: Cell) {
  live pieces = charged(office.book, cell)
  live given = credits(office.book)

  <p class="so-far">
    "Charged for {@pieces.delivered} delivered"
    if @pieces.canceled_late > 0 { " and {@pieces.canceled_late} canceled late" }
    "."
    if credit_for(@given, cell) is some(it) and it.credit.pieces > 0 {
      " This replaces a credit for {it.credit.pieces} ({it.reason}), and 0 removes that."
    }
  </p>
}

fn cell_of(customer: CustomerId?, product: ProductId?, date: time.Date?) -> Cell? {
  Cell { customer: try customer, product: try product, day: try day_of(date) }
}

fn new_credit(chosen: Cell?, typed: Str, reason: Str) -> Credit {
  cell = chosen else fail Unfinished { message: "Choose a café, a day and a bread." }
  pieces = typed.trim().parse_digits(10)
    else fail Unfinished { message: "The pieces have to be a whole number." }
  credit = Credit { customer: cell.customer, product: cell.product, day: cell.day, pieces }
  if credit_problem(office.book, credit, reason, office.today) is some(problem) {
    fail Unfinished { message: explanation(problem) }
  }

  if pieces == 0 and (credit_for(credits(office.book), cell)?.credit.pieces else 0) == 0 {
    fail Unfinished { message: "There's no credit to remove." }
  }

  credit
}

fn explanation(problem: CreditProblem) -> Text {
  match problem {
    :not_past => "A credit is for a day that has passed."
    :never_billed => "That day is before the first month that was issued, so it's never billed."
    :more_than(limit) => "That's more than the {limit} that it's charged for."
    :no_reason => "Give a reason, which goes on the statement."
  }
}
