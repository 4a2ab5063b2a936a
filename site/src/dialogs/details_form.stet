// Edits the bakery's own details, which its statements give.
import unicode
import ../desk
import ../office
import ../rules/our_details { Details, read_days_to_pay }
import ../saves
import ./form_dialog { FormDialog }

// A field that hasn't been typed in follows the book, which another tab may change meanwhile.
data Typed { name: Text? = none, address: Text? = none, how: Text? = none, days: Text? = none }

pub view DetailsForm() {
  var typed = Typed {}

  live current = office.book.details
  live name = @typed.name else @current.name
  live address = @typed.address else @current.address
  live how = @typed.how else @current.how_to_pay
  live days = @typed.days else @current.days_to_pay.map(it => "{it}") else ""
  live problem: Text? = if not @days.is_blank() and read_days_to_pay(@days) is none {
    "The days to pay are a whole number from 0 to 90, or blank."
  } else {
    none
  }

  fn save() {
    details = Details {
      name: unicode.trim(@name),
      address: unicode.trim(@address),
      how_to_pay: unicode.trim(@how),
      days_to_pay: read_days_to_pay(@days),
    }

    if saves.save_details(details) { desk.close() }
  }

  <FormDialog title="Our details" save_label="Save" problem={@problem} on.save={save()}>
    <label>"Name" <input value={@name} on.input={@typed.name = value}/></label>
    <label>"Address" <input value={@address} on.input={@typed.address = value}/></label>
    <label>"How to pay" <input value={@how} on.input={@typed.how = value}/></label>
    <label>
      "Days to pay" <input inputmode="numeric" value={@days} on.input={@typed.days = value}/>
    </label>
    <p class="muted">
      "Whatever is blank is left out. A statement that has been issued keeps the details it had."
    </p>
  </FormDialog>
}
