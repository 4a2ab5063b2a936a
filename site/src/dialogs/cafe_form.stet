// Adds a café, or edits its details.
import router
import unicode
import ../desk
import ../office
import ../rules/book { Customer }
import ../rules/entry { CustomerId }
import ../saves
import ../words
import ./form_dialog { FormDialog }

// A field that hasn't been typed in follows the book, which another tab may change meanwhile.
data Typed { name: Text? = none, phone: Text? = none, address: Text? = none, note: Text? = none }

pub view CafeForm(id: CustomerId?) {
  var typed = Typed {}

  live current = if id is some(own) { office.book.customer(own) } else { Customer { name: "" } }
  live customer = Customer {
    name: @typed.name else @current.name,
    phone: @typed.phone else @current.phone,
    address: @typed.address else @current.address,
    note: @typed.note else @current.note,
  }

  fn save() {
    saved = saves.save_customer(id, Customer { ..@customer, name: unicode.trim(@customer.name) })
      else return
    desk.close()
    if id is none { router.push("/cafes/{Int(saved)}") }
  }

  <FormDialog
    title={if id is none { "New café" } else { "Edit café" }}
    save_label="Save"
    problem={problem(@customer.name, id)}
    on.save={save()}
  >
    <div class="pair">
      <label>"Name" <input value={@customer.name} on.input={@typed.name = value}/></label>
      <label>
        "Phone" <input type="tel" value={@customer.phone} on.input={@typed.phone = value}/>
      </label>
    </div>
    <label>"Address" <input value={@customer.address} on.input={@typed.address = value}/></label>
    <label>
      "Note for the driver" <input value={@customer.note} on.input={@typed.note = value}/>
    </label>
  </FormDialog>
}

fn problem(name: Str, id: CustomerId?) -> Text? {
  if unicode.trim(name).is_empty() { return "Give the café a name." }
  is_taken = office.book.customer_ids().any(other => {
    other != id and unicode.name_key(words.cafe(other)) == unicode.name_key(name)
  })

  if is_taken { "There's already a café with that name." } else { none }
}
