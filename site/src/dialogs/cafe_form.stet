// Adds a café, or edits its details.
import router
import unicode
import ../desk
import ../office
import ../rules/book { Customer }
import ../rules/entry { CustomerId }
import ./form_dialog { FormDialog }

pub view CafeForm(id: CustomerId?) {
  var customer = if id is some(edited) {
    office.book.customer(edited)
  } else {
    Customer { name: "" }
  }

  fn save() {
    saved = office.save_customer(id, Customer { ..@customer, name: unicode.trim(@customer.name) })
      else return
    desk.close()
    if id is none { router.push("/cafes/{Int(saved)}") }
  }

  <FormDialog
    title={if id is none { "New café" } else { "Edit café" }}
    save_label="Save"
    problem={problem(@customer.name, id)}
    on.save={save()}
  >
    <div class="pair">
      <label>"Name" <input value={edit @customer.name}/></label>
      <label>"Phone" <input type="tel" value={edit @customer.phone}/></label>
    </div>
    <label>"Address" <input value={edit @customer.address}/></label>
    <label>"Note for the driver" <input value={edit @customer.note}/></label>
  </FormDialog>
}

fn problem(name: Str, id: CustomerId?) -> Text? {
  if unicode.trim(name).is_empty() { return "Give the café a name." }
  is_taken = office.book.customer_ids().any(other => {
    other != id and unicode.name_key(office.book.customer(other).name) == unicode.name_key(name)
  })

  if is_taken { "There's already a café with that name." } else { none }
}
