// Chooses among the cafés, by name.
import ../office
import ../rules/entry { CustomerId }
import ../words

// `prompt` is shown until one has been chosen.
pub view CafeField(edit customer: CustomerId?, prompt: Str) {
  <label>
    "Café"
    <select value={edit @customer}>
      <option value="">{prompt}</option>
      for id in office.customers_by_name { <option value={Int(id)}>{words.cafe(id)}</option> }
    </select>
  </label>
}
