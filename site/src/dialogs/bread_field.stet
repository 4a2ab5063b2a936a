// Chooses among all the breads, since one that's discontinued may still be billed.
import ../office
import ../rules/endings
import ../rules/product { ProductId }
import ../words

pub view BreadField(edit product: ProductId?) {
  <label>
    "Bread"
    <select value={edit @product}>
      <option value="">"Which bread?"</option>
      for id in office.book.product_ids() { <option value={Int(id)}>{name(id)}</option> }
    </select>
  </label>
}

// A new bread may have taken the name of one that's discontinued.
fn name(id: ProductId) -> Text {
  end = endings.discontinued_from(office.book, id) else return words.bread(id)
  "{words.bread(id)} (until {words.day(end - 1)})"
}
