// The products, with their trays, cutoffs and list prices.
import fields
import icons { Icon }
import extra/data_table
import ../desk
import ../office
import ../parts/frame { Frame }
import ../parts/loaf { Loaf }
import ../rules/endings
import ../rules/money { Price }
import ../rules/prices { holding }
import ../rules/product { ProductId, Shape }
import ../words

pub data Row {
  id: ProductId,
  name: Text,
  shape: Shape,
  tray: Int,
  cutoff: Text,
  open_from: Text,
  price: Price?,
  is_current: Bool,
}

pub Row is fields.Fields

fn row_for(id: ProductId) -> Row {
  product = office.book.product(id)
  end = endings.discontinued_from(office.book, id)
  open_from = match end {
    some(day) => "Discontinued from {words.day(day)}"
    none => "From {words.day(product.first_open(office.now))}"
  }

  recipe = product.recipe
  Row {
    id,
    name: recipe.name,
    shape: recipe.shape,
    tray: recipe.tray,
    cutoff: words.cutoff(recipe.cutoff),
    open_from,
    price: holding(office.prices, none, id, office.today)?.price,
    is_current: end is none,
  }
}

view BreadsScreen() at "/breads" in Frame {
  live rows = office.book.product_ids().map(row_for).sorted_by(row => not row.is_current)
  live columns = [
    data_table.column("name", "Bread"),
    data_table.column("tray", "To a tray"),
    data_table.column("cutoff", "Cutoff", sortable: false, cell_class: "wrap"),
    data_table.column("open_from", "Can be changed", sortable: false, cell_class: "wrap"),
    data_table.column("price", "List price"),
    data_table.actions_column("Actions", width: 200),
  ]
  live table = data_table.table(@rows, row => "{row.id}", @columns, is_paged: false)

  <title>"Breads · Standing Orders"</title>
  <header>
    <hgroup>
      <h1>"Breads"</h1>
      <p>"A bread's cutoff is when its dough is started. After that, the batch is fixed."</p>
    </hgroup>
    <button on.click={desk.open(:bread(none))}><Icon name={icons.plus}/>"Add a bread"</button>
  </header>
  <div class="breads">
    <data_table.Table table={@table} label="Breads" empty="There are no breads yet.">
      view cell(row, field) {
        match field {
          "name" => <span class="named" class.muted={not row.is_current}>
            <Loaf shape={row.shape}/>{row.name}
          </span>
          "price" => if row.price is some(price) {
            {words.money(price)}
          } else {
            <span class="tag late">"No price"</span>
          }
          "actions" => <Actions row={row}/>
          else => "{@table.cell_text(row, field)}"
        }
      }
    </data_table.Table>
  </div>
}

view Actions(row: Row) {
  <button class="small ghost" aria-label="Edit {row.name}" on.click={desk.open(:bread(row.id))}>
    "Edit"
  </button>
  <button
    class="small ghost"
    aria-label="Price {row.name}"
    on.click={desk.open(:price(none, row.id, office.today))}
  >
    "Price"
  </button>
  if row.is_current {
    <button
      class="small ghost"
      aria-label="Discontinue {row.name}"
      on.click={desk.open(:ending(row.id))}
    >
      "Discontinue"
    </button>
  } else if endings.ending_of(office.book, row.id) is some(ending)
      and endings.can_call_off(office.book, ending, office.now) {
    <button
      class="small ghost"
      aria-label="Keep making it: {row.name}"
      on.click={desk.open(:keep(ending))}
    >
      "Keep making it"
    </button>
  }
}
