// A table with a row for each bread and a column for each of seven days.
import fields
import extra/data_table
import ../office
import ../rules/days { Weekday }
import ../rules/product { ProductId, Shape }
import ../words
import ./loaf { Loaf }

pub data Row { id: ProductId, name: Text, shape: Shape }
pub Row is fields.Fields

pub fn weekday_headings() -> List<Text> { List.filled_by(7, index => words.weekday(index)) }

// `day_cell` is given a product and a column, from 0 to 6.
pub view BreadGrid(
  label: Str,
  products: [ProductId],
  headings: [Text],
  day_cell: view(ProductId, Weekday),
  empty: Str = "",
) {
  live rows = products.map(id => {
    recipe = office.book.product(id).recipe
    Row { id, name: recipe.name, shape: recipe.shape }
  })

  live columns = [data_table.column("name", "Bread", sortable: false, cell_class: "wrap")]
    + List.filled_by(
      7,
      index => data_table.column(
        "{index}",
        headings[index],
        cell_class: "day-cell",
        has_data: false,
      ),
    )
  live table = data_table.table(@rows, row => "{row.id}", @columns, is_paged: false)

  <data_table.Table
    class="bread-grid pin-first"
    table={@table}
    label={label}
    empty={empty}
    cards={false}
  >
    view cell(row, field) {
      if Weekday.of(field.to_int() else -1) is some(column) {
        day_cell(row.id, column)
      } else {
        <span class="named"><Loaf shape={row.shape}/>{row.name}</span>
      }
    }
  </data_table.Table>
}
