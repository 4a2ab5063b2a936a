// The register of cafés.
import fields
import icons { Icon }
import extra/data_table { DataTable }
import ../desk
import ../office
import ../parts/frame { Frame }
import ../rules/entry { CustomerId }
import ../rules/patterns { patterns }
import ../rules/stretches
import ../words

pub data Row { id: CustomerId, name: Text, phone: Text, address: Text, weekly: Int, pause: Text }
pub Row is fields.Fields

fn row_for(id: CustomerId) -> Row {
  customer = office.book.customer(id)
  weekly =
    patterns(office.book, id, office.today, office.now).sum(pattern => pattern.delivered_week.sum())
  next_pause = stretches.pauses(office.book, id).first_where(it => it.days.last >= office.today)
  pause = next_pause.map(it => "Paused {words.span(it.days)}") else ""
  Row { id, name: customer.name, phone: customer.phone, address: customer.address, weekly, pause }
}

view CafesScreen() at "/cafes" in Frame {
  live rows = office.book.customer_ids().map(row_for)
  live columns = [
    data_table.column("name", "Café"),
    data_table.column("phone", "Phone", sortable: false),
    data_table.column("address", "Address"),
    data_table.column("weekly", "Pieces a week"),
    data_table.column("pause", "Pause", sortable: false, cell_class: "wrap"),
  ]
  live table = data_table.table(@rows, row => "{row.id}", @columns, default_sort: "name")

  <title>"Cafés · Standing Orders"</title>
  <header>
    <hgroup>
      <h1>"Cafés"</h1>
      <p>"Open one to see its weekly pattern, or to pause it."</p>
    </hgroup>
    <button on.click={desk.open(:cafe(none))}><Icon name={icons.plus}/>"Add a café"</button>
  </header>
  <DataTable table={@table} label="Cafés" empty="There are no cafés yet.">
    view cell(row, field) {
      match field {
        "name" => <a class="row-link named" href="/cafes/{Int(row.id)}">{row.name}</a>
        "pause" => if not row.pause.is_empty() { <span class="tag">{row.pause}</span> }
        else => "{@table.cell_text(row, field)}"
      }
    }
  </DataTable>
}
