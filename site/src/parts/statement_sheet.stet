// One café's statement, as it's sent.
import fields
import extra/data_table
import extra/data_table/pagination { Pagination }
import ../printing
import ../rules/money { Price, Usd }
import ../rules/months { Bills }
import ../rules/our_details { Details }
import ../rules/statements { Statement, StatementLine, total }
import ../rules/terms { Terms, terms_of }
import ../words

pub view StatementSheet(bills: Bills, statement: Statement) {
  live own = statement.lines.filter(line => line.kind != :correction)
  live corrections = statement.corrections()

  <article class="statement">
    <Letterhead details={bills.details}/>
    <header>
      <div>
        <h2>{statement.name}</h2>
        <p class="address">{statement.address}</p>
      </div>
      <div class="about">
        <b>
          if bills.number(statement.customer) is some(number) {
            "Statement no. {number}"
          } else {
            "Draft statement"
          }
        </b>
        <span>{words.month(bills.month)}</span>
        if bills.issued_on is some(day) { <span>"Issued on {words.full_date(day)}"</span> }
      </div>
    </header>
    if not @own.is_empty() {
      <h3>"By bread"</h3>
      <Subtotals bills={bills} statement={statement}/>
    }
    if not @corrections.is_empty() {
      <p class="corrected">
        "Corrections to earlier months "
        <Total sum={total(@corrections)} is_priced={@corrections.all(it => it.price is not none)}/>
      </p>
    }
    <p class="due">"Total " <Total sum={statement.total()} is_priced={statement.is_priced()}/></p>
    <Payment terms={terms_of(bills, statement)}/>
    if not @corrections.is_empty() {
      <h3>"Corrections"</h3>
      <div class="corrections"><Lines label="Corrections" bills={bills} lines={@corrections}/></div>
    }
    if not @own.is_empty() {
      <h3>"Day by day"</h3>
      <div class="lines"><Lines label="Day by day" bills={bills} lines={@own}/></div>
    }
  </article>
}

view Letterhead(details: Details) {
  if details.name.is_empty() and details.address.is_empty() { return }
  <div class="letterhead">
    if not details.name.is_empty() { <b>{details.name}</b> }
    if not details.address.is_empty() { <p class="address">{details.address}</p> }
  </div>
}

view Payment(terms: Terms) {
  match terms {
    :unstated => {}
    :nothing_to_pay => <p class="terms"><b>"Nothing to pay"</b></p>
    :to_pay(due, how) => {
      if due is some(it) { <p class="terms"><b>{words.due(it)}</b></p> }
      if not how.is_empty() { <p class="terms">{how}</p> }
    }
  }
}

pub view Total(sum: Usd, is_priced: Bool) {
  <b>{words.money(sum)}</b>
  if not is_priced {
    " " <span class="tag late">"plus pieces with no price"</span>
  }
}

pub data Row {
  place: Int,
  day: Text = "",
  bread: Text,
  kind: Text = "",
  pieces: Int,
  price: Price?,
  amount: Usd?,
}

pub Row is fields.Fields

view Subtotals(bills: Bills, statement: Statement) {
  live subtotals = statement.subtotals()
  live rows = List.filled_by(@subtotals.size, place => {
    it = @subtotals[place]
    Row {
      place,
      bread: bills.bread(it.product),
      pieces: it.pieces,
      price: it.price,
      amount: it.amount(),
    }
  })

  <Figures class="subtotals" label="By bread" headings={[("bread", "Bread")]} rows={@rows}/>
}

view Lines(label: Str, bills: Bills, lines: [StatementLine]) {
  live rows = List.filled_by(lines.size, place => {
    line = lines[place]
    Row {
      place,
      day: words.day_in(bills.month.year, line.day),
      bread: bills.bread(line.product),
      kind: words.capitalized(line.kind.label)
        + if line.note.is_empty() { "" } else { ": {line.note}" },
      pieces: line.pieces,
      price: line.price,
      amount: line.amount(),
    }
  })

  <Figures
    label={label}
    headings={[("day", "Day"), ("bread", "Bread"), ("kind", "Kind")]}
    rows={@rows}
  />
}

// A month's own lines fit, but a price that reaches back for years can make many more corrections.
const rows_to_a_screen = 1000

// Each heading has a field and its label. The pieces, the price and the amount come after them.
view Figures(label: Str, headings: [(Str, Str)], rows: List<Row>, ...div) {
  var page = 1

  live columns = (
    headings.map(it => it) + [("pieces", "Pieces"), ("price", "Price"), ("amount", "Amount")]
  ).map(
    ((field, heading)) => data_table.column(field, heading, sortable: false, cell_class: "wrap")
  )

  live query = if printing.is_under_way {
    data_table.Query { page_size: max(1, rows.size) }
  } else {
    data_table.Query { page: @page, page_size: rows_to_a_screen }
  }
  live table = data_table.table(rows, row => "{row.place}", @columns, query: @query)

  <div ...>
    <data_table.Table table={@table} label={label} cards={false}>
      view cell(row, field) {
        match field {
          "price" => if row.price is some(price) {
            {words.money(price)}
          } else {
            <span class="tag late">"No price"</span>
          }
          "amount" => if row.amount is some(amount) { {words.money(amount)} }
          else => "{@table.cell_text(row, field)}"
        }
      }
    </data_table.Table>
    if @table.page_count > 1 {
      <Pagination
        label="Pages of {label}"
        page={@table.page_number}
        page_count={@table.page_count}
        on.change={@page = value}
      />
    }
  </div>
}
