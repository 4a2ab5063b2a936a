// A month's statements.
import browser
import fields
import icons { Icon }
import time { YearMonth }
import extra/data_table
import ../desk
import ../office
import ../parts/frame { Frame }
import ../parts/issuing { IssueButton, Standing }
import ../parts/print_button { PrintButton }
import ../parts/statement_sheet { StatementSheet, Total }
import ../printing
import ../rules/days { date_of, day_of }
import ../rules/entry { CustomerId }
import ../rules/money { Usd }
import ../rules/months { Bills, bills_for }
import ../rules/spreadsheet { as_csv }
import ../words

// It's last month, unless the address has one that makes sense.
fn chosen_month(asked: YearMonth?) -> YearMonth {
  if asked is some(month) and day_of(month.first_day()) is not none { return month }
  date_of(office.today - date_of(office.today).day).year_month()
}

// With a café, it shows that one's statement.
view StatementsScreen(month: YearMonth? = none, cafe: Int? = none) at "/statements" in Frame {
  live shown = chosen_month(month)
  live bills = bills_for(office.book, @shown, office.today)

  <title>"Statements for {words.month(@shown)} · Standing Orders"</title>
  if cafe is some(number) {
    <OneCafe bills={@bills} number={number}/>
  } else {
    <WholeMonth bills={@bills}/>
  }
}

view WholeMonth(bills: Bills) {
  <header>
    <hgroup>
      <h1>"Statements for {words.month(bills.month)}"</h1>
      <Standing bills={bills}/>
    </hgroup>
    <div class="row no-print">
      <DetailsButton/>
      <button class="ghost" on.click={desk.open(:credit(none))}>"Give a credit"</button>
      <button class="ghost" on.click={download(bills)}>
        <Icon name={icons.download}/>"Download CSV"
      </button>
      <PrintButton/>
      <MonthLink
        month={bills.month.plus_months(-1)}
        label="A month earlier"
        icon={icons.chevron_left}
      />
      <MonthLink
        month={bills.month.plus_months(1)}
        label="A month later"
        icon={icons.chevron_right}
      />
    </div>
  </header>
  <Unpriced bills={bills}/>
  <div class="row summary">
    <p class="month-total">"Total " <Total sum={bills.total()} is_priced={bills.is_priced()}/></p>
    <IssueButton bills={bills}/>
  </div>
  <Totals bills={bills}/>
  <OnPaper bills={bills}/>
}

fn download(bills: Bills) {
  mark = if bills.is_issued() { "" } else { "-draft" }
  Files.download(File([as_csv(bills)], "statements-{bills.month}{mark}.csv"))
}

view DetailsButton() {
  <button class="ghost" on.click={desk.open(:details)}>"Our details"</button>
}

// A month has thousands of lines, so they're only drawn while it's being printed.
view OnPaper(bills: Bills) {
  if printing.is_under_way {
    <div class="on-paper print-only">
      for statement in bills.statements { <StatementSheet bills={bills} statement={statement}/> }
    </div>
  }
}

view MonthLink(month: YearMonth?, label: Str, icon: icons.Drawing) {
  other = month else return

  <a class="button icon" aria-label={label} href="/statements?month={other}"><Icon name={icon}/></a>
}

view Unpriced(bills: Bills) {
  for it in bills.unpriced() key it.product {
    <p class="alert warning unpriced">
      <span>
        "{it.pieces} × {bills.bread(it.product)} with no price, from {words.day(it.first)}. "
        <button
          class="link no-print"
          aria-label="Price {bills.bread(it.product)}"
          on.click={desk.open(:price(none, it.product, it.first))}
        >
          "Set its price"
        </button>
      </span>
    </p>
  }
}

pub data Row { id: CustomerId, number: Int?, name: Text, total: Usd, is_priced: Bool }
pub Row is fields.Fields

view Totals(bills: Bills) {
  live rows = bills.statements.map(it => {
    number = bills.number(it.customer)
    Row { id: it.customer, number, name: it.name, total: it.total(), is_priced: it.is_priced() }
  })

  live columns = [
    data_table.column("name", "Café", cell_class: "wrap"),
    data_table.column("number", "No.", hidden: not bills.is_issued()),
    data_table.column("total", "Total", cell_class: "wrap"),
  ]
  live table = data_table.table(@rows, row => "{row.id}", @columns, is_paged: false)

  <data_table.Table
    class="totals"
    table={@table}
    label="Statements"
    empty="No café has a statement for this month."
    cards={false}
  >
    view cell(row, field) {
      match field {
        "name" => <a
          class="row-link named"
          href="/statements?month={bills.month}&cafe={Int(row.id)}"
        >
          {row.name}
        </a>
        "number" => if row.number is some(number) { {number} }
        "total" => <Total sum={row.total} is_priced={row.is_priced}/>
        else => "{@table.cell_text(row, field)}"
      }
    }
  </data_table.Table>
}

view OneCafe(bills: Bills, number: Int) {
  live statement = bills.statements.first_where(it => Int(it.customer) == number)

  <header class="no-print">
    <hgroup>
      <h1>"Statement for {words.month(bills.month)}"</h1>
      <p><a href="/statements?month={bills.month}">"All the month's statements"</a></p>
    </hgroup>
    <div class="row">
      <DetailsButton/>
      <button class="ghost" on.click={desk.open(:credit(@statement?.customer))}>
        "Give a credit"
      </button>
      <PrintButton/>
    </div>
  </header>
  if @statement is some(statement) {
    <StatementSheet bills={bills} statement={statement}/>
  } else {
    <p class="empty">"That café has no statement for this month."</p>
  }
}
