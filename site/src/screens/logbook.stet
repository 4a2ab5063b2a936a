// Every entry in the book, newest first.
import fields
import icons { Icon }
import locale
import uploads
import extra/data_table { DataTable }
import ../backup
import ../office
import ../parts/frame { Frame }
import ../rules/entry { Change, Credit, Ending, NewPrice, Once, Weekly }
import ../rules/story
import ../saves
import ../stored_texts
import ../words

pub data Row { number: Int, cafe: Text, change: Text, note: Text }
pub Row is fields.Fields

view LogbookScreen() at "/logbook" in Frame {
  live rows = List.filled_by(office.book.entries.size, index => row_for(index))
  live columns = [
    data_table.column("number", "Entered", searchable: false),
    data_table.column("cafe", "Café", filter: true),
    data_table.column("change", "Change", sortable: false, cell_class: "wrap"),
    data_table.column("note", "Note", sortable: false, cell_class: "wrap"),
  ]
  live table = data_table.table(@rows, row => "{row.number}", @columns, default_sort: "-number")

  <title>"Logbook · Standing Orders"</title>
  <header>
    <hgroup>
      <h1>"Logbook"</h1>
      <p>"Every change to an order or a bill, and when it was entered."</p>
    </hgroup>
    if office.book.can_undo(office.now) {
      <button on.click={saves.undo(office.book.entries.last())}>
        <Icon name={icons.undo_2}/>"Undo the last entry"
      </button>
    }
  </header>
  <DataTable table={@table} label="Entries" empty="Nothing has been entered yet.">
    view cell(row, field) {
      entry = office.book.entries.get(row.number) else return
      match field {
        "number" => "{words.capitalized(words.moment(entry.written))}"
        "change" => {
          "{row.change} "
          if entry.overrules {
            <span class="tag late">"Overruled a cutoff"</span>
          } else if story.came_too_late(office.book, row.number) {
            <span class="tag late">"Missed a cutoff"</span>
          }
        }
        else => "{@table.cell_text(row, field)}"
      }
    }
  </DataTable>
  <Backups/>
}

view Backups() {
  <section class="no-print">
    <h2>"Backups"</h2>
    <p>"The book is kept only in this browser, so download a copy now and then."</p>
    <div class="row">
      <button on.click={backup.download()}><Icon name={icons.download}/>"Download a backup"</button>
      <uploads.FileButton
        accept=".json"
        multiple={false}
        on.files={for file in value { backup.restore(file) }}
      >
        <Icon name={icons.upload}/>"Restore a backup"
      </uploads.FileButton>
      <button class="ghost end" on.click={backup.start_empty()}>"Start an empty book"</button>
    </div>
    if stored_texts.unreadable is some(text) {
      <p>"A book that was saved here couldn't be read. Its text has been kept just as it was."</p>
      <div class="row">
        <button on.click={backup.download_unreadable(text)}>
          <Icon name={icons.download}/>"Download the unreadable book"
        </button>
        <button class="ghost" on.click={backup.discard_unreadable(text)}>
          "Discard the unreadable book"
        </button>
      </div>
    }
  </section>
}

fn row_for(number: Int) -> Row {
  entry = office.book.entries[number]
  cafe = entry.change.customer().map(words.cafe) else "Everyone"
  Row { number, cafe, change: summary(entry.change), note: entry.note }
}

fn summary(change: Change) -> Text {
  match change {
    :weekly(weekly) => weekly_summary(weekly)
    :once(once) => once_summary(once)
    :pause(pause) => "{if pause.is_away { "Paused" } else { "Resumed" }} {words.span(pause.days)}."
    :holiday(holiday) =>
      "{words.capitalized(words.span(holiday.days))}, {words.opening(holiday.opening)}."
    :ending(ending) => ending_summary(ending)
    :called_off(ending) => "{words.bread(ending.product)} is kept after all, and doesn't stop on {words.day(ending.from)}."
    :price(price) => price_summary(price)
    :credit(credit) => credit_summary(credit)
    :issue(issue) => "Issued {words.month(issue.month)}: {words.numbers(issue)}."
  }
}

fn price_summary(it: NewPrice) -> Text {
  (bread, from) = (words.bread(it.product), words.day(it.from))
  price = it.price else return "Back on the list price for {bread} from {from}."
  whose = if it.customer is none { "List" } else { "Own" }
  "{whose} price for {bread}: {words.money(price)} from {from}."
}

fn credit_summary(credit: Credit) -> Text {
  what = "{words.bread(credit.product)} on {words.day(credit.day)}"
  if credit.pieces == 0 { "No credit for {what}." } else { "Credit for {credit.pieces} × {what}." }
}

fn weekly_summary(weekly: Weekly) -> Text {
  from =
    weekly.lines.map(line => line.days.first).min().map(day => " from {words.day(day)}") else ""

  // A bread's pattern may be saved as several lines, which all have the same week.
  weeks = Set.of(weekly.lines.map(line => (line.product, line.week))).keys()
  lines = weeks.map(((product, week)) => "{words.bread(product)}: {words.week(week)}.")
  "Weekly{from}. {lines.join(" ")}"
}

fn once_summary(once: Once) -> Text {
  lines = once.lines.map(line => match line.quantity {
    some(count) => "{count} × {words.bread(line.product)}"
    none => "the usual {words.bread(line.product)}"
  })

  "Just for {words.day(once.day)}: {locale.list(lines)}."
}

fn ending_summary(ending: Ending) -> Text {
  swaps =
    ending.replacements.map(it => " {words.cafe(it.customer)} gets {words.bread(it.product)}.")
  "{words.bread(ending.product)} is discontinued from {words.day(ending.from)}.{swaps.join("")}"
}
