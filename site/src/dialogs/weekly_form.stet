// Edits a café's weekly pattern, from a chosen day on.
import time
import ../office
import ../parts/bread_grid { BreadGrid, weekday_headings }
import ../rules/days { Weekday, date_of, day_of }
import ../rules/endings
import ../rules/entry { Change, CustomerId, Week, Weekly, WeeklyLine }
import ../rules/pieces { max_pieces, read_pieces }
import ../rules/product { ProductId }
import ../rules/revisions { Revision, revisions }
import ../rules/switches
import ../words
import ./change_form { ChangeForm }
import ./dates { DateField, coming_day }
import ./form_state { Unfinished, state_of }

// Only the boxes that have been typed in are kept, so the rest follow the chosen day's pattern.
type Typed = Map<(ProductId, Weekday), Text>

pub view WeeklyForm(customer: CustomerId) {
  var date: time.Date? = date_of(office.today + 1)
  var typed = Map<(ProductId, Weekday), Text>()
  var replaces_plans = false

  live current = revisions(office.book, customer, day_of(@date) else office.today, office.now)
  live edited = @current.filter(row => is_edited(row, @typed) catch _ { false })
  live state = state_of(() => change(customer, @date, @current, @typed, @replaces_plans))

  <ChangeForm
    title="Weekly pattern for {words.cafe(customer)}"
    state={@state}
    note_label="Note"
    news="Saved the new weekly pattern."
  >
    <div class="pair"><DateField label="Starting on" date={edit @date}/></div>
    <BreadGrid
      label="Pieces for each day"
      products={@current.map(row => row.product)}
      headings={weekday_headings()}
      empty="Add a bread first."
    >
      view day_cell(product, weekday) {
        row = @current.first_where(it => it.product == product) else return
        <Box
          row={row}
          weekday={weekday}
          typed={@typed.get((product, weekday))}
          on.type={@typed[(product, weekday)] = value}
        />
      }
    </BreadGrid>
    for row in @edited { <RowNotes row={row}/> }
    if @edited.any(row => not row.plans.is_empty()) {
      <label>
        <input type="checkbox" checked={edit @replaces_plans}/>
        "Replace what's planned for later too"
      </label>
    }
  </ChangeForm>
}

view Box(row: Revision, weekday: Weekday, typed: Text?, on.type: Text) {
  live count = row.asked_week[weekday]
  live text = typed else (if @count == 0 { "" } else { "{@count}" })

  <input
    class="box"
    class.changed={read_box(@text) != @count}
    inputmode="numeric"
    placeholder="–"
    aria-label="{words.bread(row.product)} on {words.weekday(weekday, short: false)}"
    aria-invalid={read_box(@text) is none}
    value={@text}
    on.input={on.type(value)}
  />
}

view RowNotes(row: Revision) {
  live name = words.bread(row.product)

  for next in row.plans key next.from {
    <p class="plan">
      "{@name} is planned to change on {words.day(next.from)}, to {words.week(next.week)}."
    </p>
  }
  for note in carry_notes(row) { <p class="plan">{note}</p> }
}

// What's added to this pattern at a switch, and where the pattern goes at its own.
fn carry_notes(row: Revision) -> List<Text> {
  var notes = List<Text>()
  for (replaced, from) in switches.taken_over(office.book, row.customer, row.product) {
    (name, old_name) = (words.bread(row.product), words.bread(replaced))
    if from > row.start {
      notes.push("From {words.day(from)}, the order of {old_name} is added to this {name}.")
    } else if from > office.today {
      notes.push("This is the whole number of {name}, including what replaces {old_name}.")
    }
  }

  onward = endings.onward(endings.standing(office.book), row.customer, row.product)
  for ending in onward {
    outcome = match ending.replacement_for(row.customer) {
      some(next) => "carries over to {words.bread(next)}"
      none => "won't carry over to a replacement"
    }

    name = words.bread(ending.product)
    notes.push("{name} is discontinued from {words.day(ending.from)}, and this {outcome}.")
  }

  own = onward.first() else return notes
  notes + switches.whole_numbers(office.book, own, row.customer).map(whole => {
    "It doesn't alter the whole number that was entered, {words.whole_number(whole)}."
  })
}

fn read_box(text: Str) -> Int? {
  if text.is_blank() { 0 } else { read_pieces(text) }
}

fn typed_week(row: Revision, typed: Typed) -> Week {
  var week = copy row.asked_week
  for weekday in 0..=6 {
    text = typed.get((row.product, weekday)) else continue
    week[weekday] = read_box(text) else {
      name = words.bread(row.product)
      fail Unfinished { message: "{name} needs whole numbers from 0 to {max_pieces}." }
    }
  }

  week
}

fn is_edited(row: Revision, typed: Typed) -> Bool {
  if typed_week(row, typed) != row.asked_week { return true }
  typed.any((box, _) => box.0 == row.product) and row.has_missed_an_open_day(office.book)
}

fn change(
  customer: CustomerId,
  date: time.Date?,
  current: [Revision],
  typed: Typed,
  replaces_plans: Bool,
) -> Change {
  _ = coming_day(date, "Choose the day when it starts.")
  var lines = List<WeeklyLine>()
  for row in current {
    if is_edited(row, typed) {
      lines.append(row.lines_for(office.book, typed_week(row, typed), replaces_plans))
    }
  }

  if lines.is_empty() { fail Unfinished { message: "Nothing has been changed yet." } }
  :weekly(Weekly { customer, lines })
}
