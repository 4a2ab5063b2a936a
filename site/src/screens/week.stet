// A week's production at a glance, and the doughs to start next.
import icons { Icon }
import ../office
import ../parts/bread_grid { BreadGrid }
import ../parts/frame { Frame }
import ../parts/loaf { Loaf }
import ../parts/week_buttons { WeekButtons }
import ../rules/days { Day, date_of }
import ../rules/endings
import ../rules/sheet { Bake, Sheet, batch_of }
import ../rules/starts { Start, starts_on }
import ../words

view WeekScreen() at "/week" in Frame {
  var weeks_ahead = 0

  live first = office.today + 7 * @weeks_ahead
  live sheets = List.filled_by(7, offset => Sheet(office.book, @first + offset))

  <title>"Week · Standing Orders"</title>
  <header>
    <hgroup>
      <h1>"{words.day(@first)} to {words.day(@first + 6)}"</h1>
      <p>"Pieces to deliver, and their trays. A shaded batch has been started."</p>
    </hgroup>
    <WeekButtons weeks_ahead={edit @weeks_ahead}/>
  </header>
  <BreadGrid
    label="Production"
    products={endings.products_on(office.book, @first)}
    headings={@sheets.map(sheet => words.short_day(sheet.day))}
    empty="There are no breads yet."
  >
    view day_cell(product, column) {
      bake = @sheets[column].bakes.get(Int(product)) else return
      <BatchCell bake={bake} day={@first + column}/>
    }
  </BreadGrid>
  <div class="columns">
    <Doughs when="today" day={office.today}/>
    <Doughs when="tomorrow" day={office.today + 1}/>
  </div>
}

view BatchCell(bake: Bake, day: Day) {
  live is_started = office.book.is_started(bake.product, day, office.now)

  <a
    class="batch"
    class.started={@is_started}
    class.overruled={bake.batch != bake.at_cutoff}
    href="/?date={date_of(day)}"
  >
    <b>{bake.batch.ordered}</b>
    <small>{words.trays(bake.batch.trays)}</small>
    if bake.batch != bake.at_cutoff {
      <Icon name={icons.triangle_alert} role="img" aria-label="Changed after the cutoff"/>
    } else if @is_started {
      <Icon name={icons.lock} role="img" aria-label="Started"/>
    }
  </a>
}

view Doughs(when: Str, day: Day) {
  live starts = starts_on(office.book, day)

  <section class="doughs">
    <h2>
      "Doughs to start "
      <span class="no-print">{when}</span>
      <span class="print-only">"on {words.day(day)}"</span>
    </h2>
    if @starts.is_empty() { <p class="muted">"There are none."</p> }
    <ul class="list">
      for start in @starts key (start.product, start.delivery) { <Dough start={start}/> }
    </ul>
  </section>
}

view Dough(start: Start) {
  live recipe = office.book.product(start.product).recipe
  live batch = batch_of(office.book, start.product, start.delivery)
  live at_cutoff = batch_of(office.book, start.product, start.delivery, reading: :at_cutoff)

  <li>
    <time>{words.clock(start.at.minute)}</time>
    <Loaf shape={@recipe.shape}/>
    <div>
      <b>{@recipe.name}</b>
      <small>
        "{@batch.baked} on {words.trays(@batch.trays)}, for {words.day(start.delivery)}"
      </small>
      if @at_cutoff.trays != @batch.trays {
        <small class="tag late">
          "Was {@at_cutoff.baked} on {words.trays(@at_cutoff.trays)} at the cutoff"
        </small>
      }
    </div>
    if office.book.is_started(start.product, start.delivery, office.now) {
      <span class="badge">"Started"</span>
    } else {
      <span class="badge success no-print">{words.time_left(start.at)}</span>
    }
  </li>
}
