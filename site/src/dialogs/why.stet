// Explains one quantity, entry by entry.
import widgets/dialog
import ../desk
import ../office
import ../parts/bake_list { CutoffNote }
import ../parts/loaf { Loaf }
import ../rules/entry { Cell }
import ../rules/story { Step, story }
import ../words

pub view Why(cell: Cell) {
  live recipe = office.book.product(cell.product).recipe
  live steps = story(office.book, cell)

  <dialog.Dialog aria-label="Why this many" on.close={desk.close()}>
    <div class="answer">
      <Loaf shape={@recipe.shape}/>
      <div>
        <h2>{words.amount(cell)}</h2>
        <p>"For {office.book.customer(cell.customer).name} on {words.day(cell.day)}"</p>
        <CutoffNote product={cell.product} day={cell.day}/>
      </div>
    </div>
    if @steps.is_empty() { <p class="empty">"Nothing was ordered for this day."</p> }
    <ol class="story">
      for index, step in @steps key index { <StoryStep step={step} cell={cell}/> }
    </ol>
    <footer class="row">
      if cell.day >= office.today {
        <button on.click={desk.open(:once(cell.customer, cell.day))}>"Change this day"</button>
      }
      <button class="end" autofocus on.click={desk.close()}>"Close"</button>
    </footer>
  </dialog.Dialog>
}

view StoryStep(step: Step, cell: Cell) {
  <li class.missed={step.timing == :too_late}>
    <div>
      <p class="what">{what_happened(step, cell)}</p>
      <small>
        "Entered {words.moment(step.entry.written)}"
        if not step.entry.note.is_blank() { " · {step.entry.note}" }
      </small>
      match step.timing {
        :in_time => {}
        :overruled => <small class="tag late">"After the cutoff, and changed anyway"</small>
        :too_late => <small class="tag late">"Came after the cutoff, so it wasn't applied"</small>
      }
    </div>
    <b class="running">{step.after}</b>
  </li>
}

fn what_happened(step: Step, cell: Cell) -> Text {
  match step.entry.change {
    :weekly(weekly) => {
      line = weekly.lines.first_where(it => it.product == cell.product and it.days.has(cell.day))
        else panic("a story only has the entries that mention its product")
      "Weekly pattern: {line.week[step.weekday]} every {words.weekday(step.weekday, short: false)}"
    }
    :once(once) => match once.lines.first_where(it => it.product == cell.product)?.quantity {
      some(count) => "One-time change to {count}"
      none => "Back to the usual order"
    }
    :pause(pause) => "{if pause.is_away { "Paused" } else { "Resumed" }} {words.span(pause.days)}"
    :holiday(holiday) => "Holiday: {words.opening(holiday.opening)}"
    :ending(ending) if ending.product == cell.product =>
      "Discontinued from {words.day(ending.from)}"
    :ending(ending) => {
      "{step.after - step.before} in place of {office.book.product(ending.product).recipe.name}"
    }
  }
}
