// Explains one quantity, entry by entry.
import widgets/dialog
import ../desk
import ../office
import ../parts/bake_list { CutoffNote }
import ../parts/loaf { Loaf }
import ../rules/entry { Cell, WeeklyLine }
import ../rules/shares { share_of }
import ../rules/story { Step, story }
import ../words

pub view Why(cell: Cell) {
  live recipe = office.book.product(cell.product).recipe
  live steps = story(office.book, cell)

  <dialog.Dialog aria-label="Why this many" on.close={desk.close()}>
    <div class="answer">
      <Loaf shape={@recipe.shape}/>
      <div>
        <h2>{words.amount(cell)}</h2>
        <p>"For {words.cafe(cell.customer)} on {words.day(cell.day)}"</p>
        <CutoffNote product={cell.product} day={cell.day}/>
      </div>
    </div>
    if @steps.is_empty() { <p class="empty">"Nothing was ordered for this day."</p> }
    <ol class="story">
      for index, step in @steps key index { <StoryStep step={step} cell={cell}/> }
    </ol>
    <footer class="row">
      if cell.day >= office.today {
        <button on.click={desk.open(:once(cell.customer, cell.day))}>"Change this day"</button>
      }
      <button class="end" autofocus on.click={desk.close()}>"Close"</button>
    </footer>
  </dialog.Dialog>
}

view StoryStep(step: Step, cell: Cell) {
  <li class.missed={step.timing == :too_late}>
    <div>
      <p class="what">{what_happened(step, cell)}</p>
      if step.timing != :too_late {
        for note in carry_notes(step, cell) { <small class="carried">{note}</small> }
      }
      <small>
        "Entered {words.moment(step.entry.written)}"
        if not step.entry.note.is_blank() { " · {step.entry.note}" }
      </small>
      match step.timing {
        :in_time => {}
        :overruled => <small class="tag late">"After the cutoff, and changed anyway"</small>
        :too_late => <small class="tag late">"Came after the cutoff, so it wasn't applied"</small>
      }
    </div>
    <b class="running">{step.after}</b>
  </li>
}

fn what_happened(step: Step, cell: Cell) -> Text {
  match step.entry.change {
    :weekly(_) => step.lines(cell.day).map(line => pattern_text(line, step, cell)).join(". ")
    :once(once) => match once.lines.first_where(it => it.product == cell.product)?.quantity {
      some(count) => "One-time change to {count}"
      none => "Back to the usual order"
    }
    :pause(pause) => "{if pause.is_away { "Paused" } else { "Resumed" }} {words.span(pause.days)}"
    :holiday(holiday) => "Holiday: {words.opening(holiday.opening)}"
    :ending(ending) if ending.product == cell.product =>
      "Discontinued from {words.day(ending.from)}"
    :ending(ending) => "{step.after - step.before} in place of {words.bread(ending.product)}"
    :called_off(ending) => "{words.bread(ending.product)} is kept after all"
    :price(_) | :credit(_) | :issue(_) => panic("billing has no part in a quantity")
  }
}

fn pattern_text(line: WeeklyLine, step: Step, cell: Cell) -> Text {
  whose = if line.product == cell.product { "" } else { " of {words.bread(line.product)}" }
  weekday = words.weekday(step.weekday, short: false)
  "Weekly pattern{whose}: {line.week[step.weekday]} every {weekday}"
}

// After a new pattern, what each bread that this one replaces adds to it.
fn carry_notes(step: Step, cell: Cell) -> List<Text> {
  if step.entry.change is not :weekly(_) { return [] }
  delivered = step.makeup.delivered(cell.day)
  step.makeup.usual[1..].map(replaced => {
    name = words.bread(replaced.product)
    if share_of(delivered, replaced.product) is some(share) and not share.is_covered() {
      "{share.quantity()} carried over from {name}"
    } else {
      "Nothing carried over from {name}, since the whole number was entered"
    }
  })
}
