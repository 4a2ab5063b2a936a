// What every form that changes orders has in common. It shows what's too late before anything is
// saved, and it's the only way to overrule a cutoff.
import icons { Icon }
import ../desk
import ../office
import ../rules/entry { Change }
import ../rules/review { LateBatch, Request, late_batches }
import ../saves
import ../words
import ./form_dialog { FormDialog }
import ./form_state { FormState }

pub view ChangeForm(
  title: Str,
  state: FormState<Change>,
  note_label: Str,
  news: Str,
  children: view(),
) {
  var note = ""
  var is_out_of_date = false

  // A yes holds only for the list that it was given to, so it lapses whenever that changes.
  var agreed = List<LateBatch>()

  live late = if state is :ready(change) {
    late_batches(office.book, change, office.now)
  } else {
    []
  }

  live overrules = not @late.is_empty() and @agreed == @late
  live save_label = if @overrules {
    "Overrule the cutoff"
  } else if @late.is_empty() {
    "Save"
  } else {
    "Save what's in time"
  }

  fn save() {
    :ready(change) = state else return
    request = Request { change, note: @note.trim(), shown: @late, overrules: @overrules }
    @is_out_of_date = not saves.write(request, outcome(request, news))
    if not @is_out_of_date { desk.close() }
  }

  <FormDialog
    title={title}
    save_label={@save_label}
    problem={state.problem()}
    is_drastic={@overrules}
    reminder={
      if not @late.is_empty() { "Some of this is too late. See the end of the form." } else { none }
    }
    on.save={save()}
  >
    <div class="beside">
      <div class="stack">children()</div>
      <aside class="stack">
        <label>{note_label} <input value={edit @note}/></label>
        <div class="review" aria-live="polite">
          if @is_out_of_date {
            <p class="alert warning">
              "A cutoff has just passed, or the book has changed. Check this again."
            </p>
          }
          if not @late.is_empty() {
            <TooLate
              late={@late}
              overrules={@overrules}
              on.agree={@agreed = if value { @late } else { [] }}
            />
          } else if state is :ready(_) {
            <p class="in-time">
              <Icon name={icons.circle_check}/>"In time. No batch that's been started is affected."
            </p>
          } else {
            <p class="muted">"Anything that's too late will be listed here before you save."</p>
          }
        </div>
      </aside>
    </div>
  </FormDialog>
}

fn outcome(request: Request, news: Str) -> Text {
  if request.overrules { return "Changed after the cutoff." }
  if request.shown.is_empty() { news } else { "Noted. What had been started stays as it was." }
}

view TooLate(late: [LateBatch], overrules: Bool, on.agree: Bool) {
  <div class="too-late">
    <h3><Icon name={icons.lock}/>"Too late for {late.size.with_noun("batch", "batches")}"</h3>
    <ul>
      for batch in late key (batch.product, batch.day) {
        <LateRow batch={batch} overrules={overrules}/>
      }
    </ul>
    for batch in late key (batch.product, batch.day) { <StillCharged batch={batch}/> }
    <label>
      <input type="checkbox" checked={overrules} on.change={on.agree(checked)}/>
      "Change these anyway. The bakers have agreed."
    </label>
  </div>
}

view StillCharged(batch: LateBatch) {
  for line in batch.lines if line.canceled_late > 0 {
    pieces = "{line.canceled_late} × {words.bread(batch.product)} on {words.day(batch.day)}"
    <p class="charged">
      "If you overrule, {words.cafe(line.customer)} still pays for {pieces}, as canceled late."
    </p>
  }
}

view LateRow(batch: LateBatch, overrules: Bool) {
  <li>
    <b>"{words.bread(batch.product)}, {words.day(batch.day)}"</b>
    for line in batch.lines {
      (gets, misses) = if overrules {
        (line.asked, line.started)
      } else {
        (line.started, line.asked)
      }
      <span>"{words.cafe(line.customer)} gets {gets}, not {misses}."</span>
    }
    <small>{tray_effect(batch)}</small>
  </li>
}

fn tray_effect(late: LateBatch) -> Text {
  (started, asked) = (late.started, late.asked)
  if started.trays == asked.trays {
    "Changing it fits the same {words.trays(started.trays)}, with {asked.spare} spare."
  } else {
    "Changing it means {words.trays(asked.trays)} in place of {started.trays}."
  }
}
