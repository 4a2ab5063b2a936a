// Calls off a bread's discontinuation.
import ../office
import ../rules/endings
import ../rules/entry { Change, Ending }
import ../rules/switches { whole_numbers }
import ../words
import ./change_form { ChangeForm }
import ./form_state { FormState }

pub view KeepForm(ending: Ending) {
  live name = words.bread(ending.product)
  live state: FormState<Change> = if endings.can_call_off(office.book, ending, office.now) {
    :ready(:called_off(ending))
  } else if endings.standing(office.book).has(ending) {
    :unfinished("It's too late, since the doughs for the switch have been started.")
  } else {
    :unfinished("This has just been called off or undone.")
  }

  live kept = office.customers_by_name
    .map(customer => (customer, whole_numbers(office.book, ending, customer)))
    .filter(it => not it.1.is_empty())

  <ChangeForm title="Keep making {@name}" state={@state} note_label="Reason" news="Kept {@name}.">
    <p>
      "{@name} was to stop on {words.day(ending.from)}. "
      "Every café's order will be as if it had never been discontinued, with the changes since."
    </p>
    if not @kept.is_empty() {
      <p class="alert warning">
        "These cafés keep a whole number that was entered for a replacement, and get their {@name} as well."
      </p>
      <ul class="list kept">
        for (customer, numbers) in @kept key customer {
          <li>
            <div>
              <b>{words.cafe(customer)}</b>
              for index, number in numbers key index { <small>{words.whole_number(number)}</small> }
            </div>
          </li>
        }
      </ul>
    }
  </ChangeForm>
}
