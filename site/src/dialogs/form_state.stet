// What has been typed into a form either makes something to save, or has a problem.
pub type FormState<T> = ready(T) | unfinished(Text)

// A function that reads a form's fields fails with this, and the office is shown its message.
pub data Unfinished { message: Text }

pub fn state_of<T: Owned>(read_fields: fn() -> T fails Unfinished) -> FormState<T> {
  :ready(read_fields()) catch e { :unfinished(e.message) }
}

pub fn FormState.problem(self) -> Text? {
  if self is :unfinished(message) { message } else { none }
}
