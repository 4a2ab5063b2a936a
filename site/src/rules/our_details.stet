// Who a statement is from, and how it's to be paid.
import json { Json }

pub type DaysToPay = Int where 0 <= it <= 90

// Whatever is blank is left off a statement.
pub data Details is Json {
  name: Text = "",
  address: Text = "",
  how_to_pay: Text = "",
  days_to_pay: DaysToPay? = none,
}

pub fn read_days_to_pay(text: Str) -> DaysToPay? { DaysToPay.of(try text.trim().parse_digits(10)) }

expect ["0", " 14 ", "90"].map(read_days_to_pay) == [0, 14, 90]
expect ["", "91", "-1", "1.5", "1e1", "14 days"].all(text => read_days_to_pay(text) is none)
