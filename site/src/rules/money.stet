// Sums of money, which are exact to the cent.
pub type Usd = Decimal(2)

// What one piece costs.
pub type Price = Usd where 0 <= it <= 999.99

pub fn read_price(text: Str) -> Price? {
  typed = text.trim()
  number = typed.strip_prefix("$") else typed
  if not number.replace(".", "").bytes.all(it => it.is_digit()) { return none }
  Price.of(try Usd.read(number))
}

expect ["0", " 1.3 ", "$1.45", ".65", "999.99"].map(read_price) == [0, 1.30, 1.45, 0.65, 999.99]
expect ["", ".", "$", "1.455", "-1", "1000", "1,45", "1e2"].all(text => read_price(text) is none)
