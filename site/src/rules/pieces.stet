// The number of pieces that can be typed into one box of a form.
import ./entry { Count }

// More than this is taken for a slip of the keys.
pub const max_pieces = 9999

pub fn read_pieces(text: Str) -> Count? {
  pieces = try text.trim().parse_digits(10)
  if pieces <= max_pieces { pieces } else { none }
}

expect ["0", " 12 ", "9999"].map(read_pieces) == [0, 12, 9999]
expect ["", "-1", "1.5", "12x", "10000"].all(text => read_pieces(text) is none)
