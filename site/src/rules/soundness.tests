import json
import ./days { last_day }
import ./fixtures {
  credited, ending, holiday, lark, monday, morning, old_version_pattern, once, pause, priced, rolls,
  small_book, sourdough,
}

const stranger = CustomerId(2)
const pie = ProductId(3)

fn is_sound_with(change: Change) -> Bool {
  is_sound(small_book().with_change(change, morning, "", false))
}

test "a book is sound up to the limits of what a form can write" {
  expect is_sound_with(
    each(
      old_version_pattern(lark, rolls, [0, 0, 0, 0, 0, 0, 3 * 9999]),
      once(lark, rolls, monday, 9999),
      pause(lark, monday, last_day),
      holiday(monday, monday, :closed),
      ending(sourdough, monday, [(lark, rolls)]),
      priced(none, rolls, monday, 999.99),
      priced(lark, rolls, monday, none),
    )
  )
}

test "an entry with an unknown id, a wild number or a bread that replaces itself isn't sound" {
  expect not is_sound_with(
    each(
      old_version_pattern(stranger, rolls, [1, 1, 1, 1, 1, 1, 1]),
      old_version_pattern(lark, pie, [1, 1, 1, 1, 1, 1, 1]),
      old_version_pattern(lark, rolls, [0, 0, 0, 0, 0, 0, 3 * 9999 + 1]),
      once(stranger, rolls, monday, 1),
      once(lark, pie, monday, 1),
      once(lark, rolls, monday, 10_000),
      once(lark, rolls, last_day + 1, 1),
      pause(stranger, monday, monday),
      pause(lark, monday, last_day + 1),
      holiday(monday, last_day + 1, :closed),
      ending(pie, monday, []),
      ending(sourdough, monday, [(stranger, rolls)]),
      ending(sourdough, monday, [(lark, pie)]),
      ending(sourdough, monday, [(lark, sourdough)]),
      priced(stranger, rolls, monday, 1),
      priced(lark, pie, monday, 1),
      priced(lark, rolls, last_day + 1, 1),
      priced(none, rolls, monday, none),
      credited(stranger, rolls, monday, 1),
      credited(lark, pie, monday, 1),
      credited(lark, rolls, last_day + 1, 1),
    )
  )
}

test "an entry that notes the cutoff of a bread that isn't there isn't sound" {
  text = json.encode(small_book()).replace(`"first_open":[`, `"first_open":[0,`)
  expect not is_sound(json.decode<Book>(text))
}
