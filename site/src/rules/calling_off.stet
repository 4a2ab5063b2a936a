// What's proved of calling off a discontinuation.
import ./entry { Cell, Ending, Entry, Weekly }
import ./makeup { also, called_off, replaced_cell, resolved }
import ./old_patterns { continued_lines, was_cut_short }
import ./promises { Occasion }

// The order is what all the other entries make it. A line that an earlier version cut short at the
// switch goes on as well, which is only tested.
pub proof fn it_is_as_if_never_discontinued(at: Occasion, ending: Ending, cell: Cell) {
  require cell.day >= ending.from and not at.is_started(cell)

  spec entries = at.book.entries_for(cell.customer, cell.day)

  require none_is_cut_short(entries, ending) and entries.size < Size.max_items()

  claim at.after(:called_off(ending), cell)
    == resolved(others(entries, ending), :delivered, cell, []).order()

  leaving_out(entries, ending, cell, also([], ending), [])
}

spec fn others(entries: [Entry], ending: Ending) -> [Entry] {
  entries.filter(entry => entry.change != :ending(ending))
}

spec fn none_is_cut_short(entries: [Entry], ending: Ending) -> Bool {
  every entry in entries {
    entry.change is not :weekly(weekly) or every line in weekly.lines {
      line.asked_from is not none or line.days.last + 1 != ending.from
    }
  }
}

proof fn leaving_out(
  entries: [Entry],
  ending: Ending,
  cell: Cell,
  more: List<Ending>,
  fewer: List<Ending>,
) {
  require none_is_cut_short(entries, ending)
  require fewer.size <= more.size and more.size + entries.size <= Size.max_items()
  require every it: Ending { more.has(it) == (it == ending or fewer.has(it)) }
  claim resolved(entries, :delivered, cell, more)
    == resolved(others(entries, ending), :delivered, cell, fewer)

  if entries.last() is some(last) {
    earlier = entries[..entries.size - 1]
    leaving_out(earlier, ending, cell, more, fewer)
    if called_off(last, cell) is some(it) {
      leaving_out(earlier, ending, cell, also(more, it), also(fewer, it))
    }

    if replaced_cell(last, cell) is some((replaced, _)) {
      leaving_out(earlier, ending, replaced, more, fewer)
    }

    if last.change is :weekly(weekly) { continued_alike(weekly, ending, more, fewer) }
  }
}

proof fn continued_alike(weekly: Weekly, ending: Ending, more: List<Ending>, fewer: List<Ending>) {
  require every line in weekly.lines { not was_cut_short(line, weekly.customer, ending) }
  require every it: Ending { more.has(it) == (it == ending or fewer.has(it)) }
  claim continued_lines(:weekly(weekly), more) == continued_lines(:weekly(weekly), fewer)

  filter_same(
    weekly.lines,
    line => more.any(it => was_cut_short(line, weekly.customer, it)),
    line => fewer.any(it => was_cut_short(line, weekly.customer, it)),
  )
}
