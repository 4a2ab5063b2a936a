// Compares the pattern's form with a diary of the days on which a café's sourdough is meant to
// change. The diary knows nothing of cutoffs, so no hour makes a difference to it.
import ./book { Book }
import ./days { Day, Stamp, weekday_of }
import ./entry { Week, Weekly }
import ./fixtures { lark, monday, sourdough }
import ./lateness { Reading }
import ./plans { Plan }
import ./revisions { revisions }

type Small = Int where 0 <= it <= 4
type Few = Int where 0 <= it <= 1

// There are few boxes and few numbers, so that patterns often come out alike.
data Edit { ahead: Small, box: Few, count: Few, replaces_plans: Bool, overrules: Bool }
type Step = edit_box(Edit) | wait(Small)
type Steps = List<Step> where it.size <= 12

fn week_on(diary: [Plan], day: Day) -> Week {
  diary.last_where(it => it.from <= day)?.week else panic("the diary begins long ago")
}

fn with_pattern(diary: [Plan], new: Plan, replaces_plans: Bool) -> List<Plan> {
  var kept = diary.filter(it => it.from < new.from)
  if new.week != week_on(diary, new.from - 1) { kept.push(new) }
  if replaces_plans { kept } else { kept + diary.filter(it => it.from > new.from) }
}

test "the form names just the diary's plans, and only the tick replaces them" (steps: Steps) {
  set_time_limit(120s)
  var book = fixtures.small_book(), hour = monday * 24 + 9
  var diary: List<Plan> = [Plan { from: 0, week: [1, 2, 3, 4, 5, 6, 7] }]
  for step in steps {
    :edit_box(it) = step else {
      if step is :wait(length) { hour += [1, 2, 3, 12, 24][length] }
      continue
    }

    now = Stamp { day: hour / 24, minute: hour % 24 * 60 }
    start = now.day + it.ahead
    row = revisions(book, lark, start, now)[0]
    var week = copy row.asked_week
    week[1 + it.box] = 2 + it.box + 10 * it.count
    lines = row.lines_for(book, week, it.replaces_plans)

    // The form says that nothing has been changed.
    if week == row.asked_week or lines.is_empty() { continue }
    book.write(:weekly(Weekly { customer: lark, lines }), now, overrules: it.overrules)
    diary = with_pattern(diary, Plan { from: start, week }, it.replaces_plans)

    for day in now.day..now.day + 12 {
      shown = revisions(book, lark, day, now)[0]
      expect shown.asked_week == week_on(diary, day)
      expect shown.plans == diary.filter(plan => plan.from > day)
      reading = if book.is_started(sourdough, day, now) { Reading.asked } else { Reading.delivered }
      expect book.order(lark, sourdough, day, reading: reading).quantity(day)
        == week_on(diary, day)[weekday_of(day)]
    }
  }
}
