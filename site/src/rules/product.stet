// What the bakery makes, and when it's too late to change a day's batch.
import json { Json }
import ./days { Day, Minute, Stamp }

// A product's place in the book's list.
pub type ProductId = distinct Int where it >= 0

pub type TraySize = Int where 1 <= it <= 500, "A tray holds from 1 to 500."

pub const max_lead_days = 6
pub type LeadDays = Int where 0 <= it <= max_lead_days

// A batch is started `days_before` its delivery, at this time of day.
pub data Cutoff is Json { days_before: LeadDays, minute: Minute }

pub fn Cutoff.for_delivery(self, day: Day) -> Stamp {
  Stamp { day: day - @days_before, minute: @minute }
}

// The first delivery day whose cutoff is still to come. At the cutoff itself, it's too late.
pub fn Cutoff.first_open(self, now: Stamp) -> Day {
  claim every day: Day {
    (day >= result) == (now.day * 1440 + now.minute < (day - @days_before) * 1440 + @minute)
  }

  now.day + @days_before + (if now.minute < @minute { 0 } else { 1 })
}

// How a product is drawn.
pub type Shape = boule | baguette | tin | roll | croissant | bun

pub data Recipe is Json { name: Text, shape: Shape, tray: TraySize, cutoff: Cutoff }

// A recipe that has been edited since. It still holds for the batches before `until`, which had
// been started by then.
pub data OldRecipe is Json { until: Day, tray: TraySize, cutoff: Cutoff }

fn held_on(earlier: [OldRecipe], day: Day) -> OldRecipe? {
  earlier.first_where(old_recipe => day < old_recipe.until)
}

pub type Product { pub readonly recipe: Recipe, earlier: List<OldRecipe> = [] }
pub Product is Json

pub fn Product.new(recipe: Recipe) -> Product { Product { recipe } }

// The first day whose batch hasn't been started.
pub fn Product.first_open(self, now: Stamp) -> Day {
  claim result >= @recipe.cutoff.first_open(now)

  // Only an edited cutoff can keep a batch closed for longer, and never for more than a week.
  claim if @earlier.is_empty() { result == @recipe.cutoff.first_open(now) }
  claim result <= now.day + 7

  by_clock = @recipe.cutoff.first_open(now)
  edited = @earlier.last() else return by_clock

  // No dough starts this far ahead, so the clock must have been wrong when the recipe was edited.
  if edited.until > now.day + max_lead_days + 1 { return by_clock }
  max(by_clock, edited.until)
}

pub fn Product.tray_on(self, day: Day) -> TraySize {
  held_on(@earlier, day)?.tray else @recipe.tray
}

fn Product.cutoff_on(self, day: Day) -> Cutoff {
  held_on(@earlier, day)?.cutoff else @recipe.cutoff
}

pub fn Product.cutoff_for(self, day: Day) -> Stamp { @cutoff_on(day).for_delivery(day) }

// Whether the cutoff that's shown for this day's batch has come.
pub spec fn Product.is_past_cutoff(self, day: Day, now: Stamp) -> Bool {
  day < @cutoff_on(day).first_open(now)
}

// From now on, each batch closes at the cutoff that's shown for it, and no sooner. Until then it
// has the recipe's own tray and cutoff.
pub spec fn Product.keeps_time_from(self, now: Stamp) -> Bool {
  every later: Stamp {
    later.is_before(now) or every day: Day {
      is_started = day < @first_open(later)
      is_started == @is_past_cutoff(day, later)
        and (is_started or (@tray_on(day) == @recipe.tray and @cutoff_on(day) == @recipe.cutoff))
    }
  }
}

pub fn Product.revise(edit self, recipe: Recipe, now: Stamp) {
  claim @recipe == recipe

  // A later cutoff doesn't reopen a batch that has been started, and nor do its trays change.
  claim @first_open(now) >= old @first_open(now)
  claim every day: Day {
    if day < old @first_open(now) { @tray_on(day) == old @tray_on(day) }
  }

  // No dough that's still to be started becomes due in the past, where the bakers wouldn't see it.
  claim every day: Day {
    cutoff = @cutoff_on(day)
    day < old @first_open(now)
      or (day - cutoff.days_before) * 1440 + cutoff.minute >= now.day * 1440 + now.minute
  }

  until = @first_open(now)
  for edit old_recipe in @earlier { old_recipe.until = min(old_recipe.until, until) }
  @earlier.push(OldRecipe { until, tray: @recipe.tray, cutoff: @recipe.cutoff })

  // A batch that the new cutoff closes at once is due now.
  for day in until..recipe.cutoff.first_open(now) {
    due_now = Cutoff { days_before: day - now.day, minute: now.minute }
    @earlier.push(OldRecipe { until: day + 1, tray: recipe.tray, cutoff: due_now })
  }

  @recipe = recipe
}

// The clock was ahead. An edit that was made later than `now` counts as made now.
pub fn Product.set_back(self, now: Stamp) -> Product {
  claim result.recipe == @recipe and result.keeps_time_from(now)
  claim every day: Day {
    if @is_past_cutoff(day, now) {
      day < result.first_open(now) and result.tray_on(day) == @tray_on(day)
    }
  }

  var earlier = List<OldRecipe>()
  for at, old_recipe in @earlier {
    invariant earlier.last() is not some(last) or last.until <= now.day + 7
    invariant every day: Day {
      was = held_on(@earlier[..at], day)
      is_kept = earlier.last() is some(last) and day < last.until
      match held_on(earlier, day) {
        some(held) => is_kept
          and day < held.cutoff.first_open(now)
          and was is some(it)
          and (day >= it.cutoff.first_open(now) or held.tray == it.tray)
        none => not is_kept and (was is not some(it) or day >= it.cutoff.first_open(now))
      }
    }

    own_until = min(old_recipe.until, old_recipe.cutoff.first_open(now))
    until = max(own_until, earlier.last()?.until else own_until)
    earlier.push(OldRecipe { ..old_recipe, until })
  }

  Product { recipe: @recipe, earlier }
}
