// Adds a product, or edits its name, tray and cutoff.
import time
import unicode
import ../desk
import ../office
import ../parts/loaf { Loaf }
import ../rules/endings
import ../rules/product { Cutoff, LeadDays, ProductId, Recipe, Shape, TraySize, max_lead_days }
import ../saves
import ../words
import ./form_dialog { FormDialog }

const new_recipe = Recipe {
  name: "",
  shape: :boule,
  tray: 12,
  cutoff: Cutoff { days_before: 1, minute: 12 * 60 },
}

table shape_label(shape: Shape) -> Str {
  :boule     => "Round"
  :baguette  => "Long"
  :tin       => "Tin"
  :roll      => "Roll"
  :croissant => "Crescent"
  :bun       => "Swirl"
}

fn recipe_of(id: ProductId?) -> Recipe { office.book.product(id else return new_recipe).recipe }

// A field that hasn't been touched follows the book, which another tab may change meanwhile.
data Typed {
  name: Text? = none,
  shape: Shape? = none,
  tray: Text? = none,
  days_before: LeadDays? = none,
  starts_at: TypedTime = :untouched,
}

type TypedTime = untouched | typed(time.TimeOfDay?)

pub view BreadForm(id: ProductId?) {
  var typed = Typed {}

  live current = recipe_of(id)
  live name = @typed.name else @current.name
  live shape = @typed.shape else @current.shape
  live tray = @typed.tray else "{@current.tray}"
  live days_before: LeadDays = @typed.days_before else @current.cutoff.days_before
  live starts_at: time.TimeOfDay? = match @typed.starts_at {
    :untouched => words.time_of_day(@current.cutoff.minute)
    :typed(at) => at
  }

  live tray_size = TraySize.of(@tray.trim().to_int() else 0)
  live cutoff =
    @starts_at.map(at => Cutoff { days_before: @days_before, minute: at.hour * 60 + at.minute })
  live problem: Text? = if @name.is_blank() {
    "Give the bread a name."
  } else if is_name_taken(@name, id) {
    "There's already a bread with that name."
  } else if @tray_size is none {
    "A tray holds from 1 to 500."
  } else if @cutoff is none {
    "Choose the time when its dough is started."
  } else {
    none
  }

  fn save() {
    recipe = Recipe {
      name: unicode.trim(@name),
      shape: @shape,
      tray: @tray_size else return,
      cutoff: @cutoff else return,
    }

    if saves.save_product(id, recipe) { desk.close() }
  }

  <FormDialog
    title={if id is none { "New bread" } else { "Edit bread" }}
    save_label="Save"
    problem={@problem}
    on.save={save()}
  >
    <div class="pair">
      <label>"Name" <input value={@name} on.input={@typed.name = value}/></label>
      <label>
        "Pieces to a tray" <input inputmode="numeric" value={@tray} on.input={@typed.tray = value}/>
      </label>
    </div>
    <fieldset class="shapes">
      <legend>"Shape"</legend>
      for choice in Shape.all {
        <label>
          <input
            type="radio"
            name="shape"
            checked={@shape == choice}
            on.change={@typed.shape = choice}
          />
          <Loaf shape={choice}/>
          {shape_label(choice)}
        </label>
      }
    </fieldset>
    <div class="pair">
      <label>
        "Dough is started"
        <select value={@days_before} on.change={@typed.days_before = value}>
          for days in 0..=max_lead_days { <option value={days}>{words.lead(days)}</option> }
        </select>
      </label>
      <label>
        "At" <input type="time" value={@starts_at} on.input={@typed.starts_at = :typed(value)}/>
      </label>
    </div>
    if id is some(edited) and @cutoff is some(new_cutoff) {
      <p class="muted effect">{effect(edited, new_cutoff)}</p>
    }
  </FormDialog>
}

// The name of a discontinued bread is free again, so that a seasonal one can come back.
fn is_name_taken(name: Str, id: ProductId?) -> Bool {
  others = endings.current_products(office.book).filter(other => other != id)
  is_edited_name = id is some(own) and words.bread(own) == name
  not is_edited_name
    and others.any(other => unicode.name_key(words.bread(other)) == unicode.name_key(name))
}

fn effect(id: ProductId, cutoff: Cutoff) -> Text {
  first_open = office.book.product(id).first_open(office.now)
  kept =
    "Batches before {words.day(first_open)} have been started, and keep their trays and cutoffs."
  last_closed = cutoff.first_open(office.now) - 1
  if last_closed < first_open { return kept }
  "{kept} This cutoff closes the batches up to {words.day(last_closed)} at once, so start those now."
}
