// Leads a new book to its first standing order.
import icons { Icon }
import ../desk
import ../office
import ../rules/entry { CustomerId }
import ../rules/product { Shape }
import ./loaf { Loaf }

pub view FirstSteps() {
  live has_bread = not office.book.products.is_empty()
  live has_cafe = not office.book.customers.is_empty()

  <div class="card first-steps">
    <div class="shelf">
      for shape in Shape.all { <Loaf shape={shape}/> }
    </div>
    <h2>"A fresh book"</h2>
    <ol>
      <Step is_done={@has_bread} label="Add a bread" on.click={desk.open(:bread(none))}>
        "Say how many fit on a tray, and when the dough is started."
      </Step>
      <Step is_done={@has_cafe} label="Add a café" on.click={desk.open(:cafe(none))}>
        "Its address goes on the driver's slip."
      </Step>
      <Step
        is_done={false}
        label="Enter its weekly pattern"
        disabled={not (@has_bread and @has_cafe)}
        on.click={desk.open(:weekly(CustomerId(0)))}
      >
        "The slips and trays for every day follow from that."
      </Step>
    </ol>
  </div>
}

view Step(is_done: Bool, label: Str, children: view(), ...button) {
  <li>
    <button ...>
      if is_done { <Icon name={icons.check}/> } {label}
    </button>
    <span class="muted">children()</span>
  </li>
}
