import icons { Icon }

pub view WeekButtons(edit weeks_ahead: Int) {
  <div class="row no-print">
    if @weeks_ahead != 0 {
      <button class="ghost" on.click={@weeks_ahead = 0}>"Back to today"</button>
    }
    <button class="icon" aria-label="A week earlier" on.click={@weeks_ahead -= 1}>
      <Icon name={icons.chevron_left}/>
    </button>
    <button class="icon" aria-label="A week later" on.click={@weeks_ahead += 1}>
      <Icon name={icons.chevron_right}/>
    </button>
  </div>
}
