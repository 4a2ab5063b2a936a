import icons { Icon }
import ../printing

pub view PrintButton() {
  <button class="ghost" on.click={printing.print()}><Icon name={icons.printer}/>"Print"</button>
}
