// What's around every screen.
import icons { Icon }
import widgets/toasts
import ../desk
import ../dialogs/dialogs { Dialogs }
import ../office
import ../words
import ./loaf { Loaf }

pub view Frame(children: view()) {
  <div class="shell">
    <header>
      <a class="brand" href="/"><Loaf shape={:boule}/>"Standing Orders"</a>
      <div class="row">
        <span class="muted wide-only">
          "{words.day(office.today)}, {words.clock(office.now.minute)}"
        </span>
        <button class="primary no-print" on.click={desk.open(:once(none, office.today + 1))}>
          <Icon name={icons.phone_call}/>"Take a call"
        </button>
      </div>
    </header>
    <main class="flow">children()</main>
    <Dialogs/>
    <toasts.ToastList/>
  </div>
}
