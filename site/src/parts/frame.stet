// What's around every screen.
import ../dialogs/dialogs { Dialogs }
import ../office
import ../words
import ./loaf { Loaf }

pub view Frame(children: view()) {
  <div class="shell">
    <header>
      <a class="brand" href="/"><Loaf shape={:boule}/>"Standing Orders"</a>
      <div class="row">
        <span class="muted wide-only">
          "{words.day(office.today)}, {words.clock(office.now.minute)}"
        </span>
      </div>
    </header>
    <main class="flow">children()</main>
    <Dialogs/>
  </div>
}
