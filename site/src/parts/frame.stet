// What's around every screen.
import icons { Icon }
import router
import widgets/dialog
import widgets/toasts
import ../desk
import ../dialogs/dialogs { Dialogs }
import ../dialogs/discard_question { DiscardQuestion }
import ../office
import ../words
import ./loaf { Loaf }
import ./notices { Notices }

pub view Frame(children: view()) {
  <div class="shell">
    <header>
      <a class="brand" href="/"><Loaf shape={:boule}/>"Standing Orders"</a>
      <nav aria-label="Main">
        <Place section="" href="/" icon={icons.truck}>"Day"</Place>
        <Place section="week" href="/week" icon={icons.calendar_range}>"Week"</Place>
        <Place section="cafes" href="/cafes" icon={icons.coffee}>"Cafés"</Place>
        <Place section="breads" href="/breads" icon={icons.wheat}>"Breads"</Place>
        <Place section="holidays" href="/holidays" icon={icons.calendar_off}>"Holidays"</Place>
        <Place section="statements" href="/statements" icon={icons.receipt}>"Statements"</Place>
        <Place section="logbook" href="/logbook" icon={icons.book_open}>"Logbook"</Place>
      </nav>
      <div class="row">
        <span class="muted clock">
          "{words.day(office.today)}, {words.clock(office.now.minute)}"
        </span>
        <button class="primary no-print" on.click={desk.open(:once(none, office.today + 1))}>
          <Icon name={icons.phone_call}/>"Take a call"
        </button>
      </div>
    </header>
    <main class="flow" key={office.edition}><Notices/> children()</main>
    <Dialogs/>
    <dialog.ConfirmDialog/>
    <DiscardQuestion/>
    <toasts.ToastList/>
  </div>
}

view Place(section: Str, icon: icons.Drawing, children: view(), ...a) {
  live is_here = (router.segments().first() else "") == section

  <a aria-current={if @is_here { "page" }} ...>
    <Icon name={icon}/>children()
  </a>
}
