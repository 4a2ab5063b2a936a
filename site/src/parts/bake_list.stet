// The trays to bake for one day.
import icons { Icon }
import ../office
import ../rules/days { Day, Stamp }
import ../rules/product { ProductId }
import ../rules/sheet { Bake, Sheet }
import ../words
import ./loaf { Loaf }
import ./trays { Trays }

pub view BakeList(sheet: Sheet) {
  live bakes = sheet.bakes.filter(bake => bake.batch.trays > 0 or bake.at_cutoff.trays > 0)

  <section class="baking">
    <h2>"To bake"<span class="print-only">" for {words.day(sheet.day)}"</span></h2>
    if @bakes.is_empty() {
      <p class="empty">"The ovens can rest. Nothing is ordered for this day."</p>
    } else {
      <p class="total">
        <b>{sheet.ordered()}</b>" to deliver + "<b>{sheet.spare()}</b>" spare = "
        <b>{sheet.baked()}</b>" on {words.trays(sheet.trays())}"
      </p>
      <ul class="bakes">
        for bake in @bakes { <BakeRow bake={bake} day={sheet.day}/> }
      </ul>
    }
  </section>
}

view BakeRow(bake: Bake, day: Day) {
  live recipe = office.book.product(bake.product).recipe
  live batch = bake.batch

  <li class="bake">
    <Loaf shape={@recipe.shape}/>
    <div class="what">
      <h3>{@recipe.name}</h3>
      <CutoffNote product={bake.product} day={day}/>
    </div>
    <div class="count">
      <b>"{words.trays(@batch.trays)} of {@batch.tray_size}"</b>
      <small>"{@batch.ordered} + {@batch.spare} spare"</small>
    </div>
    <div class="drawing"><Trays batch={@batch} shape={@recipe.shape}/></div>
    if bake.at_cutoff != @batch {
      <p class="overruled">
        <Icon name={icons.triangle_alert}/>
        "Changed after the cutoff. It was {bake.at_cutoff.ordered} on {words.trays(bake.at_cutoff.trays)}."
      </p>
    }
  </li>
}

// Says whether a batch can still be changed, and until when.
pub view CutoffNote(product: ProductId, day: Day) {
  live cutoff = office.book.product(product).cutoff_for(day)

  if office.book.is_started(product, day, office.now) {
    <small class="cutoff"><Icon name={icons.lock}/>"Cutoff was "<When at={@cutoff}/></small>
  } else {
    <small class="cutoff open"><Icon name={icons.clock}/>"Open until "<When at={@cutoff}/></small>
  }
}

view When(at: Stamp) {
  <span class="no-print">{words.moment(at)}</span>
  <span class="print-only">{words.dated_moment(at)}</span>
}
