// One café: its weekly pattern, and the exceptions to it.
import icons { Icon }
import ../desk
import ../office
import ../parts/bread_grid { BreadGrid, weekday_headings }
import ../parts/coming { ComingDeliveries }
import ../parts/exceptions { OneTimeChanges, Pauses }
import ../parts/frame { Frame }
import ../parts/own_prices { OwnPrices }
import ../rules/entry { CustomerId, empty_week }
import ../rules/patterns { Pattern, patterns }
import ../words

view CafeScreen(number: Int) at "/cafes/{number}" in Frame {
  if 0 <= number < office.book.customers.size {
    <Cafe id={CustomerId(number)}/>
  } else {
    <title>"Not found · Standing Orders"</title>
    <h1>"That café isn't in the book"</h1>
    <p><a href="/cafes">"See all the cafés"</a></p>
  }
}

view Cafe(id: CustomerId) {
  live customer = office.book.customer(id)
  live details =
    [@customer.phone, @customer.address, @customer.note].filter(it => not it.is_blank())

  <title>"{@customer.name} · Standing Orders"</title>
  <header>
    <hgroup>
      <h1>{@customer.name}</h1>
      <p>{@details.join(" · ")}</p>
    </hgroup>
    <button class="ghost" on.click={desk.open(:cafe(id))}>
      <Icon name={icons.pencil}/>"Edit details"
    </button>
  </header>
  <WeeklyPattern customer={id}/>
  <ComingDeliveries customer={id}/>
  <div class="columns">
    <OneTimeChanges customer={id}/>
    <Pauses customer={id}/>
  </div>
  <OwnPrices customer={id}/>
}

view WeeklyPattern(customer: CustomerId) {
  live ordered = patterns(office.book, customer, office.today, office.now)
    .filter(pattern => pattern.delivered_week != empty_week or not pattern.changes.is_empty())

  <section class="pattern">
    <header>
      <h2>"Weekly pattern"</h2>
      <button on.click={desk.open(:weekly(customer))}>"Edit the pattern"</button>
    </header>
    <BreadGrid
      label="Weekly pattern"
      products={@ordered.map(pattern => pattern.product)}
      headings={weekday_headings()}
      empty="This café has no standing order."
    >
      view day_cell(product, weekday) {
        count = @ordered.first_where(pattern => pattern.product == product)?.delivered_week[weekday]
          else 0
        <span class.muted={count == 0}>
          if count == 0 { "–" } else { {count} }
        </span>
      }
    </BreadGrid>
    <ul class="planned">
      for pattern in @ordered { <ComingChanges pattern={pattern}/> }
    </ul>
  </section>
}

view ComingChanges(pattern: Pattern) {
  live name = words.bread(pattern.product)

  for change in pattern.changes key change.from {
    <li>"From {words.day(change.from)}, {@name}: {words.week(change.week)}"</li>
  }
  if pattern.discontinued_from is some(end) {
    <li>"{@name} is discontinued from {words.day(end)}."</li>
  }
}
