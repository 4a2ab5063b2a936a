// The prices that one café has in place of the list prices.
import ../desk
import ../office
import ../rules/entry { CustomerId }
import ../rules/prices { schedule }
import ../words

pub view OwnPrices(customer: CustomerId) {
  live breads = office.book.product_ids()
    .map(product => (product, schedule(office.prices, customer, product)))
    .filter(it => not it.1.is_empty())

  <section class="own-prices">
    <header>
      <h2>"Own prices"</h2>
      <button on.click={desk.open(:price(customer, none, office.today))}>"Set a price"</button>
    </header>
    if @breads.is_empty() { <p class="muted">"This café pays the list prices."</p> }
    <ul class="list">
      for (product, prices) in @breads key product {
        <li>
          <div>
            <b>{words.bread(product)}</b>
            <small>{prices.map(words.dated_price).join(" · ")}</small>
          </div>
          <button
            class="small ghost"
            aria-label="Change the price of {words.bread(product)}"
            on.click={desk.open(:price(customer, product, office.today))}
          >
            "Change"
          </button>
        </li>
      }
    </ul>
  </section>
}
