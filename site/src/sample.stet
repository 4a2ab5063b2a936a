// A made-up bakery for a first visit. Its story is told from today, so it's never out of date.
import ./rules/book { Book, Customer }
import ./rules/days { Day, Span, Stamp, last_day }
import ./rules/entry { Change, Count, CustomerId, Holiday, Once, OnceLine, Pause }
import ./rules/entry { NewPrice, Week, Weekly, WeeklyLine }
import ./rules/money { Price }
import ./rules/our_details { Details }
import ./rules/product { Cutoff, LeadDays, ProductId, Recipe, Shape, TraySize }

table Bread | label: Str          | shape: Shape | tray: TraySize | days_before: LeadDays | hour: Int {
  sourdough | "Country sourdough" | :boule       | 8              | 2                     | 12
  rye       | "Seeded rye"        | :tin         | 6              | 2                     | 10
  croissant | "Croissant"         | :croissant   | 15             | 2                     | 15
  baguette  | "Baguette"          | :baguette    | 10             | 1                     | 14
  white_tin | "Sandwich loaf"     | :tin         | 6              | 1                     | 16
  brioche   | "Brioche roll"      | :roll        | 20             | 1                     | 12
  cinnamon  | "Cinnamon bun"      | :bun         | 12             | 1                     | 16
}

table Cafe | label: Str          | phone: Str | address: Str      | note: Str {
  alma     | "Café Alma"         | "555-0141" | "12 Mill Lane"    | "Side door, before 7"
  lark     | "The Lark"          | "555-0177" | "3 Orchard Row"   | ""
  marta    | "Marta's Kitchen"   | "555-0108" | "88 Canal Street" | "Ring twice"
  harbor   | "Harbor Coffee"     | "555-0163" | "Pier 2"          | ""
  deli     | "Ninth Street Deli" | "555-0129" | "41 Ninth Street" | "Bring back the crates"
  kiosk    | "Station Kiosk"     | "555-0190" | "Platform 1"      | ""
}

table list_price(bread: Bread) -> Price {
  :sourdough => 5.20
  :rye       => 4.80
  :croissant => 1.45
  :baguette  => 2.10
  :white_tin => 3.60
  :brioche   => 0.65
  :cinnamon  => 1.75
}

const details = Details {
  name: "Riverside Bakery",
  address: "7 Weir Road",
  how_to_pay: "Pay the driver by check.",
  days_to_pay: 14,
}

const standing_orders: List<(Cafe, Bread, Week)> = [
  (:alma, :sourdough, [6, 6, 6, 6, 8, 12, 10]),
  (:alma, :croissant, [18, 18, 18, 18, 24, 30, 30]),
  (:alma, :cinnamon, [8, 8, 8, 8, 12, 16, 16]),
  (:lark, :sourdough, [4, 4, 4, 4, 6, 8, 8]),
  (:lark, :rye, [2, 0, 2, 0, 3, 3, 0]),
  (:lark, :brioche, [12, 12, 12, 12, 20, 24, 24]),
  (:marta, :sourdough, [5, 5, 5, 5, 5, 7, 4]),
  (:marta, :baguette, [8, 8, 8, 8, 12, 12, 6]),
  (:marta, :rye, [3, 3, 3, 3, 3, 4, 2]),
  (:harbor, :croissant, [12, 12, 12, 12, 12, 20, 20]),
  (:harbor, :white_tin, [3, 3, 3, 3, 3, 4, 4]),
  (:deli, :baguette, [15, 15, 15, 15, 18, 10, 8]),
  (:deli, :rye, [5, 5, 5, 5, 6, 4, 2]),
  (:deli, :white_tin, [8, 8, 8, 8, 8, 4, 3]),
  (:kiosk, :croissant, [20, 20, 20, 20, 20, 10, 0]),
  (:kiosk, :cinnamon, [12, 12, 12, 12, 12, 6, 0]),
]

pub fn sample_book(today: Day) -> Book {
  var book = Book()
  book.revise_details(details)
  for bread in Bread.all {
    cutoff = Cutoff { days_before: bread.days_before, minute: bread.hour * 60 }
    recipe = Recipe { name: bread.label, shape: bread.shape, tray: bread.tray, cutoff }
    product = book.add_product(recipe)
    price = NewPrice { customer: none, product, from: today - 28, price: list_price(bread) }
    book.write(:price(price), at(today - 31, 8))
  }

  for cafe in Cafe.all {
    _ = book.add_customer(Customer {
      name: cafe.label,
      phone: cafe.phone,
      address: cafe.address,
      note: cafe.note,
    })

    book.write(standing_order(cafe, today - 28), at(today - 31, 9))
  }

  add_exceptions(edit book, today)
  book
}

fn add_exceptions(edit book: Book, today: Day) {
  repair = Holiday { days: Span { first: today + 10, last: today + 10 }, opening: :closed }
  book.write(:holiday(repair), at(today - 12, 11), note: "Oven repair")
  festival = Holiday { days: Span { first: today + 5, last: today + 5 }, opening: :like_sunday }
  book.write(:holiday(festival), at(today - 12, 11), note: "Town festival")

  vacation = Span { first: today - 2, last: today + 3 }
  away = Pause { customer: CustomerId(Int(Cafe.harbor)), days: vacation, is_away: true }
  book.write(:pause(away), at(today - 9, 14), note: "Vacation")

  book.write(once(:lark, :brioche, today, 36), at(today - 4, 10), note: "Christening brunch")
  book.write(once(:alma, :croissant, today + 4, 45), at(today - 2, 13), note: "Film crew")
  book.write(once(:marta, :sourdough, today, 12), at(today - 1, 15), note: "Soup night")
  book.write(
    once(:deli, :baguette, today, 20),
    at(today - 1, 17),
    note: "Office lunch, and Jo said yes",
    overrules: true,
  )
}

fn at(day: Day, hour: Int) -> Stamp { Stamp { day, minute: hour * 60 + 10 } }

fn standing_order(cafe: Cafe, first: Day) -> Change {
  lines = standing_orders.filter(it => it.0 == cafe).map(((_, bread, week)) => {
    WeeklyLine { product: ProductId(Int(bread)), week, days: Span { first, last: last_day } }
  })

  :weekly(Weekly { customer: CustomerId(Int(cafe)), lines })
}

fn once(cafe: Cafe, bread: Bread, day: Day, quantity: Count) -> Change {
  line = OnceLine { product: ProductId(Int(bread)), quantity }
  :once(Once { customer: CustomerId(Int(cafe)), day, lines: [line] })
}
