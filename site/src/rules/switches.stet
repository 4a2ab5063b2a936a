// What a switch from one bread to another has come to mean for a café, for the forms to tell.
import ./book { Book }
import ./days { Day, last_day }
import ./endings
import ./entry { Cell, Count, CustomerId, Ending, Week }
import ./product { ProductId }
import ./shares { share_of }

// The breads whose orders go into this one, each with the day from which it does.
pub fn taken_over(book: Book, customer: CustomerId, product: ProductId) -> List<(ProductId, Day)> {
  own = endings.standing(book).filter(ending => ending.product == product)
  book.makeup(Cell { customer, product, day: last_day }, without: own).usual
    .filter_map(share => (share.product, try share.switch_day()))
}

pub type Amount = weekly(Week) | once(Count)

// A number that was entered for a replacement, and stands for the discontinued bread as well.
pub data WholeNumber { product: ProductId, day: Day, amount: Amount }

pub fn whole_numbers(book: Book, ending: Ending, customer: CustomerId) -> List<WholeNumber> {
  standing = endings.standing(book)
  var found = List<WholeNumber>(), held: (ProductId, Week)? = none
  for day in book.turning_days(customer, ending.from) {
    product = endings.baked_as(standing, Cell { customer, product: ending.product, day })
    makeup = book.makeup(Cell { customer, product, day })
    route = share_of(makeup.usual, ending.product)?.route else []

    covering = route.last_where(move => move.is_covered)?.into
    pattern = share_of(makeup.usual, covering).map(it => (it.product, copy it.week))
    if pattern != held and pattern is some((bread, week)) {
      found.push(WholeNumber { product: bread, day, amount: :weekly(week) })
    }

    held = pattern

    // A call for a replacement takes the place of the shares that had gone into it.
    if share_of(makeup.once, ending.product) is not none { continue }
    called = route.first_where(move => share_of(makeup.once, move.into) is not none)?.into
    if share_of(makeup.once, called) is some(share) {
      found.push(WholeNumber { product: share.product, day, amount: :once(share.quantity()) })
    }
  }

  found
}
