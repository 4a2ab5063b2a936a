import ./fixtures { lark, monday, morning, once, small_book, sourdough }
import ./product { Recipe }

fn figures(batch: Batch) -> (Int, Int, Int) { (batch.ordered, batch.trays, batch.spare) }

expect figures(Batch(0, 8)) == (0, 0, 0)
expect figures(Batch(16, 8)) == (16, 2, 0)
expect figures(Batch(17, 8)) == (17, 3, 7)

test "orders are added up before they're rounded to trays" {
  sheet = Sheet(small_book(), monday + 1)
  expect sheet.bakes.map(bake => figures(bake.batch)) == [(10, 2, 6), (10, 1, 2), (0, 0, 0)]
  expect (sheet.ordered(), sheet.spare(), sheet.baked(), sheet.trays()) == (20, 8, 28, 3)
}

test "an overruled cutoff shows beside the batch that was started" {
  var book = small_book()
  book.write(once(lark, sourdough, monday + 1, 12), morning, overrules: true)
  bake = Sheet(book, monday + 1).bakes[0]
  expect (figures(bake.at_cutoff), figures(bake.batch)) == ((10, 2, 6), (20, 3, 4))
}

test "a new tray size leaves the started batches alone" {
  var book = small_book()
  book.revise_product(sourdough, Recipe { ..book.product(sourdough).recipe, tray: 5 }, morning)
  expect figures(Sheet(book, monday + 1).bakes[0].batch) == (10, 2, 6)
  expect figures(Sheet(book, monday + 2).bakes[0].batch) == (11, 3, 4)
}
