const noon = 12 * 60

const sourdough = Recipe {
  name: "Sourdough",
  shape: :boule,
  tray: 8,
  cutoff: Cutoff { days_before: 2, minute: noon },
}

test "a two-day dough closes at noon, two days ahead" {
  product = Product(sourdough)
  expect product.first_open(Stamp { day: 10, minute: noon - 1 }) == 12
  expect product.first_open(Stamp { day: 10, minute: noon }) == 13
  expect product.cutoff_for(12) == Stamp { day: 10, minute: noon }
}

test "an edited recipe begins with the first batch that hasn't been started" {
  var product = Product(sourdough)
  now = Stamp { day: 10, minute: noon }
  product.revise(
    Recipe { ..sourdough, tray: 6, cutoff: Cutoff { days_before: 0, minute: 60 } },
    now,
  )
  expect product.first_open(now) == 13
  expect (product.tray_on(12), product.tray_on(13)) == (8, 6)
  expect product.cutoff_for(12) == Stamp { day: 10, minute: noon }
  expect product.cutoff_for(13) == Stamp { day: 13, minute: 60 }
}

test "an earlier cutoff closes more days at once" {
  var product = Product(sourdough)
  now = Stamp { day: 10, minute: 0 }
  product.revise(Recipe { ..sourdough, cutoff: Cutoff { days_before: 4, minute: noon } }, now)
  expect product.first_open(now) == 14
}

test "an edit that was made with the clock years ahead doesn't close those years" {
  var product = Product(sourdough)
  product.revise(Recipe { ..sourdough, tray: 6 }, Stamp { day: 5000, minute: 0 })
  now = Stamp { day: 10, minute: 0 }
  expect product.first_open(now) == 12
  product.revise(Recipe { ..sourdough, tray: 4 }, now)
  expect (product.tray_on(11), product.tray_on(12)) == (8, 4)
}
