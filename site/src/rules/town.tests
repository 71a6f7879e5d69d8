import ./calendar { fair }

test "ice is free in January and precious in August" {
  expect Town.charleston.fair_price(fair(0)) == 0
  expect Town.charleston.fair_price(fair(7)) == 20
  expect (Town.havana.fair_price(fair(0)), Town.havana.fair_price(fair(7))) == (9, 20)
}

test "a mild winter thaws Boston, and raises prices by half" {
  expect Town.boston.degrees(Date { month: 0, winter: :mild }) == 35
  expect Town.havana.fair_price(Date { month: 7, winter: :mild }) == 30
}

test "Rio's summer is December to February" {
  months = List.filled_by(12, month => month)
  expect months.filter(month => Town.rio.is_summer(month)) == [0, 1, 11]
  expect months.filter(month => Town.havana.is_summer(month)) == [5, 6, 7]
  expect Town.rio.best_price(:fair) == 47
  expect Town.rio.degrees(fair(1)) == 88
}

test "Boston's year, month by month, after each kind of winter" {
  (winter, january, february) =
    each((Winter.hard, 18, 20), (Winter.fair, 26, 28), (Winter.mild, 35, 37))
  expect List.filled_by(12, month => Town.boston.degrees(Date { month: 36 + month, winter }))
    == [january, february, 36, 48, 61, 71, 77, 80, 70, 56, 43, 31]
}

test "Boston's winter changes no other town's air" (town: Town, date: Date) {
  if town != :boston { expect town.degrees(date) == town.degrees(fair(date.month)) }
}
