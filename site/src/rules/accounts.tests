import ./merchant { played }

test "each year's ice is what was carried into it, and what was cut" {
  game = played(each(0, 11, 12, 40, 120))
  var carried = 0
  for year in yearly(game) {
    expect carried + year.cut == year.sold + year.melted + year.remaining
    carried = year.remaining
  }

  expect yearly(game).sum(year => year.takings) == game.company.takings
}
