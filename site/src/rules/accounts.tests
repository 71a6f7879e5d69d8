import ./merchant { played }

test "each year's ice is what was carried into it, and what was cut" {
  game = played(each(0, 11, 12, 40, 120))
  var carried = 0
  for year in yearly(game) {
    expect carried + year.cut == year.sold + year.melted + year.remaining
    carried = year.remaining
  }

  expect yearly(game).sum(year => year.takings) == game.company.takings
}

test "a year's row begins with its January and ends with its December" {
  // The first three winters are cut by one, two and three crews.
  var game = Game(1)
  for month in 0..=24 {
    if month % 12 == 0 { game.carry_out(:cut(month / 12 + 1)) }
    expect yearly(game).size == month / 12 + 1
    game.pass_month()
  }

  expect yearly(game).map(row => row.year) == [1806, 1807, 1808]
  for i, row in yearly(game) {
    expect row.winter == game.winters[i] and row.cut == (i + 1) * row.winter.blocks_per_crew * 2000
  }
}
