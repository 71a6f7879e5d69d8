// That month, in a year that began with a fair winter.
pub fn fair(month: Int) -> Date { Date { month, winter: :fair } }

pub const january = fair(0)

expect month_and_year(0) == "January 1806"
expect month_and_year(12) == "January 1807"
expect month_and_year(119) == "December 1815"

test "every game has two mild winters, and two years to prepare for the first" (seed: Int) {
  winters = draw_winters(seed)
  expect winters.size == 10 and winters.count(winter => winter == :mild) == 2
  expect not winters[..2].has(:mild)
}

test "a mild winter may fall in any of its three years, and any winter but the first may be hard" {
  games = List.filled_by(200, seed => draw_winters(seed))
  all = List.filled_by(10, year => year)
  expect all.filter(year => games.any(game => game[year] == :mild)) == [2, 3, 4, 6, 7, 8]
  expect all.filter(year => games.any(game => game[year] == :hard)) == all[1..]
  expect all.filter(year => games.any(game => game[year] == :fair)) == all
}
