expect month_and_year(0) == "January 1806"
expect month_and_year(119) == "December 1815"

test "every game has two mild winters, and two years to prepare for the first" (seed: Int) {
  winters = draw_winters(seed)
  expect winters.size == 10 and winters.count(winter => winter == :mild) == 2
  expect not winters[..2].has(:mild)
}
