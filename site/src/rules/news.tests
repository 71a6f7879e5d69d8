import ./game { Game }
import ./setups { after }

test "the news follows one cargo from samples to a broken habit" {
  voyage: List<Order> = [:cut(3), :sail(0)]
  expect after(Game(1), voyage, months: 1).news
    is [:landed(0, _), :last_month_to_cut, :boston_needs_ice]
  expect after(Game(1), voyage, months: 2).news == [:awaits_orders(0), :first_customers(:havana)]
  expect after(Game(1), voyage, months: 6).news == [:habit_at_risk(:havana)]
  expect after(Game(1), voyage, months: 8).news == [:habit_broken(:boston), :habit_broken(:havana)]
}

test "February is the last month to cut, if there's room for a crew's ice and money for its wages" {
  (orders, is_told): (List<Order>, Bool) = each(
    ([], true),
    ([:cut(20)], true),
    ([:cut(21)], false),
    ([:cut(21), :sail(0)], true),
    ([:buy_ship(:sloop), :cut(15)], true),
    ([:buy_ship(:sloop), :cut(16)], false),
  )
  var game = Game(1), told = List<Int>()
  for order in orders { game.carry_out(order) }
  for month in 0..12 {
    if game.news.has(:last_month_to_cut) { told.push(month) }
    game.pass_month()
  }

  expect told == if is_told { [1] } else { [] }
}
