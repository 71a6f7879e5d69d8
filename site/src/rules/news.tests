import ./game { Game }
import ./ship { Plan }

test "there's a warning about Calcutta when the ice that's there won't last until summer" {
  // This cargo lands in February, and has all gone by April.
  var game = Game(1)
  game.carry_out(:cut(15))
  for _ in 0..3 { game.carry_out(:add_sawdust(:boston)) }
  game.carry_out(:set_plan(0, Plan { to: :calcutta, tons: 60, sawdust: :buried }))
  for _ in 0..8 { game.pass_month() }
  game.carry_out(:sail(0))
  for _ in 8..14 { game.pass_month() }

  march = copy game
  for _ in 14..20 { game.pass_month() }
  expect game.news.has(:habit_broken(:calcutta))
  expect not march.company.port(:calcutta).stack.is_empty()
  expect march.news.has(:habit_at_risk(:calcutta))
}

test "Boston's Closed stall is warned of too, until it has made one sale in the summer" {
  (closed_from, expected): (Int, List<Int>) = each((0, [5, 6, 7]), (5, [6, 7]), (6, []))
  var game = Game(1), warned = List<Int>()
  game.carry_out(:cut(15))
  for _ in 0..3 { game.carry_out(:add_sawdust(:boston)) }
  for month in 0..12 {
    if game.news.has(:stall_closed(:boston)) { warned.push(month) }
    if month == closed_from { game.carry_out(:set_pricing(:boston, :closed)) }
    game.pass_month()
  }

  expect warned == expected
}

test "Rio's Closed stall is warned of in December 1814, but not in December 1815" {
  (january, is_warned) = each((96, true), (108, false))
  var game = Game(4)
  for _ in 0..january { game.pass_month() }
  game.carry_out(:cut(8))
  game.carry_out(:build(:rio))
  for town in [Town.boston, :rio] {
    for _ in 0..3 { game.carry_out(:add_sawdust(town)) }
  }

  // The cargo lands in September, and has one month of samples.
  game.carry_out(:set_plan(0, Plan { to: :rio, tons: 60, sawdust: :buried }))
  for month in 0..11 {
    if month == 5 { game.carry_out(:sail(0)) }
    if month == 9 { game.carry_out(:set_pricing(:rio, :closed)) }
    game.pass_month()
  }

  rio = game.company.port(:rio)
  expect rio.market.demand > 0 and not rio.stack.is_empty()
  expect game.news.has(:stall_closed(:rio)) == is_warned
}

test "Boston's warning counts the ice that Repeat will ship, and the ice that will melt" {
  // A second cargo takes all of five crews' ice. Three crews leave 10 tons, which need sawdust.
  (crews, repeats, layers, is_warned) =
    each((5, true, 3, true), (5, false, 3, false), (3, false, 0, true), (3, false, 3, false))
  var game = Game(1)
  game.carry_out(:cut(crews))
  for _ in 0..layers { game.carry_out(:add_sawdust(:boston)) }
  game.carry_out(:set_plan(0, Plan { to: :havana, tons: 50, sawdust: :packed, repeats }))
  game.carry_out(:sail(0))
  game.pass_month()
  expect game.news.has(:boston_needs_ice) == is_warned
}

test "Boston is warned of only in February, and only while it has the habit" {
  var game = Game(1), warned = List<Int>()
  for month in 0..36 {
    if game.news.has(:boston_needs_ice) { warned.push(month) }
    game.pass_month()
  }

  expect warned == [1]
}

test "February is the last month to cut, if there's room for a crew's ice and money for its wages" {
  (orders, is_told): (List<Order>, Bool) = each(
    ([], true),
    ([:cut(20)], true),
    ([:cut(21)], false),
    ([:cut(21), :sail(0)], true),
    ([:buy_ship(:sloop), :cut(15)], true),
    ([:buy_ship(:sloop), :cut(16)], false),
  )
  var game = Game(1), told = List<Int>()
  for order in orders { game.carry_out(order) }
  for month in 0..12 {
    if game.news.has(:last_month_to_cut) { told.push(month) }
    game.pass_month()
  }

  expect told == if is_told { [1] } else { [] }
}
