import ../words { tons }
import ./market { Pricing }
import ./merchant { played }
import ./orders { Order }
import ./setups { after, with_cash, with_news }
import ./ship { Plan }

test "there's a warning about Calcutta when the ice that's there won't last until summer" {
  // This cargo lands in February, and has all gone by April.
  var game = Game(1)
  game.carry_out(:cut(15))
  for _ in 0..3 { game.carry_out(:add_sawdust(:boston)) }
  game.carry_out(:set_plan(0, Plan { to: :calcutta, tons: 60, sawdust: :buried }))
  for _ in 0..8 { game.pass_month() }
  game.carry_out(:sail(0))
  for _ in 8..14 { game.pass_month() }

  march = copy game
  for _ in 14..20 { game.pass_month() }
  expect game.news.has(:habit_broken(:calcutta))
  expect not march.company.port(:calcutta).stack.is_empty()
  expect march.news.has(:habit_at_risk(:calcutta))
}

test "there's a warning when it's the spring's samples that will use up Calcutta's ice" {
  (pricing, is_warned) = each((Pricing.samples, true), (Pricing.fair, false))

  // This is February 1811.
  var game = played(61)
  calcutta = copy game.company.port(:calcutta)
  expect tons(calcutta.stack.pounds()) == "144 tons" and tons(calcutta.market.demand) == "10 tons"
  for i, ship in copy game.company.ships {
    game.carry_out(:set_plan(i, Plan { ..ship.plan, repeats: false }))
  }

  game.carry_out(:set_pricing(:calcutta, pricing))
  game.pass_month()
  expect game.news.has(:habit_at_risk(:calcutta)) == is_warned
  if is_warned {
    expect tons(game.company.port(:calcutta).stack.pounds()) == "108 tons"
  }

  for _ in 62..68 { game.pass_month() }
  expect game.news.has(:habit_broken(:calcutta)) == is_warned
}

test "Boston's Closed stall is warned of too, until it has made one sale in the summer" {
  (closed_from, expected): (Int, List<Int>) = each((0, [5, 6, 7]), (5, [6, 7]), (6, []))
  var game = Game(1), warned = List<Int>()
  game.carry_out(:cut(15))
  for _ in 0..3 { game.carry_out(:add_sawdust(:boston)) }
  for month in 0..12 {
    if game.news.has(:stall_closed(:boston)) { warned.push(month) }
    if month == closed_from { game.carry_out(:set_pricing(:boston, :closed)) }
    game.pass_month()
  }

  expect warned == expected
}

test "Rio's Closed stall is warned of in December 1814, but not in December 1815" {
  (january, is_warned) = each((96, true), (108, false))
  var game = Game(4)
  for _ in 0..january { game.pass_month() }
  game.carry_out(:cut(8))
  game.carry_out(:build(:rio))
  for town in [Town.boston, :rio] {
    for _ in 0..3 { game.carry_out(:add_sawdust(town)) }
  }

  // The cargo lands in September, and has one month of samples.
  game.carry_out(:set_plan(0, Plan { to: :rio, tons: 60, sawdust: :buried }))
  for month in 0..11 {
    if month == 5 { game.carry_out(:sail(0)) }
    if month == 9 { game.carry_out(:set_pricing(:rio, :closed)) }
    game.pass_month()
  }

  rio = game.company.port(:rio)
  expect rio.market.demand > 0 and not rio.stack.is_empty()
  expect game.news.has(:stall_closed(:rio)) == is_warned
}

test "Boston's warning counts the ice that Repeat will ship, and the ice that will melt" {
  // A second cargo takes all of five crews' ice. Three crews leave 10 tons, which need sawdust.
  (crews, repeats, layers, is_warned) =
    each((5, true, 3, true), (5, false, 3, false), (3, false, 0, true), (3, false, 3, false))
  var game = Game(1)
  game.carry_out(:cut(crews))
  for _ in 0..layers { game.carry_out(:add_sawdust(:boston)) }
  game.carry_out(:set_plan(0, Plan { to: :havana, tons: 50, sawdust: :packed, repeats }))
  game.carry_out(:sail(0))
  game.pass_month()
  expect game.news.has(:boston_needs_ice) == is_warned
}

test "Boston is warned of only in February, and only while it has the habit" {
  var game = Game(1), warned = List<Int>()
  for month in 0..36 {
    if game.news.has(:boston_needs_ice) { warned.push(month) }
    game.pass_month()
  }

  expect warned == [1]
}

// The warnings that this month would have begun with, had the company been as it is now.
fn raised_now(game: Game) -> List<News> {
  news.between(game.company, game.company, game.date(), :fair)
}

test "there's no warning of a Closed stall that an agent will open, unless he's about to quit" {
  // He needs $35, after any fare of $70.
  (cash, repeats, is_warned) =
    each((35, false, false), (34, false, true), (105, true, false), (104, true, true))
  var game = Game(1)
  for order in [Order.cut(15), :set_pricing(:boston, :closed)] { game.carry_out(order) }
  for _ in 0..5 { game.pass_month() }
  game.carry_out(:set_agent(:boston, true))
  game.carry_out(:set_plan(0, Plan { ..game.company.ships[0].plan, repeats }))
  expect raised_now(with_cash(game, cash)).has(:stall_closed(:boston)) == is_warned
}

test "Boston's warning counts the samples that its agent will give out in May" {
  // Ten buried tons are left. May takes 6 at a fair price, or 9.75 as samples.
  has_agent = each(false, true)
  var game = Game(1)
  for order in List.filled(3, Order.add_sawdust(:boston)) + [:cut(3)] { game.carry_out(order) }
  game.carry_out(:set_plan(0, Plan { to: :havana, tons: 50, sawdust: :packed, repeats: true }))
  game.carry_out(:set_agent(:boston, has_agent))
  game.pass_month()
  expect game.news.has(:boston_needs_ice) == has_agent
}

test "Calcutta's warning counts on its agent's reserve, unless Repeat's fares will cost him his place" {
  var game = with_cash(Game(1), 5000)
  for _ in 0..24 { game.pass_month() }
  for order in [Order.cut(16), :build(:calcutta), :buy_ship(:brig)] { game.carry_out(order) }
  for _ in 0..3 { game.carry_out(:add_sawdust(:boston)) }
  game.carry_out(:set_pricing(:boston, :closed))
  game.carry_out(:set_plan(1, Plan { to: :calcutta, tons: 140, sawdust: :buried }))

  // The cargo lands in February 1809, a mild year, when there's a little more to cut.
  for month in 24..38 {
    if month == 32 { game.carry_out(:sail(1)) }
    if month == 37 {
      game.carry_out(:cut(5))
      game.carry_out(:set_agent(:calcutta, true))
    }

    game.pass_month()
  }

  (has_agent, repeats, is_warned) =
    each((true, false, false), (false, false, true), (true, true, true))
  game = with_cash(game, 80)
  game.carry_out(:set_agent(:calcutta, has_agent))
  game.carry_out(:set_plan(0, Plan { to: :havana, tons: 6, sawdust: :bare, repeats }))
  expect raised_now(game).has(:habit_at_risk(:calcutta)) == is_warned
  for _ in 38..44 { game.pass_month() }
  expect game.news.has(:habit_broken(:calcutta)) == is_warned
}

test "there's no alarm about a habit while a ship is on its way to save it" {
  plan = Plan { to: :martinique, tons: 12, sawdust: :packed }
  var game = after(Game(1), [:cut(20), :set_plan(0, plan), :sail(0)], months: 4)
  var neglected = copy game
  neglected.pass_month()
  expect neglected.news.has(:habit_at_risk(:martinique))
  game.carry_out(:sail(0))
  game.pass_month()
  expect not game.news.has(:habit_at_risk(:martinique))
}

test "the warnings that still hold are in the order of the tabs, whatever the news's order" {
  game =
    with_news(Game(1), [:stall_closed(:rio), :unpaid(0), :boston_needs_ice, :stall_closed(:havana)])
  expect unanswered(game) == [:stall_closed(:havana), :stall_closed(:rio)]
}
