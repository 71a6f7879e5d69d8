import ./room { Footprint }
import ./setups { after, planned_in_1815, ruined }
import ./ship { Plan, Tons }

const shuttle = Plan { to: :havana, tons: 60, sawdust: :packed, repeats: true }

test "the game ends after ten years, and takes no more orders" {
  var game = after(Game(1), [], months: 125)
  expect game.month() == 120 and game.is_over()
  expect game.carry_out(:cut(1)) fails orders.Refusal.game_is_over
}

test "a company with no money is ruined only if it has no ice either" {
  expect ruined().is_ruined()
  expect not after(Game(1), [:buy_ship(:sloop), :cut(16)]).is_ruined()
}

test "a company isn't ruined while its only ice is at sea" {
  plan = Plan { to: :calcutta, tons: 60, sawdust: :buried }
  game = after(
    Game(1),
    [:buy_ship(:sloop), :cut(3), :add_sawdust(:boston), :set_plan(0, plan), :sail(0)],
    months: each(0, 1),
  )
  expect game.company.cash == 18 and game.company.ports.all(port => port.stack.is_empty())
  expect not game.is_over()
}

test "a company with no ice goes on with one crew's wages, but not with a dollar less" {
  // All its ice melts away unsold. Dusting 12 tons costs $2, and dusting 18 costs $3.
  (tons, cash, is_ruined) = each((Tons(12), 25, false), (Tons(18), 24, true))
  var orders: List<Order> = [:cut(3), :build(:havana), :build(:rio), :set_pricing(:boston, :closed)]
  for _ in 0..2 { orders += [:add_sawdust(:havana), :add_sawdust(:rio)] }
  orders += [:set_plan(0, Plan { to: :calcutta, tons, sawdust: :dusted }), :sail(0)]
  game = after(Game(1), orders + [:set_pricing(:calcutta, :closed)], months: 7)
  expect (game.company.cash, game.company.remaining(), game.is_ruined()) == (cash, 0, is_ruined)
}

test "a standing order sails whenever there's a whole cargo and the money for it" {
  expect after(Game(1), [:cut(7), :set_plan(0, shuttle)], months: 8).company.ships[0].landings
      .map(it => it.month)
    == [1, 3]
  expect after(Game(1), [:buy_ship(:sloop), :cut(16), :set_plan(0, shuttle)], months: 1).news
    == [:unpaid(0)]
}

test "Repeat sails in a port's last good month, and stays home for nothing in the next" {
  (to, month, fare) =
    each((Town.calcutta, 7, 280), (Town.charleston, 10, 80), (Town.havana, 11, 80))
  is_late = each(false, true)
  before = planned_in_1815(if is_late { month + 1 } else { month }, to, repeats: true)
  var game = copy before
  game.pass_month()
  ship = game.company.ships[0]
  takings = game.company.takings - before.company.takings
  expect before.company.port(:boston).stack.pounds() >= 60 * 2000
  expect (ship.leg == :docked) == is_late and ship.plan == before.company.ships[0].plan
  expect before.company.cash + takings - game.company.cash == if is_late { 0 } else { fare }
  expect not game.news.has(:unpaid(0))
}

test "a ship that Repeat has kept home still sails for a nearer port" {
  var game = planned_in_1815(8, :calcutta, repeats: true)
  game.pass_month()
  game.carry_out(:set_plan(0, Plan { ..game.company.ships[0].plan, to: :havana }))
  game.pass_month()
  expect game.company.ships[0].landings.map(it => (it.town, it.month)) == [(:havana, 117)]
}

test "a voyage is too late just when none of its cargo would be bought" {
  var game = planned_in_1815(each(6..=12), Town.all[each(1..7)], repeats: false)
  plan = copy game.company.ships[0].plan
  is_too_late = plan.is_too_late(game.date())
  game.carry_out(:sail(0))
  while not game.is_over() { game.pass_month() }
  expect is_too_late == (game.company.port(plan.to).market.bought == 0)
}

test "a forecast leaves out the ice that a standing order is about to ship" {
  var game = after(Game(1), [:cut(3)], months: 2)
  expect game.forecast(:boston).melted > 0
  game.carry_out(:set_plan(0, shuttle))
  expect game.forecast(:boston).melted == 0
}

test "a voyage lands just what the player was told it would, in any port and any month" {
  plan = Plan { to: Town.all[each(1..7)], tons: 60, sawdust: :buried }
  sawdust: List<Order> = List.filled(3, :add_sawdust(:boston))
  var game = after(
    Game(1),
    sawdust + [:cut(16), :set_plan(0, plan)],
    months: each(0..=12 - plan.to.months_away),
  )
  promised = game.trial_voyage(game.company.ships[0])
  game.carry_out(:sail(0))
  for _ in 0..plan.to.months_away { game.pass_month() }
  expect promised.landed > 0 and game.company.ships[0].landings == [promised]
}

test "a voyage into a new year lands what was promised, or no less if the winter is hard" {
  (this_winter, next_winter) = (Winter.all[each(0..3)], Winter.all[each(0..3)])
  plan = Plan { to: each(Town.martinique, Town.calcutta), tons: 60, sawdust: :buried }
  sawdust: List<Order> = List.filled(3, :add_sawdust(:boston))
  var game = after(
    Game(1),
    sawdust + [:cut(16), :set_plan(0, plan)],
    months: each(13 - plan.to.months_away..12),
  )
  game.winters[0] = this_winter
  game.winters[1] = next_winter
  promised = game.trial_voyage(game.company.ships[0]).landed
  game.carry_out(:sail(0))
  for _ in 0..plan.to.months_away { game.pass_month() }
  landed = game.company.ships[0].landings[0].landed
  expect promised > 0
  if next_winter == :hard { expect landed >= promised } else { expect landed == promised }
}

test "the price that's quoted is the coming summer's, as far as the almanac has told" (seed: Int) {
  var game = Game(seed)
  for month in 0..108 {
    for town in Town.all {
      var height = month
      while not town.is_end_of_summer(height) { height += 1 }
      is_known = height / 12 == month / 12 or month % 12 >= 8
      winter = if is_known { game.winters[height / 12] } else { :fair }
      expect game.best_price(town) == town.fair_price(Date { month: height, winter })
    }

    game.pass_month()
  }
}

test "the almanac warns of a mild winter in September" {
  expect Game(1).winters[3] == :mild
  expect not after(Game(1), [], months: each(20, 31, 36)).expects_mild_winter()
  expect after(Game(1), [], months: 32).news == [:mild_winter_ahead]
  expect after(Game(1), [], months: 36).news == [:winter(:mild)]
}

test "a game's mild January melts both its reserve and its cargo" {
  var game = after(Game(1), [], months: 36)
  game.carry_out(:cut(2))
  game.carry_out(:set_plan(0, Plan { ..shuttle, tons: 8 }))
  game.carry_out(:sail(0))
  game.carry_out(:restack(:boston, Footprint { length: 2, width: 2 }))
  game.pass_month()

  // Four blocks stay, with 12 bare faces at 35 degrees. Eight sail, with 20 packed faces at 51.
  expect game.company.melted == 12 * 3 * 20 + 20 * 19 * 8
}

test "every January's news is that year's winter, and the almanac is never wrong" (seed: Int) {
  var game = Game(seed)
  for month in 0..120 {
    winter = game.winters[month / 12]
    is_mild_next = game.winters.get(month / 12 + 1) == :mild
    expect game.news.has(:winter(winter)) == (month % 12 == 0)
    expect game.news.has(:mild_winter_ahead) == (month % 12 == 8 and is_mild_next)
    game.pass_month()
  }

  expect game.news.is_empty()
}

test "any orders at all leave the books in balance" (months: List<List<Order>>) {
  var game = after(Game(1), [:cut(8)])
  for month in months {
    for order in month {
      if game.refusal(order) is none { game.carry_out(order) }
    }

    game.pass_month()
  }

  expect game.books.all(entry => entry.cut == entry.sold + entry.melted + entry.remaining)
}
