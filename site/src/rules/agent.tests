import json
import ./calendar { january }
import ./game { Game }
import ./market { Market }
import ./melting { Sawdust }
import ./orders { Order }
import ./room { Footprint }
import ./setups { after }
import ./ship { Plan }
import ./town { Town }

// A shed with an agent, and that many pounds spread over its floor and in demand.
fn shed(town: Town, pounds: Int, demand: Int = 0) -> Port {
  var port = Port(town)
  port.enlarge()
  _ = port.stack.stow(pounds, port.stack.room.whole_floor())
  market =
    json.decode<Market>(json.encode(port.market).replace(`"demand":0`, "\"demand\":{demand}"))
  Port { ..port, market, has_agent: true }
}

test "Boston's agent buries and restacks 300 tons, and then takes only his wage" {
  var game = after(Game(1), [:cut(15), :set_agent(:boston, true)])
  game.pass_month()
  boston = copy game.company.port(:boston)
  expect (game.company.cash, boston.sawdust, boston.market.pricing) == (334, :buried, :samples)
  expect boston.footprint == Footprint { length: 7, width: 9 }
  expect boston.stack.exposed_faces() == 219
  game.pass_month()
  expect game.company.cash == 324
}

test "an agent buys the sawdust that he can, and quits when his wage would leave under $25" {
  var game = after(Game(1), [:buy_ship(:sloop), :cut(13), :set_agent(:boston, true)])
  for (cash, has_quit) in [(38, false), (28, false), (28, true)] {
    game.pass_month()
    boston = game.company.port(:boston)
    expect (game.company.cash, boston.sawdust, boston.market.pricing) == (cash, :dusted, :samples)
    expect boston.has_agent != has_quit and game.news.has(:agent_quit(:boston)) == has_quit
  }
}

test "a ship's fare comes before an agent's wage" {
  var game = after(
    Game(1),
    List.filled(3, Order.add_sawdust(:boston))
      + [:cut(15), :build(:havana), :set_agent(:havana, true)],
  )
  game.carry_out(:set_plan(0, Plan { ..game.company.ships[0].plan, repeats: true }))
  for (cash, sawdust) in [(74, Sawdust.bare), (54, :buried), (83, :buried)] {
    game.pass_month()
    expect (game.company.cash, game.company.port(:havana).sawdust) == (cash, sawdust)
  }

  expect game.company.port(:havana).has_agent
  game.pass_month()
  expect game.news.has(:agent_quit(:havana)) and game.company.ships[0].landings.size == 2
}

test "Boston's agent has the first call on the money" {
  // Of $68, he takes $10 and $27 for a layer, which leaves too little to pay Havana's.
  var game = after(Game(1), [:cut(18), :build(:havana), :sail(0), :add_sawdust(:havana)])
  game.pass_month()
  expect game.company.cash == 68
  for town in [Town.havana, :boston] { game.carry_out(:set_agent(town, true)) }
  game.pass_month()
  expect game.company.port(:boston).sawdust == :dusted and game.news.has(:agent_quit(:havana))
}

test "an agent whose store Repeat has just emptied does nothing, and isn't paid" {
  plan = Plan { to: :havana, tons: 60, sawdust: :packed, repeats: true }
  var game = after(Game(1), [:cut(3), :set_plan(0, plan), :set_agent(:boston, true)])
  game.pass_month()
  expect game.company.cash == 800 - 75 - 70 and game.company.port(:boston).market.pricing == :fair
}

test "an agent spends down to $25, and not a dollar further" {
  (cash, spent, stays) =
    each((34, 0, false), (35, 10, true), (46, 10, true), (47, 22, true), (999, 46, true))
  var port = shed(:havana, 40_000)
  expect work(edit port, cash, january) == spent and port.has_agent == stays
}

test "an agent packs 20 tons or more, until November 1815" {
  (pounds, month, sawdust) =
    each((39_999, 0, Sawdust.bare), (40_000, 118, Sawdust.buried), (40_000, 119, Sawdust.bare))
  var port = shed(:havana, pounds)
  _ = work(edit port, 999, Date { ..january, month })
  expect port.sawdust == sawdust
}

test "an agent leaves the chalk alone if no restacking would hide a face" {
  var port = shed(:havana, 2000)
  _ = work(edit port, 999, january)
  expect port.footprint == Footprint { length: 6, width: 5 }
}

test "an agent asks Fair above half of the possible demand, and Dear above two thirds" {
  // New Orleans could want 120,000 pounds.
  (demand, pricing): (Int, Pricing) =
    each((0, :samples), (60_000, :samples), (60_001, :fair), (80_000, :fair), (80_001, :dear))
  var port = shed(:new_orleans, 2000, demand: demand)
  port.market.pricing = :closed
  _ = work(edit port, 999, january)
  expect port.market.pricing == pricing
}

// Nothing is done until that January, when 30 buried tons sail for an agent's shed in Havana.
// Returns the game as each month of that year begins.
fn year_in_havana(year: Int, crews: Int) -> List<Game> {
  var game = Game(1)
  for _ in 0..(year - 1806) * 12 { game.pass_month() }
  plan = Plan { to: :havana, tons: 30, sawdust: :buried }
  for order in [
    Order.cut(crews),
    :build(:havana),
    :set_agent(:havana, true),
    :set_plan(0, plan),
    :sail(0),
  ] {
    game.carry_out(order)
  }

  var months = List<Game>()
  for _ in 0..12 {
    months.push(game)
    game.pass_month()
  }

  months
}

fn havana(game: Game) -> Port { game.company.port(:havana) }

test "in a mild year, an agent closes until June and saves the habit" {
  months = year_in_havana(1809, 5)
  expect havana(months[2]).market.bought == 17_500
  expect months[2..=6].map(game => havana(game).market.pricing)
    == [:samples, :closed, :closed, :closed, :samples]
  june = months[5]
  expect (havana(june).stack.pounds() + 100) / 200 == 64 and june.company.cash == 369
  expect not june.news.has(:stall_closed(:havana)) and not june.news.has(:habit_at_risk(:havana))
  expect havana(months[6]).market.bought == 17_500 + havana(june).stack.pounds()
  expect havana(months[8]).market.demand > 0
}

test "in a fair year, an agent sells out before summer and the habit is lost" {
  months = year_in_havana(1808, 2)
  expect months.all(game => havana(game).market.pricing != :closed)
  expect not havana(months[3]).stack.is_empty() and havana(months[4]).stack.is_empty()
  expect months[8].news.has(:habit_broken(:havana))
}

test "a reserve is kept from January to May, or March to November in Rio, and only for a habit" {
  (town, demand, expected): (Town, Int, List<Int>) = each(
    (:calcutta, 160_000, [0, 1, 2, 3, 4]),
    (:rio, 100_000, [2, 3, 4, 5, 6, 7, 8, 9, 10]),
    (:calcutta, 0, []),
  )

  // Some size of store is at risk in each of those months.
  var closed = List<Int>()
  for month in 0..12 {
    for tons in 1..=144 by 5 {
      var port = shed(town, tons * 2000, demand: demand)
      _ = work(edit port, 999, Date { month: 36 + month, winter: :mild })
      if port.market.pricing == :closed and not closed.has(month) { closed.push(month) }
    }
  }

  expect closed == expected
}

test "an agent doesn't close for ice that would melt anyway, or that will outlast the month's trade" {
  // In May, samples take 18.75 tons, and a bare face loses half a ton.
  (tons, sawdust, pricing): (Int, Sawdust, Pricing) =
    each((10, :bare, :samples), (10, :buried, :closed), (60, :buried, :samples))
  var port = Port { ..shed(:havana, tons * 2000, demand: 20_000), sawdust }
  _ = work(edit port, 999, Date { month: 40, winter: :mild })
  expect port.market.pricing == pricing
}
