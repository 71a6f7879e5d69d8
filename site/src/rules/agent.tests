import json
import ./game { Game }
import ./market { Market }
import ./melting { Sawdust }
import ./orders { Order }
import ./room { Footprint }
import ./ship { Plan }
import ./town { Town }

const january = Date { month: 0, winter: :fair }

fn after(orders: [Order]) -> Game {
  var game = Game(1)
  for order in orders { game.carry_out(order) }
  game
}

// A shed with an agent, and that many pounds spread over its floor and in demand.
fn shed(town: Town, pounds: Int, demand: Int = 0) -> Port {
  var port = Port(town)
  port.enlarge()
  _ = port.stack.stow(pounds, port.stack.room.whole_floor())
  market =
    json.decode<Market>(json.encode(port.market).replace(`"demand":0`, "\"demand\":{demand}"))
  Port { ..port, market, has_agent: true }
}

test "Boston's agent buries and restacks 300 tons, and then takes only his wage" {
  var game = after([:cut(15), :set_agent(:boston, true)])
  game.pass_month()
  boston = copy game.company.port(:boston)
  expect (game.company.cash, boston.sawdust, boston.market.pricing) == (334, :buried, :samples)
  expect boston.footprint == Footprint { length: 7, width: 9 }
  expect boston.stack.exposed_faces() == 219
  game.pass_month()
  expect game.company.cash == 324
}

test "an agent buys the sawdust that he can, and quits when his wage would leave under $25" {
  var game = after([:buy_ship(:sloop), :cut(13), :set_agent(:boston, true)])
  for (cash, has_quit) in [(38, false), (28, false), (28, true)] {
    game.pass_month()
    boston = game.company.port(:boston)
    expect (game.company.cash, boston.sawdust, boston.market.pricing) == (cash, :dusted, :samples)
    expect boston.has_agent != has_quit and game.news.has(:agent_quit(:boston)) == has_quit
  }
}

test "a ship's fare comes before an agent's wage" {
  var game = after(
    List.filled(3, Order.add_sawdust(:boston))
      + [:cut(15), :build(:havana), :set_agent(:havana, true)]
  )
  game.carry_out(:set_plan(0, Plan { ..game.company.ships[0].plan, repeats: true }))
  for (cash, sawdust) in [(74, Sawdust.bare), (54, :buried), (83, :buried)] {
    game.pass_month()
    expect (game.company.cash, game.company.port(:havana).sawdust) == (cash, sawdust)
  }

  expect game.company.port(:havana).has_agent
  game.pass_month()
  expect game.news.has(:agent_quit(:havana)) and game.company.ships[0].landings.size == 2
}

test "Boston's agent has the first call on the money" {
  // Of $68, he takes $10 and $27 for a layer, which leaves too little to pay Havana's.
  var game = after([:cut(18), :build(:havana), :sail(0), :add_sawdust(:havana)])
  game.pass_month()
  expect game.company.cash == 68
  for town in [Town.havana, :boston] { game.carry_out(:set_agent(town, true)) }
  game.pass_month()
  expect game.company.port(:boston).sawdust == :dusted and game.news.has(:agent_quit(:havana))
}

test "an agent whose store Repeat has just emptied does nothing, and isn't paid" {
  plan = Plan { to: :havana, tons: 60, sawdust: :packed, repeats: true }
  var game = after([:cut(3), :set_plan(0, plan), :set_agent(:boston, true)])
  game.pass_month()
  expect game.company.cash == 800 - 75 - 70 and game.company.port(:boston).market.pricing == :fair
}

test "an agent spends down to $25, and not a dollar further" {
  (cash, spent, stays) =
    each((34, 0, false), (35, 10, true), (46, 10, true), (47, 22, true), (999, 46, true))
  var port = shed(:havana, 40_000)
  expect work(edit port, cash, january) == spent and port.has_agent == stays
}

test "an agent packs 20 tons or more, until November 1815" {
  (pounds, month, sawdust) =
    each((39_999, 0, Sawdust.bare), (40_000, 118, Sawdust.buried), (40_000, 119, Sawdust.bare))
  var port = shed(:havana, pounds)
  _ = work(edit port, 999, Date { ..january, month })
  expect port.sawdust == sawdust
}

test "an agent leaves the chalk alone if no restacking would hide a face" {
  var port = shed(:havana, 2000)
  _ = work(edit port, 999, january)
  expect port.footprint == Footprint { length: 6, width: 5 }
}

test "an agent asks Fair above half of the possible demand, and Dear above two thirds" {
  // New Orleans could want 120,000 pounds.
  (demand, pricing): (Int, Pricing) =
    each((0, :samples), (60_000, :samples), (60_001, :fair), (80_000, :fair), (80_001, :dear))
  var port = shed(:new_orleans, 2000, demand: demand)
  port.market.pricing = :closed
  _ = work(edit port, 999, january)
  expect port.market.pricing == pricing
}
