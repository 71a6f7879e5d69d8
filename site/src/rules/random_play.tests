// Whole games by a player who gives orders at random. Generated Orders seldom name a real ship or a
// plan that fits it, so these are drawn from what the page offers.
import json
import random
import ./advice { advice_for }
import ./calendar { Date }
import ./game { Game }
import ./market { Pricing }
import ./melting { Sawdust }
import ./orders { Order, crews_available }
import ./overview { town_rows }
import ./room { Footprint }
import ./setups { with_cash }
import ./ship { Plan, Rig }
import ./shown_port { shown_ports }
import ./town { Town }
import ./warnings { warning_in }

fn any_order(edit rng: random.Rng, game: Game) -> Order {
  town = Town.all[rng.below(Town.all.size)]
  room = game.company.port(town).stack.room
  ship = rng.below(game.company.ships.size)
  match rng.below(14) {
    0 | 1 => :cut(crews_available(game.company, game.date()))
    2 => :restack(town, Footprint {
      length: 1 + rng.below(room.length),
      width: 1 + rng.below(room.width),
    })
    3 => :move_block(town, rng.below(room.squares()), rng.below(room.squares()))
    4 => :add_sawdust(town)
    5 => if rng.chance(0.2) { :build(town) } else { :buy_ship(Rig.all[rng.below(Rig.all.size)]) }
    6 => :set_pricing(town, Pricing.all[rng.below(Pricing.all.size)])
    7 | 8 => :set_plan(ship, any_plan(edit rng, game.company.ships[ship].rig))
    9 | 10 => :sail(ship)
    11 => :set_agent(town, rng.chance(0.5))
    12 => :trade_ship(ship, Rig.all[rng.below(Rig.all.size)])
    else => :recall(ship)
  }
}

fn any_plan(edit rng: random.Rng, rig: Rig) -> Plan {
  Plan {
    to: Town.all[1 + rng.below(Town.all.size - 1)],
    tons: 1 + rng.below(rig.room.blocks()),
    sawdust: Sawdust.all[rng.below(Sawdust.all.size)],
    repeats: rng.chance(0.5),
  }
}

// Calls `check` with the game before and after each press of Next month. The player starts rich, or
// he'd be ruined in his first year.
fn each_month(seed: Int, check: fn(Game, Game)) {
  var rng = random.new(seed)
  var game = with_cash(Game(seed), 60_000)
  while not game.is_over() {
    for _ in 0..8 {
      order = any_order(edit rng, game)
      if game.refusal(order) is none { game.carry_out(order) }
    }

    before = copy game
    game.pass_month()
    check(before, game)
  }

  expect game.month() > 60 and game.company.sold() > 0
}

// The wage of each agent who had ice to mind once the ships had loaded, and the sawdust he bought.
fn agents_bills(before: Game, after: Game) -> Int {
  var loaded = copy before.company, bills = 0
  _ = loaded.repeat_voyages(before.date())
  minded = before.after_agents()
  for i, port in loaded.ports {
    if not after.company.ports[i].has_agent or port.stack.is_empty() { continue }
    layers = minded.ports[i].sawdust.layers - port.sawdust.layers
    bills += 10 + layers * port.cost_of_sawdust()
  }

  bills
}

test "each town buys what its forecast said, and the cash is the takings less fares and agents" (
  seed: Int,
) {
  each_month(seed, (before, after) => {
    var takings = 0, fares = 0, melted = 0
    for i, port in before.company.ports {
      forecast = before.forecast(port.town)
      expect after.company.ports[i].market.bought == port.market.bought + forecast.sold
      takings += forecast.takings
      melted += forecast.melted
    }

    for ship in before.after_agents().ships {
      melted += ship.hold.pounds() - ship.after_month(before.date()).hold.pounds()
    }

    for i, ship in before.company.ships {
      if ship.leg == :docked and after.company.ships[i].leg != :docked {
        expect ship.plan.repeats and after.company.ships[i].loaded >= ship.plan.tons * 2000
        fares += Order.sail(i).cost(before.company)
      }
    }

    expect after.company.melted == before.company.melted + melted
    expect after.company.takings == before.company.takings + takings
    expect after.company.cash == before.company.cash + takings - fares - agents_bills(before, after)
  })
}

test "the table of towns has every pound of ice, and marks the prices that are then asked" (
  seed: Int,
) {
  each_month(seed, (before, after) => {
    rows = town_rows(shown_ports(before), before.company.ships)
    expect rows.sum(row => row.in_store + row.aboard) == before.company.remaining()
    expect rows.map(row => row.pricing) == after.company.ports.map(port => port.market.pricing)
  })
}

test "each month's entry in the books agrees with the piles and the markets" (seed: Int) {
  each_month(seed, (before, after) => {
    (entry, company) = (after.books[before.month()], after.company)
    expect after.books[..before.month()] == before.books
    expect entry.cut == company.cut and entry.cut == entry.sold + entry.melted + entry.remaining
    expect entry.sold == company.ports.sum(port => port.market.bought)
    expect entry.remaining
      == company.ports.sum(port => port.stack.piles.sum())
        + company.ships.sum(ship => ship.hold.piles.sum())
    for i, port in company.ports { expect entry.demands[i] == port.market.demand }
  })
}

test "the clerk never advises an order that would be refused" (seed: Int) {
  each_month(seed, (game, _) => {
    order: Order = match advice_for(game) {
      :cut_ice | :cut_for_boston => :cut(1)
      :open_stall(town) => :set_pricing(town, :fair)
      :send_ship(ship, to) => {
        var planned = copy game
        planned.carry_out(:set_plan(ship, Plan { ..game.company.ships[ship].plan, to }))
        expect planned.refusal(:sail(ship)) is none
        return
      }
      :add_sawdust(town) => :add_sawdust(town)
      :build_shed(town) => :build(town)
      :sail(ship) => :sail(ship)
      :expand => :buy_ship(:brig)
      else => return
    }

    expect game.refusal(order) is none
  })
}

// Whether the town loses its habit in those months, if its stall opens for the summer but no more
// ships sail. A company that's ruined meanwhile has no ice to save it with.
fn is_lost_unless_a_ship_sails(take game: Game, town: Town, months: Int) -> Bool {
  if game.month() + months > 120 or game.company.port(town).market.demand == 0 { return false }
  for _ in 0..months {
    if game.is_ruined() {
      return not game.company.port(town).market.had_ice_this_summer
    }

    if town.is_summer(game.month()) and not game.company.port(town).has_agent {
      game.carry_out(:set_pricing(town, :fair))
    }

    for i, ship in copy game.company.ships {
      game.carry_out(:set_plan(i, Plan { ..ship.plan, repeats: false }))
    }

    game.pass_month()
  }

  game.company.port(town).market.demand == 0
}

test "the last month in which a ship could save a habit has a warning, and no other does" (
  seed: Int,
) {
  set_time_limit(120s)
  each_month(seed, (_, game) => {
    for town in Town.all[1..] {
      is_last_chance = town.is_end_of_summer(game.month() + town.months_away)
        and is_lost_unless_a_ship_sails(game, town, town.months_away + 1)
      expect game.news.has(:habit_at_risk(town)) == is_last_chance
    }
  })
}

// Whether keeping the stall Closed until the summer's end would cost the town its habit.
fn is_lost_if_kept_closed(game: Game, town: Town) -> Bool {
  var port = copy game.company.port(town)
  if port.market.demand == 0 or port.market.pricing != :closed { return false }

  // It isn't kept Closed if an agent opens it this month.
  var next = copy game
  next.pass_month()
  if next.company.port(town).market.pricing != :closed { return false }
  for month in game.month()..120 {
    _ = port.pass_month(Date { ..game.date(), month })
    if town.is_end_of_summer(month) { return port.market.demand == 0 }
  }

  false
}

test "a stall is warned of in just the summer months when opening it would save a habit" (
  seed: Int,
) {
  each_month(seed, (_, game) => {
    for port in game.company.ports {
      could_be_saved = port.town.is_summer(game.month()) and not port.stack.is_empty()
      expect game.news.has(:stall_closed(port.town))
        == (could_be_saved and is_lost_if_kept_closed(game, port.town))
    }
  })
}

fn has_no_ice_in_june(take february: Game) -> Bool {
  for _ in 0..4 { february.pass_month() }
  february.company.port(:boston).stack.is_empty()
}

test "February warns just when Boston's habit would meet June with no ice" (seed: Int) {
  each_month(seed, (_, game) => {
    is_at_risk = game.month() % 12 == 1
      and game.company.port(:boston).market.demand > 0
      and has_no_ice_in_june(game)
    expect game.news.has(:boston_needs_ice) == is_at_risk
  })
}

test "after the month's orders, a warning holds just if going on would do what it warns of" (
  seed: Int,
) {
  set_time_limit(120s)
  each_month(seed, (game, next) => {
    for item in game.news {
      comes_true = match item {
        :habit_at_risk(town) => is_lost_unless_a_ship_sails(next, town, town.months_away)
        :stall_closed(town) =>
          next.company.port(town).market.bought == game.company.port(town).market.bought
        :boston_needs_ice => has_no_ice_in_june(game)
        else => false
      }

      expect (warning_in(item)?.still_holds(game) else false) == comes_true
      if comes_true { expect advice_for(game) != :let_time_pass }
    }
  })
}

test "a game reads back just as it was saved" (seed: Int) {
  each_month(seed, (game, _) => {
    if game.month() % 13 == 0 { expect json.decode<Game>(json.encode(game)) == game }
  })
}
