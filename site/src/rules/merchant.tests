// A merchant who plays by rules of thumb, for tests that need years of real trade.
import ./game { Game }
import ./orders { Order, crew_wages, crews_available }
import ./port { Building }
import ./ship { Destination, Plan, Rig }
import ./stack { block_pounds }
import ./town { Town }

const routes: List<(Rig, Destination)> = [
  (:sloop, :havana), (:sloop, :charleston), (:brig, :new_orleans), (:brig, :rio),
  (:clipper, :calcutta), (:clipper, :calcutta),
]

// A careless merchant makes the same choices, but never stacks his ice or buys sawdust.
pub fn played(months: Int, seed: Int = 1, is_careful: Bool = true) -> Game {
  var game = Game(seed)
  for _ in 0..months {
    attempt(
      edit game,
      :cut(min(crews_available(game.company, game.date()), game.company.cash * 2 / 3 / crew_wages)),
    )
    for town in Town.all { tend_port(edit game, town, is_careful) }
    tend_fleet(edit game, is_careful)
    game.pass_month()
  }

  game
}

fn attempt(edit game: Game, order: Order, keeping: Int = 0) {
  if game.refusal(order) is none and game.company.cash - order.cost(game.company) >= keeping {
    game.carry_out(order)
  }
}

fn tend_port(edit game: Game, town: Town, is_careful: Bool) {
  port = copy game.company.port(town)
  if port.stack.is_empty() { return }
  is_taught = port.market.demand * 3 > town.appetite * block_pounds * 2
  attempt(
    edit game,
    :set_pricing(
      town,
      if is_taught {
        :dear
      } else if port.market.demand * 2 > town.appetite * block_pounds {
        :fair
      } else {
        :samples
      },
    ),
  )
  if Int(port.building) < Int(building_for(town, game.company.ships.size)) {
    attempt(edit game, :build(town), keeping: if town == :boston { 1500 } else { 100 })
  }

  if is_careful {
    attempt(edit game, :add_sawdust(town))
    attempt(
      edit game,
      :restack(town, port.stack.room.snug_footprint(port.stack.pounds() / block_pounds)),
    )
  }
}

fn building_for(town: Town, ships: Int) -> Building {
  if town == :boston and ships >= 3 {
    :vault
  } else if town == :calcutta {
    :icehouse
  } else {
    :shed
  }
}

fn tend_fleet(edit game: Game, is_careful: Bool) {
  if routes.get(game.company.ships.size) is some((rig, _)) {
    is_stocked = game.company.ships.size < 3 or game.company.port(:boston).building == :vault
    if is_stocked { attempt(edit game, :buy_ship(rig), keeping: rig.cost) }
  }

  for i in 0..game.company.ships.size {
    (rig, to) = routes[i]
    plan = Plan {
      to,
      tons: rig.room.blocks(),
      sawdust: if is_careful { :buried } else { :bare },
      repeats: game.company.port(to).stack.pounds()
        < to.appetite * block_pounds * (to.months_away + 1),
    }

    attempt(edit game, :set_plan(i, plan))
  }
}

test "care for the ice makes a fortune, and the same trade without it doesn't" {
  expect played(120).company.cash > 100_000
  expect played(120, is_careful: false).company.cash < 5000
}
