// How the clerk answers a warning about a habit.
part of advice

// What the player can do about a warning that still holds, if anything.
fn remedy(game: Game, warning: Warning) -> Advice? {
  proved require warning.still_holds(game)

  match warning {
    :habit_at_risk(town) => {
      to = try Destination.of(town)

      // The cargo would land in summer, so it's never too late to sell.
      proof summer_is_always_warm(to, Date { ..game.date(), month: game.month() + to.months_away })
      :send_ship(try ship_for(game, to), to)
    }
    :stall_closed(town) if can_open(game.company.port(town)) => :open_stall(town)
    :boston_needs_ice if game.refusal(:cut(1)) is none => :cut_for_boston
    :boston_needs_ice if not warning.still_holds(without_repeats(game)) => :keep_for_boston
    :stall_closed(_) | :boston_needs_ice => none
  }
}

// The first ship that can be sent there, of those planned for that town, or else of the rest.
fn ship_for(game: Game, to: Destination) -> Int? {
  for is_planned in [true, false] {
    for i, ship in game.company.ships {
      if (ship.plan.to == to) == is_planned and can_send(game, i, to) { return i }
    }
  }

  none
}

fn can_send(game: Game, berth: Int, to: Destination) -> Bool {
  rerouted = with_destination(game, berth, to) else return false
  can_sail = rerouted.refusal(:sail(berth)) is none
  can_sail
    and could_land_ice(game, game.company.ships[berth], to)
    and not brings_back_a_warning(game, rerouted)
}

fn with_destination(take game: Game, berth: Int, to: Destination) -> Game? {
  plan = Plan { ..game.company.ships[berth].plan, to }
  game.carry_out(:set_plan(berth, plan)) catch _ { return none }
  game
}

// The fare would be wasted if even her best cargo would all melt.
fn could_land_ice(game: Game, take ship: Ship, to: Destination) -> Bool {
  ship.plan = Plan { to, tons: ship.rig.room.blocks(), sawdust: :buried }
  game.trial_voyage(ship).landed > 0
}

// A new destination does that if Repeat was sending the ship to save another town.
fn brings_back_a_warning(game: Game, rerouted: Game) -> Bool {
  warnings.answered(game).any(warning => warning.still_holds(rerouted))
}

fn can_open(port: Port) -> Bool {
  port.market.pricing == :closed and not port.has_agent and not port.stack.is_empty()
}

fn without_repeats(take game: Game) -> Game {
  for i, ship in copy game.company.ships {
    game.carry_out(:set_plan(i, Plan { ..ship.plan, repeats: false })) catch _ { continue }
  }

  game
}
