// The clerk's one piece of advice, which teaches the game as it's played.
import ./calendar { Date, final_month }
import ./game { Game }
import ./news { News }
import ./port { Port }
import ./ship { Destination, Plan }
import ./stack { block_pounds }
import ./town { Town, summer_is_always_warm }
import ./warnings { Warning, warning_in }

pub type Advice =
  | send_ship(ship: Int, to: Destination)
  | open_stall(Town)
  | cut_for_boston
  | keep_for_boston
  | in_danger(Town)
  | cut_ice
  | hold_reserves
  | restack(Town)
  | add_sawdust(Town)
  | build_shed(Town)
  | offer_samples(Town)
  | raise_price(Town)
  | sail(ship: Int)
  | expand
  | wait_for_winter
  | let_time_pass

const final_february = final_month - 10

pub fn advice_for(game: Game) -> Advice {
  // He never says that all's in hand while one of the month's warnings still holds.
  claim if result == :let_time_pass {
    every item in game.news { not still_warns(game, item) }
  }

  // He raises no alarm without such a warning.
  claim match result {
    :send_ship(_, to) => is_warned(game, :habit_at_risk(to))
    :open_stall(town) => is_warned(game, :stall_closed(town))
    :cut_for_boston | :keep_for_boston => is_warned(game, :boston_needs_ice)
    :in_danger(town) => is_warned(game, :habit_at_risk(town))
      or is_warned(game, :stall_closed(town))
      or (town == :boston and is_warned(game, :boston_needs_ice))
    else => true
  }

  // He sends no cargo that's too late to sell, and has you pay for nothing in the last month.
  claim match result {
    :sail(ship) => not game.company.ships[ship].plan.is_too_late(game.date())
    :send_ship(ship, to) =>
      not Plan { ..game.company.ships[ship].plan, to }.is_too_late(game.date())
    :add_sawdust(_) | :build_shed(_) => game.month() + 1 < 120
    else => true
  }

  claim if result is :send_ship(_, _) | :cut_for_boston { game.month() + 1 < 120 }

  // He leaves an agent's price, stacking and sawdust to the agent.
  claim match result {
    :offer_samples(town) | :raise_price(town) | :restack(town) | :add_sawdust(town) =>
      not game.company.port(town).has_agent
    :open_stall(town) => not game.company.port(town).has_agent
    else => true
  }

  // After February 1815 there's no more ice to cut, so he doesn't speak of new ships or of winter.
  claim if result is :cut_ice | :hold_reserves | :expand | :wait_for_winter { game.month() <= 109 }

  unanswered = warnings.unanswered(game)
  for warning in unanswered {
    if remedy(game, warning) is some(advice) { return advice }
  }

  advice = usual_advice(game)
  if advice == :let_time_pass and unanswered.first() is some(warning) {
    return :in_danger(warning.town())
  }

  advice
}

spec fn still_warns(game: Game, item: News) -> Bool {
  warning_in(item) is some(warning) and warning.still_holds(game)
}

spec fn is_warned(game: Game, item: News) -> Bool {
  game.news.has(item) and still_warns(game, item)
}

// What the player can do about a warning that still holds, if anything.
fn remedy(game: Game, warning: Warning) -> Advice? {
  proved require warning.still_holds(game)

  match warning {
    :habit_at_risk(town) => {
      to = try Destination.of(town)

      // The cargo would land in summer, so it's never too late to sell.
      proof summer_is_always_warm(to, Date { ..game.date(), month: game.month() + to.months_away })
      :send_ship(try ship_for(game, to), to)
    }
    :stall_closed(town) if can_open(game.company.port(town)) => :open_stall(town)
    :boston_needs_ice if game.refusal(:cut(1)) is none => :cut_for_boston
    :boston_needs_ice if not warning.still_holds(without_repeats(game)) => :keep_for_boston
    :stall_closed(_) | :boston_needs_ice => none
  }
}

// The first ship that can be sent there, of those planned for that town, or else of the rest.
fn ship_for(game: Game, to: Destination) -> Int? {
  for is_planned in [true, false] {
    for i, ship in game.company.ships {
      if (ship.plan.to == to) == is_planned and can_send(game, i, to) { return i }
    }
  }

  none
}

fn can_send(game: Game, ship: Int, to: Destination) -> Bool {
  var trial = copy game
  trial.carry_out(:set_plan(ship, Plan { ..game.company.ships[ship].plan, to })) catch _ {
    return false
  }

  if trial.refusal(:sail(ship)) is not none { return false }

  // The fare would be wasted if even her best cargo would all melt.
  var laden = copy game.company.ships[ship]
  laden.plan = Plan { to, tons: laden.rig.room.blocks(), sawdust: :buried }
  if game.trial_voyage(laden).landed == 0 { return false }

  // A ship that Repeat is sending to save another town is already sent.
  warnings.this_months(game).all(it => it.still_holds(game) or not it.still_holds(trial))
}

fn can_open(port: Port) -> Bool {
  port.market.pricing == :closed and not port.has_agent and not port.stack.is_empty()
}

fn without_repeats(take game: Game) -> Game {
  for i, ship in copy game.company.ships {
    game.carry_out(:set_plan(i, Plan { ..ship.plan, repeats: false })) catch _ { continue }
  }

  game
}

fn usual_advice(game: Game) -> Advice {
  if game.month() >= final_month { return :let_time_pass }
  store = game.company.port(:boston).stack
  is_low = game.company.crews_out == 0 and store.pounds() * 3 < store.space()
  if is_low and game.refusal(:cut(1)) is none { return :cut_ice }
  if game.expects_mild_winter() and game.company.remaining() > 0 { return :hold_reserves }
  for port in game.company.ports {
    if for_port(game, port) is some(advice) { return advice }
  }

  for i, ship in game.company.ships {
    if ship.plan.repeats or ship.plan.is_too_late(game.date()) { continue }
    if game.refusal(:sail(i)) is none { return :sail(i) }
  }

  if game.month() > final_february { return :let_time_pass }
  if game.refusal(:buy_ship(:brig)) is none and game.company.ships.size < 3 { return :expand }
  if game.company.remaining() == 0 { :wait_for_winter } else { :let_time_pass }
}

fn for_port(game: Game, port: Port) -> Advice? {
  if port.stack.is_empty() { return none }
  (town, demand) = (port.town, port.market.demand)
  gives_samples = port.market.pricing == :samples
  if not port.has_agent {
    if demand == 0 and not gives_samples { return :offer_samples(town) }
    if gives_samples and demand * 3 >= town.appetite * block_pounds * 2 {
      return :raise_price(town)
    }
  }

  if not port.is_worth_packing() { return none }
  if port.building == :quay and game.refusal(:build(town)) is none { return :build_shed(town) }
  if port.has_agent { return none }
  if is_sprawling(port) { return :restack(town) }
  if game.refusal(:add_sawdust(town)) is none { :add_sawdust(town) } else { none }
}

// Whether restacking would hide over a tenth of the faces.
fn is_sprawling(take port: Port) -> Bool {
  faces = port.stack.exposed_faces()
  port.restack(port.stack.snug_footprint_in(port.stack.room))
  port.stack.exposed_faces() * 10 < faces * 9
}
