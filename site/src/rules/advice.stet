// The clerk's one piece of advice, which teaches the game as it's played.
import ./calendar { last_month }
import ./game { Game }
import ./port { Port }
import ./stack { block_pounds }
import ./town { Town }

pub type Advice =
  | cut_ice
  | hold_reserves
  | restack(Town)
  | add_sawdust(Town)
  | build_shed(Town)
  | offer_samples(Town)
  | raise_price(Town)
  | sail(ship: Int)
  | expand
  | wait_for_winter
  | let_time_pass

const last_february = last_month - 11

pub fn advice_for(game: Game) -> Advice {
  // He never says that all's in hand while one of the month's warnings still holds.
  claim if result == :let_time_pass { every item in game.news { not game.still_warns(item) } }

  // He sends no cargo that's too late to sell, and has you pay for nothing in the last month.
  claim match result {
    :sail(ship) => not game.company.ships[ship].plan.is_too_late(game.date())
    :add_sawdust(_) | :build_shed(_) => game.month() + 1 < 120
    else => true
  }

  // He leaves an agent's price, stacking and sawdust to the agent.
  claim match result {
    :offer_samples(town) | :raise_price(town) | :restack(town) | :add_sawdust(town) =>
      not game.company.port(town).has_agent
    else => true
  }

  // After February 1815 there's no more ice to cut, so he doesn't speak of new ships or of winter.
  claim if result is :cut_ice | :hold_reserves | :expand | :wait_for_winter { game.month() <= 109 }

  if game.month() + 1 >= last_month { return :let_time_pass }
  store = game.company.port(:boston).stack
  is_low = game.company.crews_out == 0 and store.pounds() * 3 < store.space()
  if is_low and game.refusal(:cut(1)) is none { return :cut_ice }
  if game.expects_mild_winter() and game.company.remaining() > 0 { return :hold_reserves }
  for port in game.company.ports {
    if for_port(game, port) is some(advice) { return advice }
  }

  for i, ship in game.company.ships {
    if ship.plan.repeats or ship.plan.is_too_late(game.date()) { continue }
    if game.refusal(:sail(i)) is none { return :sail(i) }
  }

  if game.month() > last_february { return :let_time_pass }
  if game.refusal(:buy_ship(:brig)) is none and game.company.ships.size < 3 { return :expand }
  if game.company.remaining() == 0 { :wait_for_winter } else { :let_time_pass }
}

fn for_port(game: Game, port: Port) -> Advice? {
  if port.stack.is_empty() { return none }
  (town, demand) = (port.town, port.market.demand)
  gives_samples = port.market.pricing == :samples
  if not port.has_agent {
    if demand == 0 and not gives_samples { return :offer_samples(town) }
    if gives_samples and demand * 3 >= town.appetite * block_pounds * 2 {
      return :raise_price(town)
    }
  }

  // A few blocks aren't worth the trouble of keeping.
  if port.stack.pounds() < 20 * block_pounds { return none }
  if port.building == :quay and game.refusal(:build(town)) is none { return :build_shed(town) }
  if port.has_agent { return none }
  if is_sprawling(port) { return :restack(town) }
  if game.refusal(:add_sawdust(town)) is none { :add_sawdust(town) } else { none }
}

// Whether restacking would hide over a tenth of the faces.
fn is_sprawling(take port: Port) -> Bool {
  faces = port.stack.exposed_faces()
  port.restack(port.stack.room.snug_footprint(port.stack.pounds().ceil_div(block_pounds)))
  port.stack.exposed_faces() * 10 < faces * 9
}
