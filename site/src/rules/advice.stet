// The clerk's one piece of advice, which teaches the game as it's played.
import ./calendar { Date, final_month }
import ./game { Game }
import ./news { News }
import ./port { Port }
import ./ship { Destination, Plan, Ship }
import ./stack { block_pounds }
import ./town { Town, summer_is_always_warm }
import ./warnings { Warning, warning_in }

part remedies, everyday_advice

pub type Advice =
  // These five answer a warning, and the rest are everyday advice.
  | send_ship(ship: Int, to: Destination)
  | open_stall(Town)
  | cut_for_boston
  | keep_for_boston
  | in_danger(Town)
  | cut_ice
  | hold_reserves
  | restack(Town)
  | add_sawdust(Town)
  | build_shed(Town)
  | offer_samples(Town)
  | raise_price(Town)
  | sail(ship: Int)
  | expand
  | wait_for_winter
  | let_time_pass

pub fn advice_for(game: Game) -> Advice {
  // He never says that all's in hand while one of the month's warnings still holds.
  claim if result == :let_time_pass {
    every item in game.news { not still_warns(game, item) }
  }

  // He raises no alarm without such a warning.
  claim match result {
    :send_ship(_, to) => is_warned(game, :habit_at_risk(to))
    :open_stall(town) => is_warned(game, :stall_closed(town))
    :cut_for_boston | :keep_for_boston => is_warned(game, :boston_needs_ice)
    :in_danger(town) => is_warned(game, :habit_at_risk(town))
      or is_warned(game, :stall_closed(town))
      or (town == :boston and is_warned(game, :boston_needs_ice))
    else => true
  }

  // He sends no cargo that's too late to sell.
  claim match result {
    :sail(ship) => not game.company.ships[ship].plan.is_too_late(game.date())
    :send_ship(ship, to) =>
      not Plan { ..game.company.ships[ship].plan, to }.is_too_late(game.date())
    else => true
  }

  // He has you pay for nothing in the last month.
  claim if result is :send_ship(_, _) | :cut_for_boston | :add_sawdust(_) | :build_shed(_) {
    game.month() < 119
  }

  // He leaves an agent's price, stacking and sawdust to the agent.
  claim match result {
    :open_stall(town)
      | :offer_samples(town)
      | :raise_price(town)
      | :restack(town)
      | :add_sawdust(town) => not game.company.port(town).has_agent
    else => true
  }

  // After February 1815 there's no more ice to cut, so he doesn't speak of new ships or of winter.
  claim if result is :cut_ice | :hold_reserves | :expand | :wait_for_winter { game.month() <= 109 }

  unanswered = warnings.unanswered(game)
  for warning in unanswered {
    if remedy(game, warning) is some(advice) { return advice }
  }

  advice = everyday_advice(game)
  if advice == :let_time_pass and unanswered.first() is some(warning) {
    return :in_danger(warning.town())
  }

  advice
}

spec fn still_warns(game: Game, item: News) -> Bool {
  warning_in(item) is some(warning) and warning.still_holds(game)
}

spec fn is_warned(game: Game, item: News) -> Bool {
  game.news.has(item) and still_warns(game, item)
}
