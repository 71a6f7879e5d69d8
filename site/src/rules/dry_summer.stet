// That a summer without ice breaks a habit is a rule about several months of a game. The page never
// calls this function, which is here to have its claims proved.
import ./game { Game }
import ./orders { Order }
import ./town { Town }

pub type Move = give(Order) | next_month

// Ends the town's spring, and then makes any moves at all. Returns the game as the summer began,
// and as those moves left it.
pub fn play_into_summer(take game: Game, town: Town, moves: [Move]) -> (Game, Game) {
  require not game.is_over() and town.is_end_of_summer(game.month() + 3)

  // When the summer is over, a town that bought nothing has no demand, and any other has kept its
  // habit.
  claim if result.1.month() == result.0.month() + 3 {
    before = result.0.company.port(town).market
    after = result.1.company.port(town).market
    if after.bought == before.bought {
      after.demand == 0
    } else {
      after.demand > 0 or before.demand == 0
    }
  }

  game.pass_month()
  start = copy game
  spec before = start.company.port(town).market
  for move in moves {
    spec market = game.company.port(town).market
    spec passed = game.month() - start.month()

    invariant passed >= 0 and market.bought >= before.bought
    invariant if passed <= 3 {
      market.had_ice_this_summer == (market.bought > before.bought)
    }

    // The habit lasts until the third month has passed, and then only if there was ice.
    invariant if passed == 3 and not market.had_ice_this_summer { market.demand == 0 }
    invariant if passed < 3 or (passed == 3 and market.had_ice_this_summer) {
      market.demand > 0 or before.demand == 0
    }

    match move {
      :give(order) => game.carry_out(order) catch _ { continue }
      :next_month => game.pass_month()
    }
  }

  (start, game)
}
