// The ways that any test sets up a game, and the games that several files of tests start from.
import json
import ./game { Game }
import ./news { News }
import ./orders { Order }
import ./ship { Destination, Plan }

// The game once those orders have been given, and then that many months have passed.
pub fn after(take game: Game, orders: [Order], months: Int = 0) -> Game {
  for order in orders { game.carry_out(order) }
  for _ in 0..months { game.pass_month() }
  game
}

// Only the rules can write a game's fields, so a state that play would be slow to reach is made by
// editing the save. Each pair is a text and its replacement.
fn edited(game: Game, changes: [(Text, Text)]) -> Game {
  var text = json.encode(game)
  for (from, to) in changes {
    expect text.contains(from)
    text = text.replace(from, to)
  }

  json.decode<Game>(text)
}

pub fn with_cash(game: Game, cash: Int) -> Game {
  edited(game, [("\"cash\":{game.company.cash}", "\"cash\":{cash}")])
}

pub fn with_demand_in_boston(game: Game, pounds: Int) -> Game {
  boston = json.encode(game.company.port(:boston))
  demand = game.company.port(:boston).market.demand
  edited(game, [(boston, boston.replace("\"demand\":{demand}", "\"demand\":{pounds}"))])
}

pub fn with_news(game: Game, items: List<News>) -> Game {
  edited(game, [("\"news\":{json.encode(game.news)}", "\"news\":{json.encode(items)}")])
}

// The same game, after all but that many pounds of Boston's ice have melted.
pub fn melted_to(game: Game, pounds: Int) -> Game {
  (store, melted) = (game.company.port(:boston).stack, game.company.melted)
  var left = copy store
  gone = left.take_out(store.pounds() - pounds)
  edited(game, [
    (json.encode(store), json.encode(left)),
    ("\"melted\":{melted}", "\"melted\":{melted + gone}"),
  ])
}

// February 1806, from $9,000. Two sloops have reached Havana, where the second found the quay full.
pub fn waiting_at_havana() -> Game {
  after(with_cash(Game(1), 9000), [:buy_ship(:sloop), :cut(6), :sail(0), :sail(1)], months: 1)
}

// A month later she has found Boston's icehouse full too, so she's home with 92,896 pounds aboard.
pub fn home_with_ice_aboard() -> Game {
  after(waiting_at_havana(), [:recall(1), :cut(21)], months: 1)
}

// Nothing is done until January 1815, when 15 crews fill a buried store. In that month of the
// year, counted from 1, the sloop is given a plan for 60 buried tons.
pub fn planned_in_1815(month: Int, to: Destination, repeats: Bool) -> Game {
  var game = Game(1)
  for _ in 0..108 { game.pass_month() }
  game.carry_out(:cut(15))
  for _ in 0..3 { game.carry_out(:add_sawdust(:boston)) }
  for _ in 1..month { game.pass_month() }
  game.carry_out(:set_plan(0, Plan { to, tons: 60, sawdust: :buried, repeats }))
  game
}

// A company with two new sloops and no money, as it was saved when an order could still ruin one.
pub fn ruined() -> Game {
  with_cash(after(with_cash(Game(1), 825), [:buy_ship(:sloop), :buy_ship(:sloop)]), 0)
}
