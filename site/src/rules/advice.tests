import ./orders { Order }
import ./room { Footprint }

test "the clerk walks a new player through the first voyage" {
  var game = Game(1)
  expect advice_for(game) == :cut_ice
  game.carry_out(:cut(9))
  expect advice_for(game) == :restack(:boston)
  game.carry_out(:restack(:boston, Footprint { length: 6, width: 6 }))
  expect advice_for(game) == :add_sawdust(:boston)
  for _ in 0..3 { game.carry_out(:add_sawdust(:boston)) }
  expect advice_for(game) == :sail(0)
  game.carry_out(:sail(0))
  expect advice_for(game) == :let_time_pass
  game.pass_month()
  expect advice_for(game) == :build_shed(:havana)
}

// The order that does as the clerk says, if there is one.
fn order_for(game: Game) -> Order? {
  match advice_for(game) {
    :cut_ice | :cut_for_boston => :cut(if game.refusal(:cut(9)) is none { 9 } else { 1 })
    :restack(town) => {
      stack = game.company.port(town).stack
      :restack(town, stack.room.snug_footprint(stack.pounds().ceil_div(block_pounds)))
    }
    :add_sawdust(town) => :add_sawdust(town)
    :build_shed(town) => :build(town)
    :offer_samples(town) => :set_pricing(town, :samples)
    :raise_price(town) | :open_stall(town) => :set_pricing(town, :fair)
    :sail(ship) | :send_ship(ship, _) => :sail(ship)
    else => none
  }
}

test "doing just as the clerk says makes a profit in the first year" {
  var game = Game(1)
  for _ in 0..12 {
    while order_for(game) is some(order) { game.carry_out(order) }
    game.pass_month()
  }

  expect game.company.cash > 800
}
