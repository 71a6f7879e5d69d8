import ./market { Pricing }
import ./orders { Order }
import ./setups { after, melted_to, with_cash }

fn plan(ship: Int, to: Destination, tons: Int = 10, repeats: Bool = false) -> Order {
  :set_plan(ship, Plan { to, tons, sawdust: :packed, repeats })
}

// Charleston and Havana have each had a taste of ice and run out, and need a ship this month. Three
// sloops are home, all planned for Rio. Boston has plenty of ice, in a sprawling stack.
fn july(boston: Pricing = :fair) -> Game {
  var game = after(with_cash(Game(1), 5000), [
    :cut(15),
    :buy_ship(:sloop),
    :buy_ship(:sloop),
    :set_pricing(:boston, boston),
  ])
  for _ in 0..2 { game.carry_out(:add_sawdust(:boston)) }
  for _ in 0..2 { game.pass_month() }
  game = after(game, [plan(0, :charleston), plan(1, :havana), :sail(0), :sail(1)])
  for _ in 2..6 { game.pass_month() }
  expect game.news.has(:habit_at_risk(:charleston)) and game.news.has(:habit_at_risk(:havana))
  after(game, [plan(0, :rio), plan(1, :rio), plan(2, :rio)])
}

test "the clerk takes the warnings in the order of the tabs, before his other advice" {
  var game = july(boston: :closed)
  expect advice_for(game) == :open_stall(:boston)
  game.carry_out(:set_pricing(:boston, :fair))
  expect advice_for(game) == :send_ship(0, :charleston)
  game = after(game, [plan(0, :charleston), :sail(0)])
  expect advice_for(game) == :send_ship(1, :havana)
  game = after(game, [plan(1, :havana), :sail(1)])
  expect advice_for(game) == :restack(:boston)
}

test "the clerk prefers a ship that's planned for the town, and then the first that can sail" {
  (orders, ship): (List<Order>, Int) = each(
    ([], 0),
    ([plan(2, :charleston)], 2),
    ([plan(2, :charleston), plan(1, :charleston)], 1),
    ([:sail(0)], 1),
    ([:sail(0), plan(0, :charleston)], 1),
  )
  expect advice_for(after(july(), orders)) == :send_ship(ship, :charleston)
}

test "the clerk goes by the fare to the town in danger, and not by the fare for her plan" {
  // Ten packed tons cost $54 to Charleston, and $154 to Rio.
  expect advice_for(with_cash(july(), 54)) == :send_ship(0, :charleston)
  expect advice_for(with_cash(july(), 53)) == :restack(:boston)
}

test "a ship that Repeat will send counts as sent, and isn't taken from the town that she'll save" {
  var game = after(july(), [plan(0, :charleston, repeats: true)])
  expect advice_for(game) == :send_ship(1, :havana)

  // She's free again if another ship has gone there, or if she's bound for a town in no danger.
  expect advice_for(after(game, [plan(2, :charleston), :sail(2)])) == :send_ship(0, :havana)
  expect advice_for(after(game, [plan(0, :rio, repeats: true)])) == :send_ship(0, :charleston)
  game.carry_out(plan(2, :havana, repeats: true))
  expect advice_for(game) == :restack(:boston)
}

test "a cargo that has sailed doesn't count if it will all melt" {
  game = after(july(), [:set_plan(0, Plan { to: :charleston, tons: 1, sawdust: :bare }), :sail(0)])
  expect advice_for(game) == :send_ship(1, :charleston)
}

test "with no ship to send, the clerk gives his other advice, and then names the first town" {
  var game = after(july(), [:sail(0), :sail(1), :sail(2)])
  expect advice_for(game) == :add_sawdust(:boston)
  while order_for(game) is some(order) { game.carry_out(order) }
  expect advice_for(game) == :in_danger(:charleston)
}

test "the clerk doesn't price an agent's stall, and goes on to a warning that can be acted on" {
  // The agent would open the stall, but there's too little to pay him once Repeat has had its fare.
  game = after(with_cash(july(boston: :closed), 60), [
    :set_agent(:boston, true),
    plan(0, :charleston, repeats: true),
  ])
  expect Warning.stall_closed(:boston).still_holds(game)
  expect advice_for(game) == :send_ship(1, :havana)
}

test "the clerk names no ship for a habit if there's too little ice to last the voyage" {
  expect advice_for(melted_to(july(), 4000)) == :send_ship(0, :charleston)
  expect advice_for(melted_to(july(), 100)) == :sail(0)
}

test "shipping off the last of a Closed stall's ice doesn't put all in hand" {
  game = after(melted_to(july(boston: :closed), 40_000), [
    plan(0, :charleston), plan(1, :havana), :sail(0), :sail(1),
  ])
  expect advice_for(game) == :in_danger(:boston)
}

test "a cargo for Rio that would only last through a second hard winter doesn't count" {
  // 1807 begins with a hard winter, and 1808 with a fair one.
  var game = Game(2)
  for _ in 0..12 { game.pass_month() }
  game = after(
    game,
    List.filled(3, Order.add_sawdust(:boston)) + [:cut(16), plan(0, :rio, tons: 30), :sail(0)],
  )
  for _ in 12..22 { game.pass_month() }
  game = after(melted_to(game, 28_100), [
    :set_plan(0, Plan { to: :rio, tons: 60, sawdust: :bare }),
    :sail(0),
  ])
  expect advice_for(game) == :in_danger(:rio)
  for _ in 22..26 { game.pass_month() }
  expect game.news.has(:habit_broken(:rio))
}

test "the clerk has you cut ice for Boston, or keep it from Repeat when no more can be cut" {
  var game = after(
    with_cash(Game(1), 5000),
    List.filled(3, Order.add_sawdust(:boston)) + [:buy_ship(:clipper)],
  )
  game.pass_month()
  expect advice_for(game) == :cut_for_boston

  // The store holds 405 tons.
  game = after(game, [:cut(20), plan(1, :rio, tons: 350, repeats: true)])
  expect advice_for(game) == :sail(0)
  game.carry_out(plan(0, :rio, tons: 50, repeats: true))
  expect advice_for(game) == :cut_for_boston
  game = after(game, [:cut(1), plan(0, :rio, tons: 55, repeats: true)])
  expect advice_for(game) == :keep_for_boston
}

test "the clerk says that Boston is in danger, if its ice won't last and no crew can be paid" {
  var game = with_cash(Game(1), 25)
  game.pass_month()
  game = melted_to(after(game, [:cut(1)]), 4000)
  expect advice_for(game) == :in_danger(:boston)
}
