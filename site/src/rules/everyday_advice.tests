import ./market { Pricing }
import ./orders { Order }
import ./room { Footprint }
import ./setups { after, melted_to, planned_in_1815, with_cash }

test "the clerk urges a reserve before a mild winter, if there's ice to keep" {
  (crews, advice) = each((0, Advice.wait_for_winter), (15, Advice.hold_reserves))
  var game = Game(1)
  for _ in 0..24 { game.pass_month() }
  if crews > 0 { game.carry_out(:cut(crews)) }
  for _ in 0..3 { game.carry_out(:add_sawdust(:boston)) }
  for _ in 0..8 { game.pass_month() }
  expect advice_for(game) == advice
}

test "the clerk suggests samples once a habit is broken, and a price once it's taught" {
  (pricing, advice) = each(
    (Pricing.closed, Advice.offer_samples(:boston)),
    (Pricing.samples, Advice.raise_price(:boston)),
  )
  var game = Game(1)
  game.carry_out(:cut(20))
  for _ in 0..3 { game.carry_out(:add_sawdust(:boston)) }
  game.carry_out(:set_pricing(:boston, pricing))
  for _ in 0..8 { game.pass_month() }
  expect advice_for(game) == advice
}

test "the clerk has you look after 20 tons, but not a pound less" {
  (pounds, advice) = each((40_000, Advice.restack(:boston)), (39_999, Advice.sail(0)))
  game = after(Game(1), [:cut(1), :restack(:boston, Footprint { length: 9, width: 1 })])
  expect advice_for(melted_to(game, pounds)) == advice
}

test "the clerk doesn't urge a new ship in the game's last month" {
  var game = with_cash(Game(1), 100_500)
  for _ in 0..119 { game.pass_month() }
  expect advice_for(game) == :let_time_pass
}

test "the clerk advises sailing for Charleston in October 1815, but not in November" {
  (month, advice) = each((10, Advice.sail(0)), (11, Advice.let_time_pass))
  var game = planned_in_1815(month, :charleston, repeats: false)

  // What he has to say about Boston comes first.
  while order_for(game) is some(order) and order is not :sail(_) { game.carry_out(order) }
  expect advice_for(game) == advice
}

test "the clerk urges a ship, or waiting for January, only while there's a winter to come" {
  (cash, usual_advice) = each((800, Advice.wait_for_winter), (5000, Advice.expand))
  var game = with_cash(Game(1), cash)
  for month in 0..120 {
    // In January and February he'd have you cut ice.
    if month % 12 >= 2 {
      expect advice_for(game) == if month < 110 { usual_advice } else { :let_time_pass }
    }

    game.pass_month()
  }
}

test "the clerk can still urge a ship in February 1815" {
  var game = with_cash(Game(1), 5000)
  for _ in 0..109 { game.pass_month() }
  game.carry_out(:cut(1))
  game.carry_out(:sail(0))
  expect advice_for(game) == :expand
}

test "the clerk leaves an agent's town to him, apart from building there" {
  var game = Game(1)
  for order in [Order.cut(9), :set_pricing(:havana, :dear)] { game.carry_out(order) }
  for town in [Town.boston, :havana] { game.carry_out(:set_agent(town, true)) }
  expect advice_for(game) == :sail(0)
  game.carry_out(:sail(0))
  game.pass_month()
  expect advice_for(game) == :build_shed(:havana)
  game.carry_out(:build(:havana))
  expect advice_for(game) == :let_time_pass
}
