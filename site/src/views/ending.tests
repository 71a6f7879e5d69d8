import test_tabs { css, wait }
import ../helpers { figures, open_game, outlook }
import ../rules/merchant { played }
import ../rules/orders { Order }
import ../rules/setups { after, ruined, with_cash }

with test_tabs

test "the tenth December closes the books, and a new game can begin" {
  var game = Game(1)
  game.carry_out(:cut(1))
  for _ in 0..119 { game.pass_month() }
  tab = open_game(game)
  tab.click("Run")
  wait(2s)
  expect tab.texts(css(".ending h2")) == ["A seller of puddles"] and tab.is_disabled("Next month")
  expect tab.has_text(css(".ending p"), "customers in 0 towns. You cut 20 tons of winter")
  expect ["Length", "Cargo", "Closed"].all(control => tab.is_disabled(control))
  tab.click("Play again")
  wait(2s)
  expect figures(tab) == ["January 1806", "$800", "0 tons"]
}

test "a careful merchant is crowned" {
  // He sells 4,752 tons and loses 3,487, of the 8,240 or so that he cuts.
  tab = open_game(played(120))
  expect tab.is_visible("The Ice King")
  expect tab.has_text(css(".ending p"), "sold 58% of it, and lost 42%")
}

test "the title goes by the cash that the ten years end with" {
  set_time_limit(120s)
  (fortune, earned) = each(
    (4999, "A seller of puddles"),
    (5000, "An honest ice dealer"),
    (39_999, "An honest ice dealer"),
    (40_000, "A merchant prince"),
    (99_999, "A merchant prince"),
    (100_000, "The Ice King"),
  )
  tab = open_game(after(with_cash(Game(1), fortune), [], months: 120))
  expect tab.texts(css(".ending h2")) == [earned]
}

test "a saved game that's ruined still opens" {
  tab = open_game(ruined())
  expect tab.is_visible("Ruined") and figures(tab) == ["January 1806", "$0", "0 tons"]
}

test "a company with no money is ruined in the month when its last ice melts" {
  var game = Game(1)
  for order in [Order.cut(16), :buy_ship(:sloop), :set_pricing(:boston, :closed)] {
    game.carry_out(order)
  }

  while game.forecast(:boston).melted < game.company.remaining() { game.pass_month() }
  tab = open_game(game)
  expect not tab.is_visible("Ruined")
  tab.click("Next month")
  expect tab.is_visible("Ruined") and figures(tab)[1..] == ["$0", "0 tons"]
}

test "ice that's left when the books close isn't said to be about to sell" {
  var game = Game(1)
  for _ in 0..108 { game.pass_month() }
  game.carry_out(:cut(16))
  for _ in 0..3 { game.carry_out(:add_sawdust(:boston)) }
  for _ in 108..119 { game.pass_month() }
  game.carry_out(:sail(0))
  game.pass_month()
  tab = open_game(game)
  tab.click("Havana")
  expect outlook(tab) == "The books are closed."
}
