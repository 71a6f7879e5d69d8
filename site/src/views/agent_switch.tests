import json
import test_tabs { BrowserTab, css, wait }
import ../helpers {
  cash, figures, marked_price, open_game, open_saved, store, summer_loss, urgent_news,
}
import ../rules/game { Game }
import ../rules/merchant { played }
import ../rules/orders { Order }

with test_tabs

const agent = "Agent, $10 a month"
const reason = "Your agent here sets the price and stacks the ice."

fn refused_controls(tab: BrowserTab) -> List<Text> {
  controls: List<Text> = ["Length", "Width", "Samples", "Fair", "Dear", "Closed", "Add sawdust $27"]
  controls.filter(control => {
    tab.is_disabled(control) and tab.attribute(control, "data-tip") == reason
  })
}

test "an agent takes over his own town's price and stacking, and the controls say so" {
  tab = open_game(Game(1))
  expect not tab.is_checked(agent) and refused_controls(tab) == [] and not tab.is_visible(reason)
  tab.click(agent)
  expect refused_controls(tab) == ["Length", "Width", "Samples", "Fair", "Dear", "Closed"]
  expect tab.is_visible(reason) and cash(tab) == "$800"
  tab.click("Charleston")
  expect not tab.is_checked(agent) and not tab.is_disabled("Length")
}

test "an agent with no ice stays hired for nothing, is saved, and comes back by Undo" {
  tab = open_game(Game(1))
  for control in ["Havana", agent, "Next month"] { tab.click(control) }
  tab.reload()
  tab.click("Havana")
  expect figures(tab) == ["February 1806", "$800", "0 tons"] and tab.is_checked(agent)
  tab.click(agent)
  expect not tab.is_checked(agent)
  tab.click("Undo")
  expect tab.is_checked(agent)
}

test "a game that was saved before there were agents opens with none" {
  text = json.encode(played(3))
  older = text.replace(`,"has_agent":false`, "")
  expect older != text and json.decode<Game>(older) == played(3)
  tab = open_saved(older)
  expect figures(tab)[0] == "April 1806" and not tab.is_checked(agent)
}

test "an agent's price is marked as soon as he's hired, and his work shows in February" {
  var game = Game(1)
  game.carry_out(:cut(15))
  tab = open_game(game)
  expect marked_price(tab) == "Fair" and summer_loss(tab) == "35%"
  tab.click(agent)
  expect marked_price(tab) == "Samples" and summer_loss(tab) == "9%"
  tab.click(agent)
  expect marked_price(tab) == "Fair"
  for control in [agent, "Next month"] { tab.click(control) }
  expect cash(tab) == "$334" and store(tab)[1..3] == ["219", "Buried"]
  expect (tab.value("Length"), tab.value("Width")) == ("7", "9")
}

test "the melt and the sales that are shown count on the agent's work" {
  var game = Game(1)
  game.carry_out(:cut(15))
  for _ in 0..4 { game.pass_month() }
  tab = open_game(game)
  expect tab.is_visible("This month, 6 tons will sell for $18.")
  expect store(tab) == ["256 tons of 405", "215", "Bare", "61.5 tons 24%"]
  tab.click(agent)

  // His samples draw a quarter of the possible 15 tons, besides the 6 that are in demand.
  expect tab.is_visible("This month, 9.8 tons will sell for $9.")

  // That leaves 190 buried faces, which lose 145 pounds each at 61 degrees.
  expect store(tab) == ["256 tons of 405", "215", "Bare", "13.8 tons 5%"]
  tab.click("Next month")
  expect store(tab)[0] == "232 tons of 405"
}

test "Run stops when an agent quits, and he leaves his price behind" {
  set_time_limit(120s)
  var game = Game(1)
  for order in [Order.buy_ship(:sloop), :cut(13), :set_agent(:boston, true)] {
    game.carry_out(order)
  }

  game.pass_month()
  tab = open_game(game)
  tab.click("Run")
  wait(4s)
  expect figures(tab)[..2] == ["April 1806", "$28"]
  expect urgent_news(tab) == ["Your agent in Boston has quit, for want of wages."]
  expect not tab.is_checked(agent) and marked_price(tab) == "Samples"
}
