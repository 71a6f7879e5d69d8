import test_tabs { css }
import ../helpers { open_game }
import ../rules/game { Game }

with test_tabs

test "How to play explains agents" {
  tab = open_game(Game(1))
  tab.click("How to play")
  expect tab.has_text(css(".help"), "Hire an agent in any town, for $10 in each month")
}

test "How to play explains a trade" {
  tab = open_game(Game(1))
  tab.click("How to play")
  expect tab.has_text(css(".help"), "trade her in for a larger kind, at its price less half")
}
