import test_tabs { BrowserTab, css, open_tab }
import ../helpers { cash, demand, figures, open_game, outlook, shown_town, store, summer_loss }
import ../rules/game { Game }
import ../rules/merchant { played }
import ../rules/setups { after }

with test_tabs

fn with_100_tons() -> BrowserTab {
  tab = open_tab("/")
  tab.type("Crews", "5")
  tab.click("Cut 100 tons $125")
  tab.type("Length", "5")
  tab.type("Width", "5")
  tab
}

test "the sliders restack the ice, and sawdust slows the summer's loss" {
  tab = with_100_tons()

  // A top of 25 and four sides of 20 each lose 960 pounds a face at 80 degrees. That's 100,800
  // pounds, less the 640 that each corner pile doesn't have.
  expect store(tab) == ["100 tons of 405", "105", "Bare", "0 tons 0%"]
  expect summer_loss(tab) == "49%"
  for _ in 0..3 { tab.click("Add sawdust $27") }
  expect summer_loss(tab) == "13%" and not tab.is_visible("Add sawdust $27")
  tab.type("Width", "4")
  expect store(tab) == ["100 tons of 405", "110", "Buried", "0 tons 0%"]
  expect cash(tab) == "$594"
}

test "the ice melts by just what the page said it would" {
  tab = with_100_tons()
  for _ in 0..2 { tab.click("Next month") }

  // March is 4 degrees above freezing, so that's 105 faces at 80 pounds.
  expect store(tab)[3] == "4.2 tons 4%"
  tab.click("Next month")
  expect store(tab)[0] == "95.8 tons of 405"
}

test "Boston buys at the chosen price once it's warm" {
  tab = with_100_tons()
  expect tab.is_visible("It's 26°F, and nobody wants ice below 60°F.")
  for _ in 0..4 { tab.click("Next month") }
  expect tab.is_visible("This month, 6 tons will sell for $18.")
  tab.click("Dear $5/ton")
  expect tab.is_visible("This month, 3.6 tons will sell for $18.")
  tab.click("Next month")
  expect (cash(tab), demand(tab)) == ("$693", "5.8 tons")
}

test "building in one port leaves the others as they were" {
  tab = with_100_tons()
  tab.click("Havana")
  expect tab.has_text(css("#outlook"), "a fair price is $20 a ton")
  expect store(tab)[0] == "0 tons of 60" and tab.value("Length") == "6"
  tab.click("Build a 144-ton shed $200")
  expect store(tab)[0] == "0 tons of 144" and tab.is_disabled("Build a 405-ton icehouse $900")
  tab.click("Boston")
  expect store(tab)[0] == "100 tons of 405" and tab.value("Length") == "5"
}

test "once a mild year's summer is over, a port quotes the next one's price" {
  // This is October 1809, when a cargo for Calcutta would be sold in 1810.
  tab = open_game(played(45))
  tab.click("Calcutta")
  expect outlook(tab) == "There's no ice here. At the height of summer, a fair price is $80 a ton."
}

test "Rio's fair price is half as much again in a mild year" {
  // These are February 1808 and February 1809.
  (months, button) = each((25, "Fair $47/ton"), (37, "Fair $71/ton"))
  var game = Game(1)
  for _ in 0..months { game.pass_month() }
  tab = open_game(game)
  tab.click("Rio")
  expect tab.is_visible(button)
}

test "a stall that has ice and will sell none says why" {
  tab = open_game(after(Game(1), [:cut(3), :sail(0)], months: 1))
  for button in ["Havana", "Fair $9/ton"] { tab.click(button) }
  expect outlook(tab) == "Nobody here has a use for ice. Try samples."
  tab.click("Closed")
  expect outlook(tab) == "You're keeping your ice, and selling none."
}

test "the port stays on show all year, and January brings back Boston and its pond" {
  tab = open_game(Game(1))
  tab.click("Rio")
  for _ in 0..11 { tab.click("Next month") }
  expect figures(tab)[0] == "December 1806" and shown_town(tab) == "Rio"
  tab.click("Next month")
  expect shown_town(tab) == "Boston" and tab.is_visible("The pond")
}
