import test_tabs { BrowserTab, css, wait }
import ../helpers { open_game, shown_town }
import ../rules/game { Game }
import ../rules/merchant { played }
import ../rules/setups { after }

with test_tabs

fn column(tab: BrowserTab, number: Int) -> List<Text> {
  tab.texts(css(".towns td:nth-child({number})"))
}

test "the table has every town's ice, demand and price, and a name opens its port" {
  tab = open_game(after(Game(1), [:cut(15), :sail(0)]))
  expect tab.texts(css(".towns td")).chunks(6).map(row => row[..5].join(" | ")) == [
    "Boston | 240 tons | 0 tons | 6 tons | Fair",
    "Charleston | 0 tons | 0 tons | 0 tons | Samples",
    "Havana | 0 tons | 60 tons | 0 tons | Samples $3/ton",
    "Martinique | 0 tons | 0 tons | 0 tons | Samples $6/ton",
    "New Orleans | 0 tons | 0 tons | 0 tons | Samples",
    "Rio | 0 tons | 0 tons | 0 tons | Samples $12/ton",
    "Calcutta | 0 tons | 0 tons | 0 tons | Samples $11/ton",
  ]
  tab.click("Open Havana")
  expect shown_town(tab) == "Havana"
}

test "a cargo at anchor is its port's, until it turns for Boston" {
  tab = open_game(after(Game(1), [:buy_ship(:sloop), :cut(6), :sail(0), :sail(1)]))
  expect column(tab, 3)[..3] == ["0 tons", "0 tons", "120 tons"]

  // Each lands with 55.6 tons, and the quay holds 60.
  tab.click("Next month")
  expect column(tab, 2)[2] == "60 tons" and column(tab, 3)[..3] == ["0 tons", "0 tons", "51.1 tons"]
  tab.click("Sail home")
  expect column(tab, 3)[..3] == ["51.1 tons", "0 tons", "0 tons"]
}

test "the table's switch is the port's, and marks the agent's price" {
  tab = open_game(after(Game(1), [:cut(15)]))
  tab.click("Agent in Boston, $10 a month")
  expect tab.is_checked("Agent, $10 a month") and column(tab, 5)[0] == "Samples"
  expect not tab.is_checked("Agent in Havana, $10 a month")
  tab.click("Agent, $10 a month")
  expect not tab.is_checked("Agent in Boston, $10 a month") and column(tab, 5)[0] == "Fair"
}

test "a busy table fits a phone, where a name brings its port into view" {
  set_time_limit(120s)
  tab = open_game(played(86))
  tab.resize(each(360, 390), 800)
  (panel, table) = (tab.bounding_box(css(".towns")), tab.bounding_box(css(".towns table")))
  expect table.x + table.width <= panel.x + panel.width
  tab.click("Open Rio")
  wait(1s)
  bar = tab.bounding_box(css(".masthead"))
  rio = tab.bounding_box("Rio")
  expect tab.is_focused("Rio") and bar.y + bar.height <= rio.y < 400.0
  expect rio.x + rio.width <= panel.x + panel.width
}
