import test_tabs { BrowserTab, css, open_tab, wait }
import ../helpers { figures, open_game }
import ../rules/game { Game }

with test_tabs

test "the bulletin reports a landing, and then puts the idle ship first" {
  tab = open_tab("/")
  for button in ["Cut 180 tons $225", "Sail $70", "Next month"] { tab.click(button) }
  expect tab.texts(css(".news span"))
    == [last_call, "Favorite reached Havana with 55.6 tons of her 60 tons."]
  expect tab.texts(css(".advice span")) == ["More sawdust would slow the melting in Boston."]
  tab.click("Next month")
  expect tab.texts(css(".news span"))
    == ["Favorite is home, and awaits orders.", "Havana has got a taste for ice."]
}

fn warnings(tab: BrowserTab) -> List<Text> { tab.texts(css(".news .urgent")) }

// Presses Run, and returns the month that it has reached once it's had time for that many.
fn run_for(tab: BrowserTab, months: Int) -> Text {
  tab.click("Run")
  wait(1s * months)
  figures(tab)[0]
}

test "Run stops in each summer month to warn of a Closed stall, until it's opened" {
  set_time_limit(120s)
  var game = Game(1)
  game.carry_out(:cut(15))
  game.carry_out(:build(:havana))
  for _ in 0..3 {
    game.carry_out(:add_sawdust(:boston))
    game.carry_out(:add_sawdust(:havana))
  }

  game.carry_out(:sail(0))
  for _ in 0..2 { game.pass_month() }
  tab = open_game(game)
  for button in ["Havana", "Closed"] { tab.click(button) }
  for month in ["June 1806", "July 1806", "August 1806"] {
    expect run_for(tab, 4) == month
    expect warnings(tab) == ["Havana will lose the habit unless its stall opens this summer."]
  }

  for button in ["Fair $20/ton", "Next month"] { tab.click(button) }
  expect tab.texts(css(".news span")) == ["No news this month."]
  expect tab.texts(css("#demand b")) != ["0 tons"]
}

const last_call = "This is the last month to cut ice."

test "Run stops for the last month to cut, unless the store is full" {
  set_time_limit(120s)
  (crews, month, expected): (Int, Text, List<Text>) =
    each((15, "February 1806", [last_call]), (21, "April 1806", []))
  var game = Game(1)
  game.carry_out(:cut(crews))
  tab = open_game(game)
  expect run_for(tab, 2) == month and warnings(tab) == expected
}

const bostons_warning =
  "Boston will have no ice by June, and may lose the habit. Cut ice now, and keep some."

test "Run stops in February if Boston would have no ice for the summer" {
  set_time_limit(120s)
  (crews, month, expected): (Int, Text, List<Text>) =
    each((0, "February 1806", [last_call, bostons_warning]), (21, "April 1806", []))
  var game = Game(1)
  if crews > 0 { game.carry_out(:cut(crews)) }
  tab = open_game(game)
  expect run_for(tab, 2) == month and warnings(tab) == expected
}

test "Run stops for a town that needs a ship, and for the almanac" {
  set_time_limit(120s)
  (march, month, warning) = each(
    (
      2,
      "July 1806",
      "Havana will lose the habit unless ice reaches it this summer. A ship must be on its way this month.",
    ),
    (26, "September 1808", "The almanac foretells a mild winter."),
  )
  var game = Game(1)
  game.carry_out(:cut(3))
  game.carry_out(:sail(0))
  for _ in 0..march { game.pass_month() }
  tab = open_game(game)
  expect run_for(tab, 8) == month and warnings(tab) == [warning] and tab.is_visible("Run")
}
