import test_tabs { BrowserTab, css, open_tab, wait }
import ../helpers {
  all_news, cash, clerk, demand, figures, in_berth, marked_price, open_game, urgent_news,
}
import ../rules/game { Game }
import ../rules/news { News }
import ../rules/room { Footprint }
import ../rules/setups { after, with_demand_in_boston, with_news }
import ../rules/ship { Plan }
import ../rules/town { Town }

with test_tabs

test "the bulletin reports a landing, and then puts the idle ship first" {
  tab = open_tab("/")
  for button in ["Cut 180 tons $225", "Sail $70", "Next month"] { tab.click(button) }
  expect all_news(tab) == [last_call, "Favorite reached Havana with 55.6 tons of her 60 tons."]
  expect clerk(tab) == "More sawdust would slow the melting in Boston."
  tab.click("Next month")
  expect all_news(tab)
    == ["Favorite is home, and awaits orders.", "Havana has got a taste for ice."]
}

// Presses Run, and returns the month that it has reached once it's had time for that many.
fn run_for(tab: BrowserTab, months: Int) -> Text {
  tab.click("Run")
  wait(1s * months)
  figures(tab)[0]
}

test "Run stops in each summer month to warn of a Closed stall, until it's opened" {
  set_time_limit(120s)
  var game = Game(1)
  game.carry_out(:cut(15))
  game.carry_out(:build(:havana))
  for _ in 0..3 {
    game.carry_out(:add_sawdust(:boston))
    game.carry_out(:add_sawdust(:havana))
  }

  game.carry_out(:sail(0))
  for _ in 0..2 { game.pass_month() }
  tab = open_game(game)
  for button in ["Havana", "Closed"] { tab.click(button) }
  for month in ["June 1806", "July 1806", "August 1806"] {
    expect run_for(tab, 4) == month
    expect urgent_news(tab) == ["Havana will lose the habit unless its stall opens this summer."]
  }

  for button in ["Fair $20/ton", "Next month"] { tab.click(button) }
  expect all_news(tab) == ["No news this month."]
  expect demand(tab) != "0 tons"
}

const last_call = "This is the last month to cut ice."

test "Run stops for the last month to cut, unless the store is full" {
  set_time_limit(120s)
  (crews, month, expected): (Int, Text, List<Text>) =
    each((15, "February 1806", [last_call]), (21, "April 1806", []))
  var game = Game(1)
  game.carry_out(:cut(crews))
  tab = open_game(game)
  expect run_for(tab, 2) == month and urgent_news(tab) == expected
}

const bostons_warning =
  "Boston will have no ice by June, and may lose the habit. Cut ice now, and keep some."

test "Run stops in February if Boston would have no ice for the summer" {
  set_time_limit(120s)
  (crews, month, expected): (Int, Text, List<Text>) =
    each((0, "February 1806", [last_call, bostons_warning]), (21, "April 1806", []))
  var game = Game(1)
  if crews > 0 { game.carry_out(:cut(crews)) }
  tab = open_game(game)
  expect run_for(tab, 2) == month and urgent_news(tab) == expected
}

test "Run stops for a town that needs a ship, and for the almanac" {
  set_time_limit(120s)
  (march, month, warning) = each(
    (
      2,
      "July 1806",
      "Havana will lose the habit unless ice reaches it this summer. A ship must be on its way this month.",
    ),
    (26, "September 1808", "The almanac foretells a mild winter."),
  )
  var game = Game(1)
  game.carry_out(:cut(3))
  game.carry_out(:sail(0))
  for _ in 0..march { game.pass_month() }
  tab = open_game(game)
  expect run_for(tab, 8) == month and urgent_news(tab) == [warning] and tab.is_visible("Run")
}

// Whether every line of every headline lies within the news box, and that within a phone's screen.
fn fits_a_phone(tab: BrowserTab) -> Bool {
  tab.resize(390, 800)
  box = tab.bounding_box(css(".news"))
  not tab.overflows_horizontally(css("html")) and all_news(tab).all(text => {
    lines = tab.bounding_box(css(".news span", text: text))
    lines.y >= box.y and lines.y + lines.height <= box.y + box.height
  })
}

test "three towns that lose the habit in one month share a headline, which fits a phone" {
  set_time_limit(120s)
  var game = Game(1)
  game.carry_out(:cut(6))
  game.carry_out(:add_sawdust(:boston))

  // Each cargo is gone before June. New Orleans is too cold to buy until March.
  game.carry_out(:buy_ship(:sloop))
  for (ship, to) in [(0, Town.new_orleans), (1, Town.havana)] {
    game.carry_out(:set_plan(ship, Plan { to, tons: 10, sawdust: :bare }))
    game.carry_out(:sail(ship))
  }

  for _ in 0..2 { game.pass_month() }
  game.carry_out(:set_plan(1, Plan { to: :charleston, tons: 10, sawdust: :bare }))
  game.carry_out(:sail(1))
  for _ in 2..8 { game.pass_month() }
  tab = open_game(game)
  expect all_news(tab) == [
    "Boston has run out of ice.",
    "After a summer without ice, Charleston, Havana and New Orleans have lost the habit.",
  ]
  expect fits_a_phone(tab)
}

test "a month that's full of news has none of it cut off on a phone" {
  set_time_limit(120s)
  var news: List<News> = [:awaits_orders(0)]
  for town in [Town.charleston, :havana] {
    news += [:habit_at_risk(town), :stall_closed(town), :first_customers(town), :ran_out(town)]
  }

  tab = open_game(with_news(after(Game(1), [], months: 1), news))
  expect all_news(tab) == [
    "Favorite is home, and awaits orders.",
    "Charleston and Havana will lose the habit unless ice reaches them this summer. Ships must be on their way this month.",
    "Charleston and Havana will lose the habit unless their stalls open this summer.",
    "Charleston and Havana have got a taste for ice.",
    "Charleston and Havana have run out of ice.",
  ]
  expect fits_a_phone(tab)
}

const all_in_hand = "All's in hand. Go on to next month."

const send_favorite =
  "Send Favorite to Havana now, with a cargo that will last the voyage, or the habit will be lost."

// Havana needs a ship, and Favorite is home, on Repeat, waiting for a whole cargo.
fn open_july() -> BrowserTab {
  var game = Game(1)
  game.carry_out(:cut(9))
  game.carry_out(:set_plan(0, Plan { ..game.company.ships[0].plan, repeats: true }))
  for _ in 0..6 { game.pass_month() }
  open_game(game)
}

test "in the last month to save Havana's habit, the clerk says to send Favorite, which saves it" {
  tab = open_july()
  expect clerk(tab) == send_favorite
  tab.click("Sail $52")
  expect cash(tab) == "$631" and clerk(tab) == all_in_hand
  for button in ["Next month", "Next month", "Havana"] { tab.click(button) }
  expect figures(tab)[0] == "September 1806" and demand(tab) == "19.1 tons"
}

test "the clerk names a ship that's planned for elsewhere, and only the town once she has gone" {
  tab = open_july()
  tab.type("Destination", "Charleston, 1 month")
  expect clerk(tab) == send_favorite
  tab.click("Sail $52")
  expect clerk(tab) == "Havana is in danger of losing the habit."
  tab.click("Undo")
  expect clerk(tab) == send_favorite
}

test "the clerk doesn't count a cargo on Repeat that would all melt" {
  tab = open_july()
  tab.type("Cargo", "1")
  expect clerk(tab) == send_favorite
}

test "the clerk says to open Boston's stall, until it's open" {
  var game = Game(1)
  game.carry_out(:cut(9))
  game.carry_out(:restack(:boston, Footprint { length: 6, width: 6 }))
  for _ in 0..3 { game.carry_out(:add_sawdust(:boston)) }
  game.carry_out(:set_pricing(:boston, :closed))
  game.carry_out(:set_plan(0, Plan { to: :calcutta, tons: 1, sawdust: :packed }))
  game.carry_out(:sail(0))
  for _ in 0..5 { game.pass_month() }
  tab = open_game(game)
  expect clerk(tab) == "Open the stall in Boston, or the habit will be lost."
  tab.click("Fair $6/ton")
  expect clerk(tab) == all_in_hand
}

test "a ship on Repeat whose fare can't be paid is in the news, and no crew can be paid either" {
  tab = open_game(after(Game(1), [:cut(16), :buy_ship(:sloop)]))
  for control in [in_berth("Favorite", "[role=switch]"), "Next month"] { tab.click(control) }
  expect all_news(tab) == ["Favorite couldn't sail, for want of money."]
  expect tab.texts(css(".pond p")) == ["You can't afford another crew."]
}

test "two agents who quit in one month share a headline" {
  tab = open_game(after(Game(1), [:cut(12), :buy_ship(:sloop), :sail(0)], months: 1))
  expect cash(tab) == "$30"
  for town in ["Boston", "Havana"] { tab.click("Agent in {town}, $10 a month") }
  tab.click("Next month")
  expect all_news(tab).filter(text => text.contains("quit"))
    == ["Your agents in Boston and Havana have quit, for want of wages."]
  expect cash(tab) == "$56"
}

test "at just two thirds of the possible demand, the clerk stops the samples and an agent asks Fair" {
  game = after(Game(1), [:cut(9), :set_pricing(:boston, :samples)])
  tab = open_game(with_demand_in_boston(game, 20_000))
  expect clerk(tab) == "Boston has the habit now. Stop the samples, and ask a proper price."
  tab.click("Agent, $10 a month")
  expect marked_price(tab) == "Fair"
}

test "a pound short of two thirds, the clerk lets the samples go on" {
  game = after(Game(1), [:cut(9), :set_pricing(:boston, :samples)])
  expect clerk(open_game(with_demand_in_boston(game, 19_999)))
    == "The stack in Boston shows the air too many faces. Try another length and width."
}

test "the clerk says to cut for Boston, once all of its ice has been shipped" {
  tab = open_game(after(Game(1), [:cut(3)]))
  for button in ["Sail $70", "Next month"] { tab.click(button) }
  expect clerk(tab) == "Cut ice now, and keep enough in Boston to last until June."
}
