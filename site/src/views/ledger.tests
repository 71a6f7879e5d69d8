import json
import test_tabs { BrowserTab, TestColor, css, open_tab }
import ../helpers {
  all_news, amber, blue, color_at, open_bare_voyage, open_game, open_saved, totals, white,
}
import ../rules/game { Game }
import ../rules/merchant { played }
import ../rules/orders { Order }
import ../rules/ship { Landing, Plan }

with test_tabs

test "the ledger accounts for every pound of a first voyage" {
  tab = open_tab("/")
  expect totals(tab) == ["0", "0", "0", "0"]
  tab.type("Cargo", "8")
  for button in ["Cut 180 tons $225", "Sail $54", "Next month", "Next month"] { tab.click(button) }

  // The cargo's 20 faces lose 120 pounds each at sea, and all the rest is sold at $3 a ton.
  expect totals(tab) == ["360,000", "13,600", "2,400", "344,000"]
  expect tab.texts(css(".ledger td"))
    == ["1806", "fair", "180 tons", "6.8 tons", "1.2 tons", "172 tons", "$20"]
}

test "the chronicle shows cargoes and demand in their own towns' lanes" {
  tab = open_game(played(8))
  (havana, martinique) = (212.0, 252.0)
  expect color_at(tab, "#chronicle", (117.0, havana)) == white

  // No cargo lands in August, so nothing covers the ribbon there.
  expect color_at(tab, "#chronicle", (171.0, havana - 3.0)) == amber
  expect color_at(tab, "#chronicle", (171.0, martinique - 3.0)).r < 50

  // The ice in hand has a bar for January, and none yet for September.
  expect color_at(tab, "#chronicle", (112.0, 108.0)) == white
  expect color_at(tab, "#chronicle", (185.0, 108.0)).r < 50
}

test "the chronicle doesn't give away a mild winter before it comes" {
  expect color_at(open_game(played(35)), "#chronicle", (500.0, 30.0)).r < 50
  expect color_at(open_game(played(36)), "#chronicle", (500.0, 30.0)).r > 50
}

test "a cargo that lost half its ice is half blue, and the ice in hand falls with it" {
  // Its 74 faces lose 140 pounds each in January, and 700 in February.
  tab = open_bare_voyage(:martinique, 2)
  expect color_at(tab, "#chronicle", (126.0, 250.0)) == blue
  expect color_at(tab, "#chronicle", (126.0, 255.0)) == white
  expect color_at(tab, "#chronicle", (121.0, 68.0)) != white
  expect color_at(tab, "#chronicle", (121.0, 76.0)) == white
}

// A game in February 1806, in which each of those cargoes was landed by a ship of its own.
fn open_after_landings(landings: [Landing]) -> BrowserTab {
  var game = Game(1)
  game.pass_month()
  ship = json.encode(game.company.ships[0])
  fleet =
    landings.map(landing => ship.replace(`"landings":[]`, "\"landings\":[{json.encode(landing)}]"))
  open_saved(json.encode(game).replace(ship, fleet.join(",")))
}

// The colors down the middle of February 1806's bars, at each unit of the picture.
fn februarys_colors(tab: BrowserTab, from: Int, to: Int) -> List<TestColor> {
  List.filled_by(to - from, i => color_at(tab, "#chronicle", (117.0, F64(from + i))))
}

test "two cargoes that reach Havana together make one bar, of 90 tons with 78.4 landed" {
  var game = Game(1)
  for order in [Order.cut(9), :buy_ship(:sloop)] { game.carry_out(order) }
  game.carry_out(:set_plan(0, Plan { to: :havana, tons: 30, sawdust: :bare }))
  for ship in 0..2 { game.carry_out(:sail(ship)) }
  tab = open_game(game)
  tab.click("Next month")
  expect all_news(tab)[1..] == [
    "Favorite reached Havana with 22.8 tons of her 30 tons.",
    "Trident reached Havana with 55.6 tons of her 60 tons.",
  ]

  together = februarys_colors(tab, 198, 226)
  tab.close()
  alone =
    open_after_landings([Landing { town: :havana, month: 1, loaded: 180_000, landed: 156_720 }])
  expect together == februarys_colors(alone, 198, 226)
    and together.has(blue)
    and together.has(white)
}

test "however many full clippers land together, their bar is clear of the next town's" {
  set_time_limit(120s)
  (at_rio, at_calcutta) = each((1, 1), (2, 2), (3, 3), (1, 5), (5, 1))
  rio = Landing { town: :rio, month: 1, loaded: 700_000, landed: 600_000 }
  tab = open_after_landings(
    List.filled(at_rio, rio) + List.filled(at_calcutta, Landing { ..rio, town: :calcutta })
  )

  // Rio's lane is around 332, and Calcutta's around 372. Between the bars is the year's own shade.
  expect color_at(tab, "#chronicle", (117.0, 345.0)) == white
  expect color_at(tab, "#chronicle", (117.0, 356.0)) == blue
  shade = color_at(tab, "#chronicle", (130.0, 352.0))
  expect color_at(tab, "#chronicle", (115.5, 352.0)) == shade
}

test "a bar for more than a clipper can carry is wider, but hides none of last month's" {
  set_time_limit(120s)
  full = Landing { town: :rio, month: 1, loaded: 700_000, landed: 700_000 }
  (clippers, is_wider) = each((1, false), (3, true))
  tab = open_after_landings(
    List.filled(clippers, Landing { ..full, month: 0 }) + List.filled(clippers, full)
  )

  // A lone cargo's bar would end at 111, and the next month's would begin at 114.
  for x in [111.25, 113.75] {
    expect (color_at(tab, "#chronicle", (x, 332.0)) == white) == is_wider
  }
}
