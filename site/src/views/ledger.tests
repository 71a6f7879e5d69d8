import test_tabs { css, open_tab }
import ../helpers { amber, blue, color_at, open_bare_voyage, open_game, white }
import ../rules/merchant { played }

with test_tabs

test "the ledger accounts for every pound of a first voyage" {
  tab = open_tab("/")
  expect tab.texts(css(".balance dd")) == ["0", "0", "0", "0"]
  tab.type("Cargo", "8")
  for button in ["Cut 180 tons $225", "Sail $54", "Next month", "Next month"] { tab.click(button) }

  // The cargo's 20 faces lose 120 pounds each at sea, and all the rest is sold at $3 a ton.
  expect tab.texts(css(".balance dd")) == ["360,000", "13,600", "2,400", "344,000"]
  expect tab.texts(css(".ledger td"))
    == ["1806", "fair", "180 tons", "6.8 tons", "1.2 tons", "172 tons", "$20"]
}

test "the chronicle shows cargoes and demand in their own towns' lanes" {
  tab = open_game(played(8))
  (havana, martinique) = (212.0, 252.0)
  expect color_at(tab, "#chronicle", (117.0, havana)) == white

  // No cargo lands in August, so nothing covers the ribbon there.
  expect color_at(tab, "#chronicle", (171.0, havana - 3.0)) == amber
  expect color_at(tab, "#chronicle", (171.0, martinique - 3.0)).r < 50

  // The ice in hand has a bar for January, and none yet for September.
  expect color_at(tab, "#chronicle", (112.0, 108.0)) == white
  expect color_at(tab, "#chronicle", (185.0, 108.0)).r < 50
}

test "the chronicle doesn't give away a mild winter before it comes" {
  expect color_at(open_game(played(35)), "#chronicle", (500.0, 30.0)).r < 50
  expect color_at(open_game(played(36)), "#chronicle", (500.0, 30.0)).r > 50
}

test "a cargo that lost half its ice is half blue, and the ice in hand falls with it" {
  // Its 74 faces lose 140 pounds each in January, and 700 in February.
  tab = open_bare_voyage(:martinique, 2)
  expect color_at(tab, "#chronicle", (126.0, 250.0)) == blue
  expect color_at(tab, "#chronicle", (126.0, 255.0)) == white
  expect color_at(tab, "#chronicle", (121.0, 68.0)) != white
  expect color_at(tab, "#chronicle", (121.0, 76.0)) == white
}
