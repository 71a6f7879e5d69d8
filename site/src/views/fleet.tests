import test_tabs { BrowserTab, css, open_tab, wait }
import ../helpers {
  all_news, berths, blue, cash, color_at, demand, figures, in_berth, open_bare_voyage, open_game,
  store, white,
}
import ../pictures/geography { along_lane }
import ../rules/game { Game }
import ../rules/setups { after, planned_in_1815, waiting_at_havana }

with test_tabs

fn with_ice() -> BrowserTab {
  tab = open_tab("/")
  expect berths(tab) == ["In Boston, with no ice to load."] and tab.is_disabled("Sail $50")
  tab.click("Cut 180 tons $225")
  tab
}

test "a cargo lands as promised, and its samples start a habit" {
  tab = with_ice()
  expect berths(tab) == ["In Boston. Of 60 tons, about 55.6 tons would reach Havana."]
  tab.click("Sail $70")
  expect berths(tab) == ["1 month from Havana, with 60 tons aboard."]
  tab.click("Next month")
  tab.click("Havana")
  expect berths(tab) == ["Sailing home, 1 month from Boston."]
  expect tab.is_visible("55.6 tons of 60") and demand(tab) == "0 tons"

  // The curious take 8.75 tons at $3, and half of that becomes a habit.
  tab.click("Next month")
  expect (cash(tab), demand(tab)) == ("$531", "4.4 tons")
}

test "the fare follows the plan, and a plan made at sea is for the next voyage" {
  tab = with_ice()
  tab.type("Destination", "Rio, 3 months")
  tab.type("Cargo", "30")
  tab.type("Packing", "Buried in sawdust")
  tab.click("Sail $165")
  tab.type("Destination", "Charleston, 1 month")
  expect berths(tab) == ["3 months from Rio, with 30 tons aboard."]
}

test "sawdust that's ordered at sea saves none of the cargo" {
  tab = with_ice()
  tab.type("Packing", "No sawdust")
  tab.click("Sail $50")
  tab.type("Packing", "Buried in sawdust")
  tab.click("Next month")

  // Its 74 bare faces lose 300 pounds each.
  expect all_news(tab) == [
    "This is the last month to cut ice.",
    "Favorite reached Havana with 48.9 tons of her 60 tons.",
  ]
}

test "a ship on repeat sails by herself, and a new ship has her own orders" {
  tab = with_ice()
  tab.click("Repeat")
  tab.click("60-ton sloop $400")
  tab.click("Next month")
  expect berths(tab)[0] == "Sailing home, 1 month from Boston."
  expect berths(tab)[1].starts_with("In Boston.") and cash(tab) == "$105"
}

test "a cargo shows white on the chart, and leaves with its ship" {
  tab = with_ice()
  tab.set_frame_rate(2)
  tab.click("Sail $70")
  wait(2s)
  expect color_at(tab, "#chart", (251.0, 47.0)) == white
  tab.click("Next month")
  wait(2s)
  expect color_at(tab, "#chart", (251.0, 47.0)) != white
}

test "a cargo on the chart sinks as it melts" {
  // It was loaded 11 units high, and three fifths of it is left.
  tab = open_bare_voyage(:calcutta, 3)
  (x, deck) = along_lane(:calcutta, 0.6)
  expect color_at(tab, "#chart", (x, deck - 9.5)) == blue
  expect color_at(tab, "#chart", (x, deck - 5.5)) == white
}

test "Repeat explains itself to the keyboard" {
  tab = open_tab("/")
  tab.set_frame_rate(2)
  tab.press_in("Packing", "tab")
  wait(1s)
  expect tab.is_visible("Sails as each month ends, if she's home and there's a whole cargo.")
}

test "a fare charges for sawdust for the 20 tons that sail, and not the 60 that were planned" {
  tab = open_game(Game(1))
  tab.type("Crews", "1")
  tab.click("Cut 20 tons $25")
  tab.type("Packing", "Buried in sawdust")
  expect tab.value("Cargo") == "60"
  tab.click("Sail $62")
  expect cash(tab) == "$713"
}

test "a ship's line says when she'd land too late, and she can still be sailed by hand" {
  tab = open_game(planned_in_1815(11, :charleston, repeats: false))
  too_late = "In Boston. She'd land too late to sell anything in Charleston."
  expect berths(tab) == [too_late]
  tab.click("Repeat")
  expect berths(tab) == [too_late]
  tab.type("Destination", "Havana, 1 month")
  expect berths(tab)[0].ends_with("would reach Havana.")
  tab.click("Repeat")
  tab.type("Destination", "Charleston, 1 month")
  tab.click("Sail $80")
  expect berths(tab) == ["1 month from Charleston, with 60 tons aboard."]
}

test "a ship that would take the last crew's wages can't be bought, though crews can be sent" {
  tab = open_game(Game(1))

  // The button has to stay in the window, since scrolling to it would hide its tooltip.
  tab.resize(1280, 1000)
  sloop = "60-ton sloop $400"
  tab.click(sloop)
  expect tab.is_disabled(sloop) and cash(tab) == "$400"
  tab.hover(sloop)
  wait(1s)
  expect tab.is_visible("With no ice, you must keep a crew's wages.")
  tab.type("Crews", "16")
  tab.click("Cut 320 tons $400")
  tab.click("Next month")
  expect figures(tab) == ["February 1806", "$0", "320 tons"]
}

fn sail(tab: BrowserTab, ship: Str) { tab.click(in_berth(ship, "button.icy")) }

test "a ship that has brought her cargo home can sail with it, though the icehouse is empty" {
  set_time_limit(120s)
  tab = open_game(waiting_at_havana())
  expect berths(tab)[1] == "At Havana, waiting for room to land 51.1 tons."
  tab.click("Sail home")
  tab.type("Crews", "21")
  for button in ["Cut 405 tons $525", "Next month", "350-ton clipper $3,500"] { tab.click(button) }
  for ship in ["Snowdrop", "Favorite"] { sail(tab, ship) }
  expect store(tab)[0] == "0 tons of 405" and cash(tab) == "$3,983"
  tab.click("Sail $66")
  expect berths(tab)[1] == "1 month from Havana, with 46.4 tons aboard." and cash(tab) == "$3,917"
}

test "of two ships on Repeat with ice for only one, the second stays home with no news" {
  tab = open_game(after(Game(1), [:cut(5), :buy_ship(:sloop)]))
  for ship in ["Favorite", "Trident"] { tab.click(in_berth(ship, "[role=switch]")) }
  tab.click("Next month")
  expect cash(tab) == "$205"
    and berths(tab) == [
      "Sailing home, 1 month from Boston.",
      "In Boston, waiting for a whole cargo. She could take 40 tons now.",
    ]
  expect all_news(tab).any(text => text.contains("Favorite"))
  expect not all_news(tab).any(text => text.contains("Trident"))
}
