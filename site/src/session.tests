import json
import test_tabs { BrowserTab, open_tab, wait }
import ./helpers { figures, open_game, open_saved }
import ./rules/merchant { played }
import ./rules/setups { ruined, with_cash }

with test_tabs

const opening: List<Text> = ["January 1806", "$800", "0 tons"]

test "Undo takes back a whole slide at once, and can't reach into last month" {
  tab = open_tab("/")
  tab.click("Fair")
  expect tab.is_disabled("Undo")
  tab.click("Cut 180 tons $225")
  for length in ["8", "7", "6"] { tab.type("Length", length) }
  tab.click("Undo")
  expect tab.value("Length") == "9" and figures(tab)[2] == "180 tons"
  tab.click("Undo")
  expect figures(tab) == opening
  tab.click("Cut 180 tons $225")
  tab.click("Next month")
  expect tab.is_disabled("Undo")
}

test "time runs until a ship comes home, or until it's paused" {
  tab = open_game(Game(1))
  for button in ["Cut 180 tons $225", "Sail $70", "Next month", "Run"] { tab.click(button) }
  wait(4s)
  expect figures(tab)[0] == "March 1806"
  tab.click("Run")
  tab.click("Pause")
  wait(2s)
  expect figures(tab)[0] == "April 1806"
}

test "a game outlasts a reload, and a new one has to be confirmed" {
  tab = open_tab("/")
  for button in ["Cut 180 tons $225", "Next month", "New game", "Cancel"] { tab.click(button) }
  tab.reload()
  expect figures(tab) == ["February 1806", "$575", "180 tons"]
  for button in ["New game", "Start over"] { tab.click(button) }
  expect figures(tab) == opening
}

test "two tabs play one game, and neither can undo the other's work" {
  first = open_tab("/")
  second = open_tab("/")
  first.click("Cut 180 tons $225")
  second.click("Sail $70")
  expect figures(first) == ["January 1806", "$505", "180 tons"] and first.is_disabled("Undo")
}

test "a saved game whose pounds don't add up isn't loaded" {
  rich = json.encode(with_cash(Game(1), 900))
  expect figures(open_saved(rich))[1] == "$900"
  expect figures(open_saved(rich.replace(`"cut":0`, `"cut":1`))) == opening
}

test "play goes on when nothing can be saved" {
  tab = open_tab("/")
  tab.set_storage_full(true)
  tab.click("Cut 180 tons $225")
  expect figures(tab)[2] == "180 tons"
}

test "a saved game whose ship is off its route isn't loaded" {
  rich = json.encode(with_cash(Game(1), 900))
  expect figures(open_saved(rich.replace(`"months_from_home":0`, `"months_from_home":4`)))
    == opening
}

test "Undo is saved, and can't bring back a company that was given up" {
  tab = open_tab("/")
  for button in ["Cut 180 tons $225", "Undo"] { tab.click(button) }
  tab.reload()
  expect figures(tab) == opening
  for button in ["Cut 180 tons $225", "New game", "Start over"] { tab.click(button) }
  expect tab.is_disabled("Undo")
}

test "a slide of a cargo is undone at once, and so is another that follows the Undo" {
  tab = open_tab("/")
  for _ in 0..2 {
    for tons in ["50", "40"] { tab.type("Cargo", tons) }
    tab.click("Undo")
    expect tab.value("Cargo") == "60" and tab.is_disabled("Undo")
  }
}

test "an order in another tab stops time that's running in this one" {
  first = open_tab("/")
  second = open_tab("/")
  first.set_frame_rate(2)
  second.set_frame_rate(2)

  // Run would stop by itself in February.
  for button in ["Next month", "Run"] { first.click(button) }
  second.click("Add sawdust $27")
  wait(2s)
  expect figures(first) == ["March 1806", "$773", "0 tons"]
}

test "a tab that slept through five years of play doesn't save its old game over them" {
  tab = open_game(Game(1))
  tab.hide()
  tab.store(:local, "game", json.encode(played(60)), is_heard: false)
  tab.show()
  tab.click("Next month")
  tab.reload()
  expect figures(tab)[0] == "January 1811"
}

test "whatever is done in a tab that's behind, it only catches up" {
  set_time_limit(120s)
  sloop = "60-ton sloop $400"
  (earlier, later): (List<Text>, List<Text>) = each(
    ([sloop], ["Add sawdust $27"]),
    ([sloop], ["Undo"]),
    ([sloop], ["Run"]),
    ([sloop], ["New game", "Start over"]),
    ([], ["Play again"]),
  )
  tab = open_game(if later == ["Play again"] { ruined() } else { Game(1) })
  for button in earlier { tab.click(button) }
  newer = json.encode(played(3))
  tab.store(:local, "game", newer, is_heard: false)
  for button in later { tab.click(button) }
  wait(2s)
  expect tab.stored(:local, "game") == newer
  expect figures(tab)[0] == "April 1806" and tab.is_disabled("Undo")
}

test "a tab that's ahead of its last save, for want of room, isn't pulled back to it" {
  tab = open_game(Game(1))
  tab.set_storage_full(true)
  for button in ["Cut 180 tons $225", "Sail $70", "Next month"] { tab.click(button) }
  tab.set_storage_full(false)
  tab.click("Next month")
  tab.reload()
  expect figures(tab)[..2] == ["March 1806", "$531"]
}

test "undoing Repeat keeps the destination that was chosen before it" {
  tab = open_game(Game(1))
  tab.type("Destination", "Rio, 3 months")
  tab.click("Repeat")
  tab.click("Undo")
  expect not tab.is_checked("Repeat") and tab.value("Destination") == "rio"
}

const settings: List<(Text, Text)> = [
  ("Destination", "Rio, 3 months"), ("Cargo", "30"), ("Packing", "No sawdust"), ("Cargo", "20"),
  ("Length", "5"), ("Width", "4"), ("Length", "3"),
]

fn values(tab: BrowserTab) -> List<Text> { settings.map(((control, _)) => tab.value(control)) }

test "Undo retraces the controls that were used, one at a time" {
  set_time_limit(120s)
  tab = open_game(Game(1))
  var seen = List<List<Text>>()
  for (control, value) in each(settings, settings.reversed()) {
    seen.push(values(tab))
    tab.type(control, value)
  }

  for earlier in reverse seen {
    tab.click("Undo")
    expect values(tab) == earlier
  }
}

test "a damaged save is set aside, and the player is told" {
  notice = "Your saved game couldn't be read, so this is a new one."
  text = json.encode(played(3))
  tab = open_saved(text.replace(`"demands":[12000,0,0,0,0,0,0]`, `"demands":[]`))
  expect figures(tab) == opening and tab.is_visible(notice)
  tab.click("Next month")
  expect not tab.is_visible(notice) and tab.stored(:local, "game.unread") is not none
}
