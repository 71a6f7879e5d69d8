import json
import test_tabs { css, open_tab, wait }
import ./helpers { figures, open_game, totals }
import ./rules/merchant { played }

with test_tabs

test "the keys pass time and undo, but time stands still behind the help" {
  tab = open_game(played(0))
  tab.click("Cut 180 tons $225")
  for key in ["ctrl+z", "n", "r", "?", "n"] { tab.press(key) }
  wait(2s)
  tab.click("Back to the ice")
  expect figures(tab) == ["March 1806", "$800", "0 tons"]
}

test "the books still balance after someone presses things at random" {
  set_time_limit(120s)
  tab = open_game(played(each(0, 60)))
  tab.run_random_steps(40)
  pounds = totals(tab).filter_map(total => total.replace(",", "").to_int())
  expect pounds[0] == pounds[1] + pounds[2] + pounds[3]
}

test "holding N down passes just one month" {
  tab = open_game(played(0))
  tab.key_down("n")
  for _ in 0..4 { tab.key_repeat("n") }
  tab.key_up("n")
  expect figures(tab)[0] == "February 1806"
}

test "a shortcut that's held down does to the game just what one press does" {
  set_time_limit(120s)
  key = each("r", "n", "z")
  tab = open_game(played(0))
  for button in ["Cut 180 tons $225", "Add sawdust $27"] { tab.click(button) }
  if key == "z" { tab.key_down("ctrl") }
  before = figures(tab)
  tab.key_down(key)
  after_one_press = figures(tab)
  for _ in 0..2 { tab.key_repeat(key) }
  expect after_one_press != before and figures(tab) == after_one_press
}

test "every tooltip is on a control that takes the focus" {
  tab = open_game(played(13))
  expect tab.count(css("[data-tip]")) > 5
  expect tab.count(css("[data-tip]:not(button, input, select, label:has([data-tip]))")) == 0
}

test "in a ship's two lists, N passes the month and R works Run, and her plan stays" {
  tab = open_game(played(0))
  tab.type("Destination", "Charleston, 1 month")
  tab.press_in("Destination", "n")
  expect figures(tab)[0] == "February 1806" and tab.value("Destination") == "charleston"
  tab.type("Packing", "Buried in sawdust")
  tab.press_in("Packing", "n")
  expect figures(tab)[0] == "March 1806" and tab.value("Packing") == "buried"
  tab.press_in("Destination", "r")
  expect tab.is_visible("Pause") and tab.value("Destination") == "charleston"
}

test "the arrow keys choose in a ship's two lists" {
  tab = open_game(played(0))
  tab.press_in("Destination", "down")
  tab.press_in("Packing", "up")
  expect (tab.value("Destination"), tab.value("Packing")) == ("martinique", "dusted")
}

test "wherever the focus is, N and R pass a month and do nothing else, even when held" {
  set_time_limit(120s)
  key = each("n", "r")
  var game = played(0)
  game.carry_out(:cut(9))
  tab = open_game(game)

  // Tab visits every control, from the top bar to the last heading of the yearly accounts.
  while not tab.is_focused(css(".accounts th:last-child button")) {
    tab.press("tab")
    tab.key_down(key)
    tab.key_repeat(key)
    tab.key_up(key)
    if tab.is_visible("Pause") { tab.press("r") }
    game.pass_month()
    expect tab.stored(:local, "game") == json.encode(game) and not game.is_over()
  }

  expect game.month() > 30
}
