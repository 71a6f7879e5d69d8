import json
import test_tabs { BrowserTab }
import ../helpers { figures, open_game, open_saved }
import ../rules/game { Game }
import ../rules/merchant { played }

with test_tabs

const agent = "Agent, $10 a month"
const reason = "Your agent here sets the price and stacks the ice."

fn refused_controls(tab: BrowserTab) -> List<Text> {
  controls: List<Text> = ["Length", "Width", "Samples", "Fair", "Dear", "Closed", "Add sawdust $27"]
  controls.filter(control => {
    tab.is_disabled(control) and tab.attribute(control, "data-tip") == reason
  })
}

test "an agent takes over his own town's price and stacking, and the controls say so" {
  tab = open_game(Game(1))
  expect not tab.is_checked(agent) and refused_controls(tab) == [] and not tab.is_visible(reason)
  tab.click(agent)
  expect refused_controls(tab) == ["Length", "Width", "Samples", "Fair", "Dear", "Closed"]
  expect tab.is_visible(reason) and figures(tab)[1] == "$800"
  tab.click("Charleston")
  expect not tab.is_checked(agent) and not tab.is_disabled("Length")
}

test "an agent with no ice stays hired for nothing, is saved, and comes back by Undo" {
  tab = open_game(Game(1))
  for control in ["Havana", agent, "Next month"] { tab.click(control) }
  tab.reload()
  tab.click("Havana")
  expect figures(tab) == ["February 1806", "$800", "0 tons"] and tab.is_checked(agent)
  tab.click(agent)
  expect not tab.is_checked(agent)
  tab.click("Undo")
  expect tab.is_checked(agent)
}

test "a game that was saved before there were agents opens with none" {
  text = json.encode(played(3))
  older = text.replace(`,"has_agent":false`, "")
  expect older != text and json.decode<Game>(older) == played(3)
  tab = open_saved(older)
  expect figures(tab)[0] == "April 1806" and not tab.is_checked(agent)
}
