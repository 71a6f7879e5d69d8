import test_tabs { open_tab }
import ../helpers { figures }

with test_tabs

test "crews cut ice for wages, until the pond thaws" {
  tab = open_tab("/")
  expect figures(tab) == ["January 1806", "$800", "0 tons"]
  tab.type("Crews", "4")
  tab.click("Cut 80 tons $100")
  tab.click("Next month")
  expect figures(tab) == ["February 1806", "$700", "80 tons"] and tab.is_visible("The pond")
  tab.click("Next month")
  expect not tab.is_visible("The pond")
}

test "cutting again and again hires only the crews whose ice would fit" {
  tab = open_tab("/")
  tab.click("Cut 180 tons $225")
  tab.click("Cut 180 tons $225")
  tab.click("Cut 45 tons $75")
  expect tab.is_visible("There's no room for more ice.")
}
