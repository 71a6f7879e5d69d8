import test_tabs { css, open_tab, wait }
import ../helpers { amber, color_at, point_at, shown_town, white }

with test_tabs

test "Boston's demand and its ice are drawn to scale" {
  // The town is at (203, 44). Six tons of demand have a radius of 7, and 360 of ice a side of 27.
  tab = open_tab("/")
  tab.set_frame_rate(4)
  expect color_at(tab, "#chart", (198.0, 44.0)) == amber
  expect color_at(tab, "#chart", (194.0, 44.0)) != amber
  for _ in 0..2 { tab.click("Cut 180 tons $225") }
  wait(2s)
  expect color_at(tab, "#chart", (192.0, 44.0)) == white
  expect color_at(tab, "#chart", (188.0, 44.0)) != white
}

test "a click on a town shows its port, and one on the open sea changes nothing" {
  tab = open_tab("/")
  for point in [(340.0, 342.0), (380.0, 120.0)] {
    point_at(tab, "#chart", point)
    tab.pointer_down()
    tab.pointer_up()
    expect shown_town(tab) == "Rio"
  }
}
