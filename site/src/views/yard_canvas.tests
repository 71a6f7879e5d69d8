import test_tabs { BrowserTab, css, open_tab, wait }
import ../helpers { color_at, white }

with test_tabs

// In Boston's icehouse the middle square is at (280, 206), and a block is 18.4 high.
fn on_middle_pile(blocks: Int) -> (F64, F64) { (280.0, 206.0 - 18.4 * F64(blocks)) }

// This stacks 100 blocks, five by five and four high.
fn with_cube() -> BrowserTab {
  tab = open_tab("/")
  tab.set_frame_rate(2)
  for slider in ["Crews", "Length", "Width"] { tab.type(slider, "5") }
  tab.click("Cut 100 tons $125")
  tab
}

test "the stack is drawn to its height, and blushes when it starts to melt" {
  tab = with_cube()
  wait(2s)

  // The top of the back corner's pile is two blocks further up the picture.
  expect color_at(tab, "#yard", on_middle_pile(6)) == white
  expect color_at(tab, "#yard", on_middle_pile(7)).b < 100
  for _ in 0..3 { tab.click("Next month") }
  wait(2s)
  expect 200 < color_at(tab, "#yard", on_middle_pile(4)).b < white.b
}
