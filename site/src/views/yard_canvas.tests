import test_tabs { BrowserTab, css, open_tab, wait }
import ../helpers { color_at, faces, front_corner, on_middle_pile, point_at, white }

with test_tabs

// This stacks 100 blocks, five by five and four high.
fn with_cube() -> BrowserTab {
  tab = open_tab("/")
  tab.set_frame_rate(2)
  for slider in ["Crews", "Length", "Width"] { tab.type(slider, "5") }
  tab.click("Cut 100 tons $125")
  tab
}

test "the stack is drawn to its height, and blushes when it starts to melt" {
  tab = with_cube()
  wait(2s)

  // The top of the back corner's pile is two blocks further up the picture.
  expect color_at(tab, "#yard", on_middle_pile(6)) == white
  expect color_at(tab, "#yard", on_middle_pile(7)).b < 100
  for _ in 0..3 { tab.click("Next month") }
  wait(2s)
  expect 200 < color_at(tab, "#yard", on_middle_pile(4)).b < white.b
}

fn carry(tab: BrowserTab, from: Point, to: Point) {
  point_at(tab, "#yard", from)
  tab.pointer_down()
  point_at(tab, "#yard", to)
  wait(1s)
}

test "a block that's dragged out leaves a hole of four faces, and shows five of its own" {
  tab = with_cube()
  carry(tab, on_middle_pile(4), front_corner)
  tab.pointer_up()
  expect faces(tab) == "114" and tab.texts(css("#ice")) == ["100 tons"]

  // On top of the back corner, it shows only its four sides more.
  carry(tab, front_corner, on_middle_pile(6))
  tab.pointer_up()
  expect faces(tab) == "113"
}

test "nothing moves if the drag starts on bare floor or ends in the sky" {
  tab = with_cube()
  carry(tab, front_corner, on_middle_pile(4))
  tab.pointer_up()
  carry(tab, on_middle_pile(4), (20.0, 20.0))
  tab.pointer_up()
  expect faces(tab) == "105"
}

test "a block is let go if the stack changes while it's being carried" {
  tab = with_cube()
  carry(tab, on_middle_pile(4), front_corner)
  tab.press_in("Width", "left")
  tab.pointer_up()
  expect faces(tab) == "110"
}

fn carry_by_keys(tab: BrowserTab, keys: [Text]) {
  tab.press("enter")
  for key in keys { tab.press(key) }
  tab.press("enter")
}

test "the keyboard moves a block just as a drag does" {
  tab = with_cube()
  tab.press_in("Crews", "shift+tab")
  carry_by_keys(tab, List.filled(4, "right") + List.filled(4, "down"))
  expect faces(tab) == "114"
}

test "the keys stop at the floor's edge, and Escape puts a block back" {
  tab = with_cube()
  tab.press_in("Crews", "shift+tab")
  for key in ["enter", "up", "escape", "enter", "escape", "down"] { tab.press(key) }
  expect faces(tab) == "105"

  // One square in from the edge, the block stands against the stack and hides two faces.
  carry_by_keys(tab, List.filled(6, "left") + ["right"])
  expect faces(tab) == "112"
}

test "a block is let go if months melt it while the keys carry it" {
  tab = with_cube()
  tab.press_in("Crews", "shift+tab")
  carry_by_keys(tab, ["right", "n", "n", "n"])
  expect faces(tab) == "105"
}

test "neither a drag nor the keys move a block in an agent's town" {
  tab = with_cube()
  tab.click("Agent, $10 a month")
  carry(tab, on_middle_pile(4), front_corner)
  tab.pointer_up()
  tab.press_in("Crews", "shift+tab")
  carry_by_keys(tab, ["right"])
  expect faces(tab) == "105"
}
