import json
import test_tabs { BrowserTab, TestColor, css, open_blank_tab }
import ./pictures/pen { Point, sharpness }
import ./rules/game { Game }
import ./rules/ship { Destination, Plan }

pub const white = TestColor { r: 0xf4, g: 0xfc, b: 0xff, a: 255 }
pub const blue = TestColor { r: 0x3f, g: 0x8f, b: 0xc8, a: 255 }
pub const amber = TestColor { r: 0xf0, g: 0xb8, b: 0x60, a: 255 }

pub fn open_saved(text: Str, is_touch: Bool = false) -> BrowserTab {
  tab = open_blank_tab()
  if is_touch { tab.add_touch_screen() }
  tab.store(:local, "game", text)
  tab.visit("/")
  tab.set_frame_rate(2)
  tab
}

pub fn open_game(game: Game, is_touch: Bool = false) -> BrowserTab {
  open_saved(json.encode(game), is_touch: is_touch)
}

// The company's only 60 tons sailed in January, with no sawdust.
pub fn open_bare_voyage(to: Destination, months: Int) -> BrowserTab {
  var game = Game(1)
  game.carry_out(:cut(3))
  game.carry_out(:set_plan(0, Plan { to, tons: 60, sawdust: :bare, repeats: true }))
  for _ in 0..months { game.pass_month() }
  open_game(game)
}

// The month, the cash and the ice.
pub fn figures(tab: BrowserTab) -> List<Text> { tab.texts(css(".masthead dd")) }

// Converts a point in a picture's own units to pixels on the screen.
fn on_screen(tab: BrowserTab, canvas: Str, point: Point) -> Point {
  pixels = tab.attribute(css(canvas), "width")?.to_float() else panic("a canvas has a width")
  scale = tab.bounding_box(css(canvas)).width * sharpness / pixels
  (point.0 * scale, point.1 * scale)
}

pub fn color_at(tab: BrowserTab, canvas: Str, point: Point) -> TestColor {
  (x, y) = on_screen(tab, canvas, point)
  tab.color_at(css(canvas), x, y)
}

pub fn point_at(tab: BrowserTab, canvas: Str, point: Point) {
  (x, y) = on_screen(tab, canvas, point)
  tab.point_at(css(canvas), x, y)
}
