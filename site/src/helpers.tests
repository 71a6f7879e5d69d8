// The ways that page tests open a game, and read the page back.
import json
import test_tabs { BrowserTab, TestColor, css, open_blank_tab }
import ./pictures/pen { Point, sharpness }
import ./rules/game { Game }
import ./rules/setups { after }
import ./rules/ship { Destination, Plan }

pub const white = TestColor { r: 0xf4, g: 0xfc, b: 0xff, a: 255 }
pub const blue = TestColor { r: 0x3f, g: 0x8f, b: 0xc8, a: 255 }
pub const amber = TestColor { r: 0xf0, g: 0xb8, b: 0x60, a: 255 }

pub fn open_saved(text: Str, is_touch: Bool = false) -> BrowserTab {
  tab = open_blank_tab()
  if is_touch { tab.add_touch_screen() }
  tab.store(:local, "game", text)
  tab.visit("/")
  tab.set_frame_rate(2)
  tab
}

pub fn open_game(game: Game, is_touch: Bool = false) -> BrowserTab {
  open_saved(json.encode(game), is_touch: is_touch)
}

// The company's only 60 tons sailed in January, with no sawdust.
pub fn open_bare_voyage(to: Destination, months: Int) -> BrowserTab {
  plan = Plan { to, tons: 60, sawdust: :bare, repeats: true }
  open_game(after(Game(1), [:cut(3), :set_plan(0, plan)], months: months))
}

fn only_text(tab: BrowserTab, selector: Str) -> Text {
  texts = tab.texts(css(selector))
  expect texts.size == 1
  texts[0]
}

// The month, the cash and the ice.
pub fn figures(tab: BrowserTab) -> List<Text> { tab.texts(css(".masthead dd")) }

pub fn cash(tab: BrowserTab) -> Text { only_text(tab, ".masthead #cash") }

pub fn all_news(tab: BrowserTab) -> List<Text> { tab.texts(css(".news span")) }

pub fn urgent_news(tab: BrowserTab) -> List<Text> { tab.texts(css(".news .urgent")) }

pub fn clerk(tab: BrowserTab) -> Text { only_text(tab, ".advice span") }

// A target within that ship's berth.
pub fn in_berth(ship: Str, selector: Str, text: Str? = none) -> Text {
  css(".berth[aria-label=\"{ship}\"] {selector}", text: text)
}

// Each ship's line.
pub fn berths(tab: BrowserTab) -> List<Text> { tab.texts(css(".whereabouts")) }

pub fn shown_town(tab: BrowserTab) -> Text { only_text(tab, `[aria-selected="true"]`) }

// The ice in store, its exposed faces, its sawdust and this month's melt.
pub fn store(tab: BrowserTab) -> List<Text> { tab.texts(css(".store dd")) }

pub fn faces(tab: BrowserTab) -> Text { store(tab)[1] }

pub fn summer_loss(tab: BrowserTab) -> Text { only_text(tab, ".summer b") }

pub fn demand(tab: BrowserTab) -> Text { only_text(tab, "#demand b") }

pub fn marked_price(tab: BrowserTab) -> Text { only_text(tab, `.market [aria-pressed="true"]`) }

pub fn outlook(tab: BrowserTab) -> Text { only_text(tab, "#outlook") }

// The pounds cut, sold, melted and remaining.
pub fn totals(tab: BrowserTab) -> List<Text> { tab.texts(css(".balance dd")) }

// Converts a point in a picture's own units to pixels on the screen.
fn on_screen(tab: BrowserTab, canvas: Str, point: Point) -> Point {
  pixels = tab.attribute(css(canvas), "width")?.to_float() else panic("a canvas has a width")
  scale = tab.bounding_box(css(canvas)).width * sharpness / pixels
  (point.0 * scale, point.1 * scale)
}

pub fn color_at(tab: BrowserTab, canvas: Str, point: Point) -> TestColor {
  (x, y) = on_screen(tab, canvas, point)
  tab.color_at(css(canvas), x, y)
}

pub fn point_at(tab: BrowserTab, canvas: Str, point: Point) {
  (x, y) = on_screen(tab, canvas, point)
  tab.point_at(css(canvas), x, y)
}

// In Boston's icehouse the middle square is at (280, 206), and a block is 18.4 high.
pub fn on_middle_pile(blocks: Int) -> Point { (280.0, 206.0 - 18.4 * F64(blocks)) }

// The front corner of the floor is four squares from the middle along each side.
pub const front_corner = (280.0, 288.0)
