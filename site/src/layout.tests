// What can be seen and reached in windows of real sizes.
import test_tabs { BoundingBox, BrowserTab, css }
import ./helpers { faces, marked_price, open_game, totals }
import ./rules/game { Game }
import ./rules/merchant { played }

with test_tabs

// Scrolls down the whole page by half of a window of that height, and calls `look` at each stop.
fn scroll_through(tab: BrowserTab, height: Int, look: fn()) {
  tab.scroll_by(css("#cash"), 0.0, -10_000.0)
  loop {
    look()
    top = tab.bounding_box(css(".game")).y
    tab.scroll_by(css("#cash"), 0.0, F64(height / 2))
    if tab.bounding_box(css(".game")).y == top { return }
  }
}

// Whether all of the box lies between the top bar and the foot of a window of that height.
fn is_in_view(box: BoundingBox, bar: BoundingBox, height: Int) -> Bool {
  box.y >= bar.y + bar.height and box.y + box.height <= F64(height)
}

// Turns the wheel until all of the target is in view.
fn scroll_to(tab: BrowserTab, target: Str, height: Int) {
  for _ in 0..20 {
    if is_in_view(tab.bounding_box(target), tab.bounding_box(css(".masthead")), height) { return }
    tab.scroll_by(css("#cash"), 0.0, F64(height / 4))
  }

  panic("{target} never came into view")
}

test "on a small laptop, the wheel brings the prices into view, and Dear can be clicked" {
  set_time_limit(120s)
  (width, height) = each((1366, 625), (1280, 600))
  var game = Game(1)
  game.carry_out(:cut(9))
  game.carry_out(:sail(0))
  for _ in 0..3 { game.pass_month() }
  tab = open_game(game)
  tab.resize(width, height)
  tab.click("Havana")
  scroll_to(tab, css(".market .segmented"), height)
  expect not tab.bounding_box(css(".port")).overlaps(tab.bounding_box(css(".ledger")))
  tab.click("Dear $21/ton")
  expect marked_price(tab) == "Dear $21/ton"
}

test "all of Years of trade can be scrolled to, and the port is never drawn over it" {
  set_time_limit(120s)
  (width, height) = each((1024, 768), (1366, 768), (1920, 1080))
  tab = open_game(played(66))
  tab.resize(width, height)
  for target in [".balance", "#chronicle"] { scroll_to(tab, css(target), height) }
  expect totals(tab) == ["8,361,499", "4,139,628", "3,401,123", "820,748"]
  expect not tab.overflows_horizontally(css(".ledger .sideways"))
  scroll_through(tab, height, () => {
    expect not tab.bounding_box(css(".port")).overlaps(tab.bounding_box(css(".ledger")))
  })
}

// Laptops, tablets and phones, as a width, a height and whether there's a touch screen.
const screens: List<(Int, Int, Bool)> = [
  (1920, 1080, false), (1366, 768, false), (1280, 600, false), (1000, 600, false),
  (1180, 740, true), (1024, 740, true), (820, 1100, true), (844, 340, true), (360, 640, true),
]

const panels = ".panel, .bulletin, .ending"
const port_controls = ".port :is(button, input)"

test "on any screen, the port's controls all scroll into view, and no panel is over another" {
  set_time_limit(120s)
  (width, height, is_touch) = each(screens)

  // A new game has the pond and a short fleet, a later one a long fleet, and the last its ending.
  tab = open_game(played(each(0, 60, 120)), is_touch: is_touch)
  tab.resize(width, height)
  var were_seen = List.filled(tab.count(css(port_controls)), false)
  scroll_through(tab, height, () => {
    boxes = tab.bounding_boxes(css(panels))
    for i, box in boxes { expect not boxes[..i].any(other => other.overlaps(box)) }
    (bar, port) = (tab.bounding_box(css(".masthead")), tab.bounding_box(css(".port")))
    for i, box in tab.bounding_boxes(css(port_controls)) {
      expect port.x <= box.x and box.x + box.width <= port.x + port.width
      if is_in_view(box, bar, height) { were_seen[i] = true }
    }
  })

  expect were_seen.size >= 14 and not were_seen.has(false)
}

test "a busy game fits a phone" {
  set_time_limit(120s)
  tab = open_game(played(84))
  tab.resize(each(360, 820), 800)
  expect not tab.overflows_horizontally(css("html"))
  expect not tab.overflows_horizontally(css(".store"))
    and not tab.overflows_horizontally(css(".fleet"))
}

const thumb_width = 16.0

// How far along a slider that number's notch is.
fn notch(box: BoundingBox, number: Int, most: Int) -> F64 {
  thumb_width / 2.0 + (box.width - thumb_width) * F64(number - 1) / F64(most - 1)
}

fn number_in(text: Str?) -> Int { text?.to_int() else panic("a slider has numbers") }

// Drags a slider's thumb to each of those notches, without letting go. It has to take each number,
// and mustn't shift under the finger.
fn drag_through(tab: BrowserTab, slider: Str, numbers: [Int], is_touch: Bool) {
  (box, most) = (tab.bounding_box(slider), number_in(tab.attribute(slider, "max")))
  expect box.width > thumb_width
  (start, y) = (notch(box, number_in(tab.value(slider)), most), box.height / 2.0)
  if is_touch {
    tab.finger_down(slider, start, y)
  } else {
    tab.point_at(slider, start, y)
    tab.pointer_down()
  }

  for number in numbers {
    x = notch(box, number, most)
    if is_touch { tab.finger_move(slider, x, y) } else { tab.point_at(slider, x, y) }
    now = tab.bounding_box(slider)
    expect tab.value(slider) == "{number}" and (now.x, now.width) == (box.x, box.width)
  }

  if is_touch { tab.finger_up() } else { tab.pointer_up() }
}

test "a finger or a mouse can drag Length and Width to every number from 1 to 9" {
  set_time_limit(120s)
  (width, is_touch) = each(
    (360, true),
    (1024, true),
    (1133, true),
    (1180, true),
    (1000, false),
    (1024, false),
    (1060, false),
  )
  var game = Game(1)
  game.carry_out(:cut(9))
  tab = open_game(game, is_touch: is_touch)
  tab.resize(width, 740)
  for slider in ["Length", "Width"] {
    drag_through(tab, slider, [1, 2, 3, 4, 5, 6, 7, 8, 9, 6], is_touch)
  }

  expect faces(tab) == "156"
}

test "at any width from 360 pixels, each of the port's sliders has 4 pixels for every notch" {
  set_time_limit(120s)

  // January 1812 has the most notches: a vault's 12 to a side, and a hard winter's 30 crews.
  tab = open_game(played(72), is_touch: each(false, true))
  expect ["Crews", "Length", "Width"].map(slider => tab.attribute(slider, "max") else "")
    == ["30", "12", "12"]
  for width in 360..=1600 by 20 {
    tab.resize(width, 740)
    boxes = tab.bounding_boxes(css(`.port [type="range"]`))
    expect boxes.size == 3
    for i, most in [30, 12, 12] {
      expect notch(boxes[i], 2, most) - notch(boxes[i], 1, most) >= 4.0
    }
  }
}

test "in every building, and on the pond, a drag reaches every notch" {
  set_time_limit(300s)
  (width, is_touch) = each((1024, true), (1200, false))
  tab = open_game(played(72), is_touch: is_touch)
  tab.resize(width, 900)
  drag_through(tab, "Crews", List.filled_by(30, i => i + 1), is_touch)
  for (town, building, length, breadth) in [
    ("Martinique", "open quay", 6, 5), ("Havana", "shed", 6, 6), ("Calcutta", "icehouse", 9, 9),
    ("Boston", "vault", 12, 12),
  ] {
    tab.click(town)
    expect tab.name_of(css("#yard")).contains(building)
    drag_through(tab, "Length", List.filled_by(length, i => i + 1), is_touch)
    drag_through(tab, "Width", List.filled_by(breadth, i => i + 1), is_touch)
  }
}
