// What can be seen and reached in windows of real sizes.
import test_tabs { BoundingBox, BrowserTab, css }
import ./helpers { open_game }
import ./rules/game { Game }
import ./rules/merchant { played }

with test_tabs

// Turns the wheel from the top of the page to its foot, and calls `look` at each stop.
fn scroll_through(tab: BrowserTab, look: fn()) {
  tab.scroll_by(css("#cash"), 0.0, -10_000.0)
  loop {
    look()
    top = tab.bounding_box(css(".game")).y
    tab.scroll_by(css("#cash"), 0.0, 120.0)
    if tab.bounding_box(css(".game")).y == top { return }
  }
}

// Whether all of the box lies between the top bar and the foot of a window of that height.
fn is_in_view(tab: BrowserTab, box: BoundingBox, height: Int) -> Bool {
  bar = tab.bounding_box(css(".masthead"))
  box.y >= bar.y + bar.height and box.y + box.height <= F64(height)
}

// Turns the wheel until all of the target is in view.
fn scroll_to(tab: BrowserTab, target: Str, height: Int) {
  for _ in 0..40 {
    if is_in_view(tab, tab.bounding_box(target), height) { return }
    tab.scroll_by(css("#cash"), 0.0, 100.0)
  }

  panic("{target} never came into view")
}

test "on a small laptop, the wheel brings the prices into view, and Dear can be clicked" {
  set_time_limit(120s)
  (width, height) = each((1366, 625), (1280, 600))
  var game = Game(1)
  game.carry_out(:cut(9))
  game.carry_out(:sail(0))
  for _ in 0..3 { game.pass_month() }
  tab = open_game(game)
  tab.resize(width, height)
  tab.click("Havana")
  scroll_to(tab, css(".market .segmented"), height)
  expect not tab.bounding_box(css(".port")).overlaps(tab.bounding_box(css(".ledger")))
  tab.click("Dear $21/ton")
  expect tab.texts(css(`.market [aria-pressed="true"]`)) == ["Dear $21/ton"]
}

test "all of Years of trade can be scrolled to, and the port is never drawn over it" {
  set_time_limit(120s)
  (width, height) = each((1024, 768), (1366, 768), (1920, 1080))
  tab = open_game(played(66))
  tab.resize(width, height)
  for target in [".balance", "#chronicle"] { scroll_to(tab, css(target), height) }
  expect tab.texts(css(".balance dd")) == ["8,361,499", "4,139,628", "3,401,123", "820,748"]
  expect not tab.overflows_horizontally(css(".ledger .sideways"))
  scroll_through(tab, () => {
    expect not tab.bounding_box(css(".port")).overlaps(tab.bounding_box(css(".ledger")))
  })
}
