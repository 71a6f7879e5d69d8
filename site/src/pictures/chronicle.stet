// Draws the ten years: the ice in hand along the top, and below it a ribbon of demand for each
// town, with the cargoes that reached it.
import ../rules/arrivals { arrivals }
import ../rules/calendar { first_year }
import ../rules/game { Entry, Game }
import ../rules/ship { Landing }
import ../rules/town { Town }
import ../words { tons }
import ./pen { Pen, Point, amber, ice_white, ink, meltwater }
import ./scale { in_blocks }

pub const chronicle_width = 1200.0
pub const chronicle_height = 400.0

const left = 108.0
const month_width = 9.0
const ice_floor = 112.0
const ice_height = 76.0
const lane_height = 40.0
const tons_that_fill_a_lane = 350.0
const lettering = "#c5d5e2"

fn x_of(month: Int) -> F64 { left + F64(month) * month_width }

fn y_of(town: Town) -> F64 { ice_floor + (F64(Int(town)) + 0.5) * lane_height }

pub fn draw_chronicle(pen: Pen, game: Game) {
  pen.rect("#132435", 0.0, 0.0, chronicle_width, chronicle_height)
  draw_years(pen, game)
  draw_ice_in_hand(pen, game.books)
  for town in Town.all { draw_demand(pen, game.books, town) }
  now = x_of(game.month())
  pen.line(lettering, [(now, 28.0), (now, chronicle_height)], dash: 3.0)
  for landing in arrivals(game.company.ships) { draw_landing(pen, landing) }
}

fn draw_years(pen: Pen, game: Game) {
  for year, winter in game.winters {
    is_known_mild = winter == :mild and year * 12 <= game.month()
    shade = if is_known_mild { "#43302f" } else if year % 2 == 0 { "#182d42" } else { "#15283b" }
    pen.rect(shade, x_of(year * 12), 0.0, 12.0 * month_width, chronicle_height)
    title = "{first_year + year}{if is_known_mild { ", mild" } else { "" }}"
    pen.text(lettering, title, (x_of(year * 12 + 6), 15.0), size: 14)
  }
}

fn draw_ice_in_hand(pen: Pen, books: [Entry]) {
  pen.text(lettering, "Ice in hand", (left - 12.0, ice_floor - 40.0), size: 14, align: :right)
  most = books.map(entry => entry.remaining).max() else 0
  if most == 0 { return }
  pen.text(
    lettering,
    "up to {tons(most)}",
    (left - 12.0, ice_floor - 23.0),
    size: 12,
    align: :right,
  )
  for month, entry in books {
    height = ice_height * F64(entry.remaining) / F64(most)
    pen.rect(ice_white, x_of(month) + 1.0, ice_floor - height, month_width - 2.0, height)
  }
}

fn draw_demand(pen: Pen, books: [Entry], town: Town) {
  y = y_of(town)
  pen.text(lettering, town.label, (left - 12.0, y), size: 14, align: :right)
  pen.line("#ffffff14", [(left, y), (chronicle_width - 12.0, y)])
  var edge: List<Point> = [(left, y)]
  for month, entry in books {
    edge.push((x_of(month + 1), y - in_blocks(entry.demands[Int(town)]) / 4.0))
  }

  pen.polygon(amber, edge + edge.reversed().map(point => (point.0, 2.0 * y - point.1)))
}

// An arrival is a narrow bar, so that the ribbon shows between one month's and the next. Once it's
// as tall as its lane allows it grows wider, but never as far as the next month's outline.
fn draw_landing(pen: Pen, landing: Landing) {
  sailed = in_blocks(landing.loaded)
  height = 5.0 + min(sailed, tons_that_fill_a_lane).sqrt() * 1.7
  width = 8.0 - 2.0 * min(1.0, tons_that_fill_a_lane / sailed)
  filled = height * F64(landing.landed) / F64(landing.loaded)
  (x, foot) = (x_of(landing.month) - width / 2.0, y_of(landing.town) + height / 2.0)
  pen.rect(ink, x - 1.0, foot - height - 1.0, width + 2.0, height + 2.0)
  pen.rect(meltwater, x, foot - height, width, height)
  pen.rect(ice_white, x, foot - filled, width, filled)
}
