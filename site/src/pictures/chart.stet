// Draws the sea chart. Ice is a white square and demand an amber disc, each with an area that's in
// proportion to its tons.
import browser
import math { tau }
import ../rules/calendar { Date }
import ../rules/company { Company }
import ../rules/port { Port }
import ../rules/town { Town }
import ./geography { chart_height, chart_width, coasts, lane_to, place_of, project }
import ./pen { Pen, Point, amber, blend, ice_white, ink, scatter, square_around }
import ./scale { ice_side, in_blocks }
import ./ships { draw_fleet }

pub fn draw_chart(
  pen: Pen,
  before: Company,
  company: Company,
  date: Date,
  selected: Town,
  progress: F64,
) {
  draw_sea(pen)
  draw_land(pen, date)
  for town in Town.all {
    pen.line(if town == selected { "#f0b860c0" } else { "#bfe0f040" }, lane_to(town), dash: 3.0)
  }

  for i, port in company.ports { draw_town(pen, before.ports[i], port, progress) }
  for town in Town.all { draw_label(pen, town, date, town == selected) }
  draw_fleet(pen, before.ships, company.ships, progress)
  draw_key(pen)
}

fn draw_sea(pen: Pen) {
  pen.wash(["#12304d", "#14506a", "#176575", "#15556c", "#123a58"], 0.0, chart_height, chart_width)
  for wave in 0..70 {
    x = scatter(wave) * chart_width
    y = scatter(wave + 300) * chart_height
    pen.line("#ffffff16", [(x, y), (x + 4.0, y - 2.0), (x + 8.0, y), (x + 12.0, y - 2.0)])
  }

  draw_compass(pen, (70.0, 282.0))
}

fn draw_compass(pen: Pen, center: Point) {
  for point in 0..32 {
    pen.line("#ffffff0b", [center, toward(center, F64(point) / 32.0, 900.0)])
  }

  for point in [1, 3, 5, 7, 0, 2, 4, 6] {
    turn = F64(point) / 8.0
    tip = toward(center, turn, if point % 2 == 0 { 32.0 } else { 19.0 })
    pen.polygon("#c9b183", [center, tip, toward(center, turn + 0.125, 6.5)])
    pen.polygon("#77704f", [center, tip, toward(center, turn - 0.125, 6.5)])
  }
}

fn toward(from: Point, turns: F64, length: F64) -> Point {
  (from.0 + (turns * tau).cos() * length, from.1 + (turns * tau).sin() * length)
}

// The frost comes further south as Boston gets colder.
fn draw_land(pen: Pen, date: Date) {
  (_, frost_line) = project(0.0, 25.0 + F64(Town.boston.degrees(date)) / 2.0)
  ground = pen.context.create_linear_gradient(0, frost_line - 25.0, 0, frost_line + 375.0)
  ground.add_color_stop(0.0, "#b4c6d0")
  ground.add_color_stop(0.13, "#5f7a62")
  ground.add_color_stop(0.55, "#84805a")
  ground.add_color_stop(1.0, "#5f7a62")
  for coast in coasts { pen.outline("#9fdcec1c", coast, width: 9.0) }
  for coast in coasts {
    pen.outline("#d9c9a0", coast, width: 1.6)
    pen.context.fill_style = ground
    pen.context.fill()
  }
}

fn demand_radius(tons: F64) -> F64 { tons.sqrt() * 3.0 }

fn draw_town(pen: Pen, before: Port, port: Port, progress: F64) {
  place = place_of(port.town)
  demand = blend(in_blocks(before.market.demand), in_blocks(port.market.demand), progress)
  stored = blend(in_blocks(before.stack.pounds()), in_blocks(port.stack.pounds()), progress)
  pen.disc("#0b172450", place, demand_radius(F64(port.town.appetite)))
  pen.stroke("#f0b860b0", 1.0, dash: 2.0)
  pen.disc(amber, place, demand_radius(demand))
  pen.disc(ink, place, 2.0)
  if stored > 0.0 {
    pen.polygon(ice_white, square_around(place, ice_side(stored)))
    pen.outline(ink, square_around(place, ice_side(stored)), width: 0.8)
  }
}

table label_offset(town: Town) -> Point {
  :boston      => (-66.0, -8.0)
  :charleston  => (-4.0, -33.0)
  :havana      => (-8.0, 31.0)
  :martinique  => (0.0, 28.0)
  :new_orleans => (-14.0, -34.0)
  :rio         => (-58.0, -6.0)
  :calcutta    => (-22.0, -40.0)
}

fn draw_label(pen: Pen, town: Town, date: Date, is_selected: Bool) {
  (place, offset) = (place_of(town), label_offset(town))
  (color, ground) = if is_selected { (ink, "#f3e7cb") } else { ("#f3e7cb", "#0b1724b0") }
  pen.tag(
    color,
    ground,
    "{town.label} {town.degrees(date)}°",
    (place.0 + offset.0, place.1 + offset.1),
  )
}

fn draw_key(pen: Pen) {
  pen.polygon(ice_white, square_around((22.0, 338.0), 10.0))
  pen.disc(amber, (22.0, 358.0), 6.0)
  pen.disc("#0b172450", (22.0, 378.0), 6.0)
  pen.stroke(amber, 1.0, dash: 2.0)
  for i, words in ["Ice", "Demand", "Yet to be taught"] {
    pen.text("#d5e3ec", words, (36.0, 338.0 + F64(i) * 20.0), align: :left)
  }
}
