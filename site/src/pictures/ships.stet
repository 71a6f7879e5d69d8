// Draws the fleet on the chart. A white cargo sinks inside the blue shape of what was loaded.
import browser
import ../rules/ship { Ship }
import ./geography { along_lane, distance, place_of }
import ./pen { Pen, Point, blend, ice_white, meltwater }
import ./scale { ice_side, in_blocks }

pub fn draw_fleet(pen: Pen, before: [Ship], ships: [Ship], progress: F64) {
  for berth, ship in ships {
    earlier = before.get(berth) else ship
    months = blend(F64(earlier.months_from_home), F64(ship.months_from_home), progress)
    (x, y) = place_at(ship, berth, months / F64(ship.voyage.to.months_away))
    is_homebound = (if progress < 1.0 { earlier.leg } else { ship.leg }) == :homebound
    pen.context.save()
    pen.context.translate(x, y)
    if is_homebound { pen.context.scale(-1, 1) }
    draw_ship(pen, ship, cargo_tons(earlier, ship, progress))
    pen.context.restore()
  }
}

// Near either end of its lane a ship stands off to the east, so that it hides neither the town nor
// another ship.
fn place_at(ship: Ship, berth: Int, share: F64) -> Point {
  point = along_lane(ship.voyage.to, share)
  near_home = max(0.0, 1.0 - distance(point, place_of(:boston)) / 70.0)
  near_port = max(0.0, 1.0 - distance(point, place_of(ship.voyage.to)) / 70.0)
  (east, south) = if ship.voyage.to == :calcutta { (0.0, 58.0) } else { (40.0, 14.0) }
  (
    point.0 + near_home * (48.0 + F64(berth % 3) * 44.0) + near_port * east,
    point.1 + near_home * (8.0 + F64(berth / 3) * 34.0) + near_port * south,
  )
}

// A ship that has just arrived is already unloaded, but is shown carrying its cargo in.
fn cargo_tons(earlier: Ship, ship: Ship, progress: F64) -> F64 {
  arrival = if progress < 1.0 { ship.landings.get(earlier.landings.size) } else { none }
  blend(
    in_blocks(earlier.hold.pounds()),
    in_blocks(arrival?.landed else ship.hold.pounds()),
    progress,
  )
}

// The middle of the deck is at the origin.
fn draw_ship(pen: Pen, ship: Ship, tons: F64) {
  half = ice_side(F64(ship.rig.room.blocks())) / 2.0 + 1.5
  (bow, stern, top) = (half + 13.0, -half - 9.0, -half - 16.0)
  pen.polygon("#e2b988", [(half, top), (half, -2.0), (bow + 2.0, -3.0)])
  pen.line("#3b2718", [(half, 0.0), (half, top - 2.0)])
  pen.polygon("#e0604a", [(half, top - 3.0), (half - 6.0, top - 1.0), (half, top + 1.0)])
  if ship.rig != :sloop {
    pen.polygon("#cfa06c", [
      (-half, top + 2.0),
      (-half, -2.0),
      (stern - 1.0, -3.0),
      (stern + 2.0, top + 6.0),
    ])
    pen.line("#3b2718", [(-half, 0.0), (-half, top + 1.0)])
  }

  pen.polygon("#8a5230", [(stern, -1.0), (bow, -1.0), (bow - 6.0, 6.0), (stern + 3.0, 6.0)])
  pen.line("#e2b988", [(stern + 1.0, 1.5), (bow - 2.5, 1.5)], width: 0.8)
  if tons <= 0.0 { return }
  side = ice_side(max(tons, in_blocks(ship.loaded)))
  height = ice_side(tons) * ice_side(tons) / side
  pen.rect(meltwater, -side / 2.0, -1.0 - side, side, side)
  pen.rect(ice_white, -side / 2.0, -1.0 - height, side, height)
}
