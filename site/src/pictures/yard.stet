// Draws a port's storehouse, with its roof and front walls cut away.
import ../rules/calendar { Date }
import ../rules/melting { loss_per_face }
import ../rules/port { Port }
import ../rules/room { Room }
import ./figures { draw_customers }
import ./ice { Cuboid, Shades, draw_cuboid, draw_stack }
import ./isometric { Camera }
import ./pen { Pen, blend, mix, scatter }
import ./scale { in_blocks }

// The floor reaches this far beyond the squares.
const margin = 0.25

const timber = Shades { top: "#a67c52", left: "#5d402b", right: "#49321f" }
const stone = Shades { top: "#8f8b82", left: "#6f6b64", right: "#57544f" }

// The ice is drawn part of the way from how it was before, as the progress runs from 0 to 1.
pub fn draw_yard(pen: Pen, before: Port, port: Port, date: Date, progress: F64, seconds: F64) {
  camera = Camera(port.stack.room)
  draw_floor(pen, camera, port)
  if port.building != :quay { draw_walls(pen, camera, port.stack.room) }
  draw_sawdust(pen, camera, port)
  draw_chalk(pen, camera, port)
  thaw = F64(loss_per_face(port.town.degrees(date), port.sawdust)) / 1100.0
  draw_stack(pen, port.stack, heights(before, port, progress), thaw, seconds)
  are_served = not port.stack.is_empty() and port.market.wanted(port.town, date) > 0
  draw_customers(pen, in_blocks(port.market.demand), are_served, seconds)
}

fn heights(before: Port, port: Port, progress: F64) -> List<F64> {
  from = if before.building == port.building { before.stack.piles } else { port.stack.piles }
  List.filled_by(
    from.size,
    i => blend(in_blocks(from[i]), in_blocks(port.stack.piles[i]), progress),
  )
}

fn floor_of(room: Room) -> Cuboid {
  (length, width) = (F64(room.length) + 2.0 * margin, F64(room.width) + 2.0 * margin)
  Cuboid { x: -margin, y: -margin, z: -0.35, length, width, height: 0.35 }
}

fn draw_floor(pen: Pen, camera: Camera, port: Port) {
  room = port.stack.room
  boards = Shades { ..timber, top: mix(0x7a5638, 0xc99c55, F64(port.sawdust.layers) / 3.0) }
  draw_cuboid(pen, camera, floor_of(room), if port.building == :quay { stone } else { boards })
  for x in 0..=room.length {
    pen.line("#00000024", [camera.at(F64(x), 0.0, 0.0), camera.at(F64(x), F64(room.width), 0.0)])
  }

  for y in 0..=room.width {
    pen.line("#00000024", [camera.at(0.0, F64(y), 0.0), camera.at(F64(room.length), F64(y), 0.0)])
  }
}

// Draws a slab against each of the room's two back edges.
fn draw_lining(pen: Pen, camera: Camera, room: Room, thickness: F64, height: F64, shades: Shades) {
  walls = Cuboid { ..floor_of(room), z: 0.0, height }
  draw_cuboid(pen, camera, Cuboid { ..walls, width: thickness }, shades)
  side = Cuboid {
    ..walls,
    y: walls.y + thickness,
    length: thickness,
    width: walls.width - thickness,
  }

  draw_cuboid(pen, camera, side, shades)
}

fn draw_walls(pen: Pen, camera: Camera, room: Room) {
  (length, width, height) = (F64(room.length), F64(room.width), F64(room.height))
  inside = -margin / 2.0
  draw_lining(pen, camera, room, margin / 2.0, height, timber)
  for plank in 1..room.height * 2 {
    z = F64(plank) / 2.0
    pen.line("#00000030", [
      camera.at(inside, width + margin, z),
      camera.at(inside, inside, z),
      camera.at(length + margin, inside, z),
    ])
  }

  for post in 0..=room.length by 3 {
    along = F64(post)
    pen.line(
      "#7d5939",
      [camera.at(along, inside, 0.0), camera.at(along, inside, height)],
      width: 3.5,
    )
    pen.line(
      "#684a2f",
      [camera.at(inside, along, 0.0), camera.at(inside, along, height)],
      width: 3.5,
    )
  }
}

// Sawdust would hide the ice, so it's shown banked up the walls, higher for each layer.
fn draw_sawdust(pen: Pen, camera: Camera, port: Port) {
  if port.sawdust == :bare { return }
  room = port.stack.room
  height = F64(room.height * port.sawdust.layers) * 0.28
  draw_lining(pen, camera, room, margin, height, Shades {
    top: "#e9c47c",
    left: "#bd9049",
    right: "#a2783a",
  })

  for grain in 0..110 * port.sawdust.layers {
    (along, z) = (scatter(grain) * F64(room.length), scatter(grain + 900) * height)
    (x, y) = if grain % 2 == 0 { camera.at(along, 0.0, z) } else { camera.at(0.0, along, z) }
    pen.rect(if grain % 3 == 0 { "#7d5728" } else { "#e3bf7a" }, x, y, 1.8, 1.0)
  }
}

fn draw_chalk(pen: Pen, camera: Camera, port: Port) {
  (x, y) = port.stack.room.corner(port.footprint)
  (length, width) = (F64(port.footprint.length), F64(port.footprint.width))
  corners = camera.level(F64(x) - 0.1, F64(y) - 0.1, 0.0, length + 0.2, width + 0.2)
  pen.outline("#ffffffd0", corners, width: 1.4, dash: 4.0)
}
