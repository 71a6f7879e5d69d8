// Where a room's blocks fall in the picture of a yard, and which pile is under the pointer.
import ../rules/room { Room }
import ../rules/stack { Stack }
import ./pen { Point }
import ./scale { in_blocks }

pub const yard_width = 560.0
pub const yard_height = 320.0

// A block is drawn a little wider than it's tall.
const squat = 0.9

// The unit is half the width of a square on the screen.
pub data Camera { unit: F64, origin: Point }

pub fn Camera.new(room: Room) -> Camera {
  (length, width) = (F64(room.length), F64(room.width))
  depth = (length + width) / 2.0
  unit = min(28.0, (yard_height - 44.0) / (depth + F64(room.height) * squat))
  Camera {
    unit,
    origin: ((yard_width + (width - length) * unit) / 2.0, yard_height - 22.0 - depth * unit),
  }
}

pub fn Camera.at(self, x: F64, y: F64, z: F64) -> Point {
  (@origin.0 + (x - y) * @unit, @origin.1 + ((x + y) / 2.0 - z * squat) * @unit)
}

// A level rectangle, from its back corner round by the right.
pub fn Camera.level(self, x: F64, y: F64, z: F64, length: F64, width: F64) -> List<Point> {
  [@at(x, y, z), @at(x + length, y, z), @at(x + length, y + width, z), @at(x, y + width, z)]
}

// The middle of a square, at that height.
pub fn Camera.above(self, room: Room, square: Int, z: F64) -> Point {
  (x, y) = room.position(square)
  @at(F64(x) + 0.5, F64(y) + 0.5, z)
}

// Later squares are drawn over earlier ones, so they're tried first.
pub fn square_under(stack: Stack, point: Point) -> Int? {
  camera = Camera(stack.room)
  for square, pile in reverse stack.piles {
    foot = camera.above(stack.room, square, 0.0)
    top = camera.above(stack.room, square, in_blocks(pile))
    reach = (camera.unit - (point.0 - foot.0).abs()) / 2.0
    if reach >= 0.0 and top.1 - reach <= point.1 <= foot.1 + reach { return square }
  }

  none
}
