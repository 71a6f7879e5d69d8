// The space that ice is stacked in, measured in blocks. The squares of its floor are numbered row
// by row.
import json { Json }

pub type Side = Int where 1 <= it <= 12

pub data Room { length: Side, width: Side, height: Side }

pub Room is Json

// A rectangle in the middle of the floor, which is stacked to the roof before the rest is used.
pub data Footprint { length: Side, width: Side }

pub Footprint is Json

pub fn Room.squares(self) -> Int { @length * @width }

pub fn Room.blocks(self) -> Int { @squares() * @height }

pub fn Room.whole_floor(self) -> Footprint { Footprint { length: @length, width: @width } }

pub fn Room.fits(self, footprint: Footprint) -> Bool {
  footprint.length <= @length and footprint.width <= @width
}

// Every footprint that fits.
pub fn Room.footprints(self) -> List<Footprint> {
  List.filled_by(@squares(), square => {
    (x, y) = @position(square)
    Footprint { length: x + 1, width: y + 1 }
  })
}

pub fn Room.square_at(self, x: Int, y: Int) -> Int? {
  if 0 <= x < @length and 0 <= y < @width { y * @length + x } else { none }
}

pub fn Room.position(self, square: Int) -> (Int, Int) { (square % @length, square / @length) }

// The position of the footprint's first square.
pub fn Room.corner(self, footprint: Footprint) -> (Int, Int) {
  ((@length - footprint.length) / 2, (@width - footprint.width) / 2)
}

// For each square, how many steps it lies outside the footprint. That's 0 for one that's inside it.
pub fn Room.rings(self, footprint: Footprint) -> List<Int> {
  List.filled_by(@squares(), square => @steps_outside(footprint, square))
}

// How high each pile stands, once that many blocks have been laid ring by ring on an empty floor.
pub fn Room.heights(self, blocks: Int, footprint: Footprint) -> List<Int> {
  require blocks <= @blocks()

  rings = @rings(footprint)
  var heights = List.filled(rings.size, 0), left = blocks, ring = 0
  while left > 0 {
    var unlaid = rings.count(it => it == ring)
    for square in 0..rings.size {
      if rings[square] != ring { continue }
      heights[square] = min(left.ceil_div(unlaid), @height)
      left -= heights[square]
      unlaid -= 1
    }

    ring += 1
  }

  heights
}

fn Room.steps_outside(self, footprint: Footprint, square: Int) -> Int {
  (x, y) = @position(square)
  (left, back) = @corner(footprint)
  along = max(left - x, x - (left + footprint.length - 1))
  across = max(back - y, y - (back + footprint.width - 1))
  max(0, max(along, across))
}

// The footprint that's nearest to half a cube, which is the shape that shows the air least.
pub fn Room.snug_footprint(self, blocks: Int) -> Footprint {
  for side in 1..max(@length, @width) {
    footprint = Footprint { length: min(side, @length), width: min(side, @width) }
    layers = min(@height, side / 2 + 1)
    if footprint.length * footprint.width * layers >= blocks { return footprint }
  }

  @whole_floor()
}
