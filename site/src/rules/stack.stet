// A stack of ice is a pile of blocks on each square of a floor. A pile settles as it melts, so only
// its top block is ever less than whole.
import json { Json }
import ./melting { Pounds, Sawdust, loss_per_face }
import ./room { Footprint, Room }

// A whole block weighs a ton.
pub const block_pounds = 2000

pub type Stack { pub readonly room: Room, pub readonly piles: List<Pounds> }
  claim @piles.size == @room.squares()
  claim every pile in @piles { pile <= @room.height * block_pounds }

pub Stack is Json

pub fn Stack.new(room: Room) -> Stack {
  claim result.weight() == 0 and result.room == room

  Stack { room, piles: List.filled(room.squares(), 0) }
}

// Claims use this in place of `pounds`, since its sum can't overflow.
pub spec fn Stack.weight(self) -> Int { @piles.sum() }

pub fn Stack.pounds(self) -> Pounds { @piles.sum() }

pub fn Stack.is_empty(self) -> Bool { @pounds() == 0 }

// The pounds that would still fit under the roof.
pub fn Stack.space(self) -> Int { @piles.size * (@room.height * block_pounds) - @pounds() }

// A block counts until the last of it has melted. There are none beyond the floor's edge.
pub fn Stack.blocks_at(self, x: Int, y: Int) -> Int {
  claim result == @layers_on(x, y)

  square = @room.square_at(x, y) else return 0
  @piles[square].ceil_div(block_pounds)
}

// The air meets a pile's top, and each side of a block that has no other block against it.
pub fn Stack.faces_at(self, square: Int) -> Int {
  claim result >= 0
  claim if 0 <= square < @piles.size {
    result == @open_faces_below(square % @room.length, square / @room.length, @room.height)
  }

  (x, y) = @room.position(square)
  proof open_faces_follow_heights(self, x, y, @room.height)
  height = @blocks_at(x, y)
  if height == 0 { return 0 }
  neighbors = [
    @blocks_at(x - 1, y),
    @blocks_at(x + 1, y),
    @blocks_at(x, y - 1),
    @blocks_at(x, y + 1),
  ]
  1 + neighbors.sum(neighbor => max(0, height - neighbor))
}

// This counts a pile's faces block by block, where `faces_at` compares the heights of piles.
pub spec fn Stack.open_faces_below(self, x: Int, y: Int, layers: Int) -> Int {
  if layers <= 0 { return 0 }
  @open_faces_below(x, y, layers - 1) + @open_faces_of_block(x, y, layers - 1)
}

spec fn Stack.open_faces_of_block(self, x: Int, y: Int, z: Int) -> Int {
  if @air(x, y, z) == 1 { return 0 }
  @air(x - 1, y, z) + @air(x + 1, y, z) + @air(x, y - 1, z) + @air(x, y + 1, z) + @air(x, y, z + 1)
}

// This is 0 where there's any part of a block, and 1 everywhere else.
spec fn Stack.air(self, x: Int, y: Int, z: Int) -> Int {
  if @pounds_on(x, y) > z * block_pounds { 0 } else { 1 }
}

spec fn Stack.pounds_on(self, x: Int, y: Int) -> Int {
  if 0 <= x < @room.length and 0 <= y < @room.width { @piles[y * @room.length + x] } else { 0 }
}

spec fn Stack.layers_on(self, x: Int, y: Int) -> Int { @pounds_on(x, y).ceil_div(block_pounds) }

proof fn open_faces_follow_heights(stack: Stack, x: Int, y: Int, layers: Int) {
  require layers >= 0

  spec height = min(layers, stack.layers_on(x, y))
  spec top = if 0 < stack.layers_on(x, y) <= layers { 1 } else { 0 }
  claim stack.open_faces_below(x, y, layers)
    == top
      + max(0, height - stack.layers_on(x - 1, y))
      + max(0, height - stack.layers_on(x + 1, y))
      + max(0, height - stack.layers_on(x, y - 1))
      + max(0, height - stack.layers_on(x, y + 1))

  if layers > 0 { open_faces_follow_heights(stack, x, y, layers - 1) }
}

pub fn Stack.exposed_faces(self) -> Int {
  List.filled_by(@piles.size, square => @faces_at(square)).sum()
}

// Whether this is just what a month in that air and that sawdust leaves of the earlier stack.
pub spec fn Stack.is_left_of(self, earlier: Stack, degrees: Int, sawdust: Sawdust) -> Bool {
  @piles.size == earlier.piles.size and every square, pile in earlier.piles {
    @piles[square] == max(0, pile - earlier.faces_at(square) * loss_per_face(degrees, sawdust))
  }
}

// Lets a month pass, and returns the pounds that melted.
pub fn Stack.melt(edit self, degrees: Int, sawdust: Sawdust) -> Pounds {
  claim @is_left_of(old self, degrees, sawdust)

  // A stack never grows in storage, however cold it gets.
  claim every square, pile in old @piles { @piles[square] <= pile }
  claim @weight() == old @weight() - result and @room == old @room

  losses =
    List.filled_by(@piles.size, square => @faces_at(square) * loss_per_face(degrees, sawdust))
  var melted = 0
  for square, loss in losses { melted += @take_from(square, loss) }

  melted
}

// Adds as much of the ice as fits, and returns how much that was. The footprint is filled layer by
// layer, and then each ring around it.
pub fn Stack.stow(edit self, pounds: Pounds, footprint: Footprint) -> Pounds {
  claim result == min(pounds, old @space())
  claim @weight() == old @weight() + result and @room == old @room

  rings = @room.rings(footprint)
  stowed = min(pounds, @space())
  var left = stowed
  while left > 0 {
    invariant left >= 0 and @weight() + left == old @weight() + stowed

    square = @next_to_fill(rings)
    added = min(left, block_pounds - @piles[square] % block_pounds)
    @piles[square] += added
    left -= added
  }

  stowed
}

// The lowest pile in the innermost ring that isn't up to the roof.
fn Stack.next_to_fill(self, rings: [Int]) -> Int {
  proved require @weight() < @piles.size * (@room.height * block_pounds)
  claim 0 <= result < @piles.size and @space_at(result) > 0

  var best = 0
  for square, pile in @piles {
    invariant @space_at(best) > 0
      or @piles[..square].sum() == square * (@room.height * block_pounds)

    if @space_at(square) == 0 { continue }
    if @space_at(best) == 0 or (rings[square], pile) < (rings[best], @piles[best]) { best = square }
  }

  best
}

fn Stack.space_at(self, square: Int) -> Int { @room.height * block_pounds - @piles[square] }

// Takes out up to that much ice, and returns how much there was. It's taken from the outside in,
// which keeps the rest together.
pub fn Stack.take_out(edit self, pounds: Pounds) -> Pounds {
  claim result == min(pounds, old @weight())
  claim @weight() == old @weight() - result and @room == old @room

  rings = @room.rings(Footprint { length: 2, width: 2 })
  taken = min(pounds, @pounds())
  var left = taken
  while left > 0 {
    invariant left >= 0 and @weight() - left == old @weight() - taken

    left -= @take_from(@next_to_take(rings), left)
  }

  taken
}

fn Stack.next_to_take(self, rings: [Int]) -> Int {
  var best = 0
  for square, pile in @piles {
    if pile > 0 and (@piles[best] == 0 or rings[square] >= rings[best]) { best = square }
  }

  best
}

fn Stack.take_from(edit self, square: Int, pounds: Pounds) -> Pounds {
  taken = min(@piles[square], pounds)
  @piles[square] -= taken
  taken
}

pub fn Stack.restack(edit self, footprint: Footprint) {
  claim @weight() == old @weight()

  prove @weight() <= @piles.size * (@room.height * block_pounds)
  _ = @stow(@take_out(@pounds()), footprint)
}

// The footprint on which this much ice would stand snugly in that room.
pub fn Stack.snug_footprint_in(self, room: Room) -> Footprint {
  room.snug_footprint(@pounds().ceil_div(block_pounds))
}

// The footprint that would expose the fewest faces. Ties go to the greater area, and then to the
// shorter length.
pub fn Stack.best_footprint(self) -> Footprint {
  best =
    @room.footprints().min_by(it => (@faces_if_restacked(it), -it.length * it.width, it.length))
  best else panic("a floor has a square")
}

// It's too slow to `restack` a vault in all 144 ways, so this only works out the piles' heights.
fn Stack.faces_if_restacked(self, footprint: Footprint) -> Int {
  heights = @room.heights(@pounds().ceil_div(block_pounds), footprint)
  var faces = 0
  for square, height in heights {
    if height == 0 { continue }
    to_left = if square % @room.length == 0 { 0 } else { heights[square - 1] }
    behind = if square < @room.length { 0 } else { heights[square - @room.length] }

    // Each step up from the left or from behind has a step down further on.
    faces += 1 + 2 * (max(0, height - to_left) + max(0, height - behind))
  }

  faces
}

// Moves up to that much ice to another stack, as far as it's there and fits.
pub fn Stack.move_to(edit self, edit other: Stack, pounds: Pounds, footprint: Footprint) {
  claim @weight() + other.weight() == old @weight() + old other.weight()
  claim other.weight() == old other.weight() + min(min(pounds, old @weight()), old other.space())

  _ = @take_out(other.stow(min(pounds, @pounds()), footprint))
}

pub fn Stack.move_into(edit self, room: Room, footprint: Footprint) {
  require @pounds() <= room.blocks() * block_pounds
  claim @weight() == old @weight()

  pounds = @pounds()
  self = Stack(room)
  _ = @stow(pounds, footprint)
}

pub fn Stack.can_move_block(self, from: Int, to: Int) -> Bool {
  from != to
    and 0 <= from < @piles.size
    and 0 <= to < @piles.size
    and 0 < @top_block(from) <= @space_at(to)
}

// Moves the top block of one pile onto another.
pub fn Stack.move_block(edit self, from: Int, to: Int) {
  require @can_move_block(from, to)
  claim @weight() == old @weight()

  lifted = @take_from(from, @top_block(from))
  @piles[to] += lifted
}

pub fn Stack.top_block(self, square: Int) -> Pounds {
  if @piles[square] == 0 { 0 } else { (@piles[square] - 1) % block_pounds + 1 }
}
