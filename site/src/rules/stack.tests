const barn = Room { length: 8, width: 6, height: 4 }

fn stacked(blocks: Int, length: Int, width: Int) -> Stack {
  var stack = Stack(barn)
  _ = stack.stow(blocks * block_pounds, Footprint { length, width })
  stack
}

fn melted(take stack: Stack, degrees: Int, sawdust: Sawdust) -> Int { stack.melt(degrees, sawdust) }

expect Stack(barn).exposed_faces() == 0
expect stacked(1, 1, 1).exposed_faces() == 5

test "the same ice shows fewer faces as half a cube than as a sheet or a wall" {
  expect stacked(32, 4, 4).exposed_faces() == 16 + 4 * 8
  expect stacked(32, 8, 4).exposed_faces() == 32 + 24
  expect stacked(32, 8, 1).exposed_faces() == 8 + 4 * 18
}

test "melting follows the faces, the sawdust and the temperature" {
  expect melted(stacked(32, 4, 4), 42, :bare) == 48 * 200
  expect melted(stacked(32, 8, 4), 42, :bare) == 56 * 200
  expect melted(stacked(32, 4, 4), 42, :buried) == 48 * 50
  expect melted(stacked(32, 4, 4), 52, :bare) == 48 * 400
  expect melted(stacked(32, 4, 4), each(32, 0, -40), :bare) == 0
}

test "a stack of eight times the ice loses half as large a share" {
  expect melted(stacked(192, 8, 6), 72, :buried) == 4 * melted(stacked(24, 4, 3), 72, :buried)
}

// The pounds in each million that a full room loses in a month.
fn share_lost(room: Room) -> Int {
  stack = Stack { room, piles: List.filled(room.squares(), room.height * block_pounds) }
  melted(stack, 42, :buried) * 1_000_000 / stack.pounds()
}

test "a stack that's longer, wider or taller always loses a smaller share" {
  room = Room { length: each(1..12), width: each(1..12), height: each(1..8) }
  expect share_lost(Room { ..room, length: room.length + 1 }) < share_lost(room)
  expect share_lost(Room { ..room, width: room.width + 1 }) < share_lost(room)
  expect share_lost(Room { ..room, height: room.height + 1 }) < share_lost(room)
}

test "a pile can't lose more than it has" {
  expect melted(stacked(1, 1, 1), 100, :bare) == block_pounds
}

test "ice spills round a full footprint, and stops at the roof" {
  var stack = stacked(17, 2, 2)
  expect [stack.blocks_at(3, 2), stack.blocks_at(2, 1), stack.blocks_at(0, 0)] == [4, 1, 0]
  expect stack.stow(1_000_000, barn.whole_floor()) == (192 - 17) * block_pounds
}

test "taking ice out leaves the middle of the stack standing" {
  var stack = stacked(192, 8, 6)
  _ = stack.take_out(128 * block_pounds)
  expect stack == stacked(64, 4, 4)
}

test "a block can't be moved from bare floor, through the roof or off the floor" {
  var stack = stacked(5, 1, 1)
  (tower, stray) = (19, 10)
  expect not stack.can_move_block(0, stray) and not stack.can_move_block(stray, tower)
  expect not stack.can_move_block(tower, each(tower, -1, 48))
  stack.move_block(tower, stray)
  expect (stack.piles[tower], stack.piles[stray]) == (6000, 4000)
}

test "a block can be moved to and from the first square, and up to the roof" {
  var stack = stacked(4, 1, 1)
  (tower, corner) = (19, each(0, 47))
  stack.move_block(tower, corner)
  stack.move_block(corner, tower)
  expect stack == stacked(4, 1, 1)
}

// This looks at each face of each block, where the stack compares the heights of piles.
fn faces_one_by_one(stack: Stack) -> Int {
  var blocks = Set<(Int, Int, Int)>()
  for square, pile in stack.piles {
    for z in 0..barn.height {
      if pile > z * 2000 { blocks.add((square % 8, square / 8, z)) }
    }
  }

  var faces = 0
  for (x, y, z) in blocks {
    around = [(x - 1, y, z), (x + 1, y, z), (x, y - 1, z), (x, y + 1, z), (x, y, z + 1)]
    faces += around.count(place => not blocks.has(place))
  }

  faces
}

test "a ragged stack's faces match a count made block by block" (weights: List<u16>) {
  var piles: List<Pounds> = List.filled(48, 0)
  for i, weight in weights { piles[i * 7 % 48] = Int(weight) * 37 % 8001 }
  stack = Stack { room: barn, piles }
  expect stack.exposed_faces() == faces_one_by_one(stack)
}

expect barn.snug_footprint(8) == Footprint { length: 2, width: 2 }
expect barn.snug_footprint(40) == Footprint { length: 4, width: 4 }
expect barn.snug_footprint(192) == barn.whole_floor()

test "the quick count of a restack's faces is what restacking leaves" (room: Room, seed: u32) {
  var stack = Stack(room)
  _ = stack.stow(Int(seed) * 7919 % (room.blocks() * block_pounds + 1), room.whole_floor())
  footprint = room.footprints()[Int(seed) % room.squares()]
  promised = stack.faces_if_restacked(footprint)
  stack.restack(footprint)
  expect stack.exposed_faces() == promised
}

test "the best footprint has the fewest faces, then the greatest area, then the shortest length" {
  // Every count of blocks in a shed, with a scrap for the last one.
  room = Room { length: 6, width: 6, height: 4 }
  var stack = Stack(room)
  _ = stack.stow(each(0..144) * block_pounds + 1, room.whole_floor())
  best = stack.best_footprint()
  stack.restack(best)
  fewest = stack.exposed_faces()
  for length in 1..=6 {
    for width in 1..=6 {
      stack.restack(Footprint { length, width })
      expect stack.exposed_faces() >= fewest
      if stack.exposed_faces() > fewest { continue }
      expect length * width <= best.length * best.width
      if length * width == best.length * best.width { expect length >= best.length }
    }
  }
}
