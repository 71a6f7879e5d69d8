// The player's hand in a yard: the pile that it's over, and the block that it has lifted.
import ../pictures/isometric { square_under }
import ../pictures/pen { Point }
import ../rules/orders { Order }
import ../rules/port { Port }
import ../rules/room { Room }
import ../rules/stack { Stack }

pub type Hand {
  pointer: Point? = none,
  // Where the arrow keys are on the floor. While there's a cursor, the pointer doesn't count.
  cursor: (Int, Int)? = none,
  // The square that the block came from.
  pub readonly lifted: Int? = none,
}

pub fn Hand.new() -> Hand { Hand {} }

pub fn Hand.square(self, stack: Stack) -> Int? {
  match (@cursor, @pointer) {
    (some((x, y)), _) => stack.room.square_at(x, y)
    (none, some(point)) => square_under(stack, point)
    (none, none) => none
  }
}

pub fn Hand.follows_the_keys(self) -> Bool { @cursor is not none }

pub fn Hand.point_at(edit self, point: Point) {
  @cursor = none
  @pointer = point
}

pub fn Hand.lose_pointer(edit self) { @pointer = none }

// The cursor starts in the middle of the floor.
pub fn Hand.move_cursor(edit self, room: Room, along: Int, across: Int) {
  (x, y) = @cursor else (room.length / 2, room.width / 2)
  @cursor = ((x + along).clamp(0, room.length - 1), (y + across).clamp(0, room.width - 1))
}

pub fn Hand.lose_focus(edit self) {
  @cursor = none
  @let_go()
}

pub fn Hand.lift(edit self, port: Port) {
  square = @square(port.stack) else return
  if port.stack.piles[square] > 0 and not port.has_agent { @lifted = square }
}

// Leaves the block where it was.
pub fn Hand.let_go(edit self) { @lifted = none }

// Returns the order that moves the block, if there's one in hand and it's over the floor.
pub fn Hand.set_down(edit self, port: Port) -> Order? {
  from = try @lifted.take()
  :move_block(port.town, from, try @square(port.stack))
}
