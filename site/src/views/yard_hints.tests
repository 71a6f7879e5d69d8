import ../helpers { front_corner, on_middle_pile }
import ../rules/game { Game }
import ../rules/room { Footprint }
import ../rules/setups { after }

// Boston's icehouse has 20 blocks on its four squares 30, 31, 39 and 40, and 40 is the middle one.
fn boston(has_agent: Bool = false) -> Port {
  footprint = Footprint { length: 2, width: 2 }
  game = after(Game(1), [:restack(:boston, footprint), :cut(1), :set_agent(:boston, has_agent)])
  game.company.port(:boston)
}

test "the pointer marks a pile but no bare floor, unless it carries a block there" {
  port = boston()
  var hand = Hand()
  expect tongs_for(hand, port) is none
  hand.point_at(front_corner)
  expect tongs_for(hand, port) is none
  hand.point_at(on_middle_pile(5))
  hand.lift(port)
  expect tongs_for(hand, port) == :over_pile(40, "Drag to move a block.")
  hand.point_at(front_corner)
  expect tongs_for(hand, port) == :carrying(40, 80)
  hand.lose_pointer()
  expect tongs_for(hand, port) is none
}

test "the keys' cursor shows on any square, and says what Enter will do" {
  port = boston()
  choose = "Arrows choose a pile, and Enter lifts a block."
  var hand = Hand()
  hand.move_cursor(port.stack.room, 0, 0)
  expect tongs_for(hand, port) == :over_pile(40, choose)
  hand.lift(port)
  expect tongs_for(hand, port) == :over_pile(40, "Arrows carry the block, and Enter sets it down.")
  hand.move_cursor(port.stack.room, 1, 0)
  expect tongs_for(hand, port) == :carrying(40, 41)
  hand.let_go()
  expect tongs_for(hand, port) == :over_pile(41, choose)
  hand.lose_focus()
  expect tongs_for(hand, port) is none
}

test "in an agent's town, the hint says that the ice is his to stack" {
  port = boston(has_agent: true)
  reason = "Your agent here sets the price and stacks the ice."
  var hand = Hand()
  hand.point_at(on_middle_pile(5))
  hand.lift(port)
  expect tongs_for(hand, port) == :over_pile(40, reason)
  hand.point_at(front_corner)
  expect tongs_for(hand, port) is none
  hand.move_cursor(port.stack.room, 1, 0)
  expect tongs_for(hand, port) == :over_pile(41, reason)
}
