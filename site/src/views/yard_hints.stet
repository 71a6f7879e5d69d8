// What the yard shows of the player's hand, and what it says can be done next.
import ../pictures/tongs { Tongs }
import ../rules/orders { Refusal }
import ../rules/port { Port }
import ./hand { Hand }

pub fn tongs_for(hand: Hand, port: Port) -> Tongs? {
  square = try hand.square(port.stack)
  if hand.lifted is some(from) and from != square and not port.has_agent {
    return :carrying(from, square)
  }

  // The keys' cursor always shows, but the pointer marks no bare floor.
  if port.stack.piles[square] == 0 and not hand.follows_the_keys() { return none }
  :over_pile(square, hint_for(hand, port))
}

fn hint_for(hand: Hand, port: Port) -> Text {
  if port.has_agent { return Refusal.left_to_agent.reason }
  if not hand.follows_the_keys() { return "Drag to move a block." }
  if hand.lifted is none { return "Arrows choose a pile, and Enter lifts a block." }
  "Arrows carry the block, and Enter sets it down."
}
