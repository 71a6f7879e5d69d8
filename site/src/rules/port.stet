// What the company has in one town: a place to keep ice, and a market to sell it in.
import json { Json }
import ./calendar { Date }
import ./market { Market }
import ./melting { Pounds, Sawdust }
import ./room { Footprint, Room }
import ./stack { Stack, block_pounds }
import ./town { Town }

const least_worth_packing = 20 * block_pounds

pub type Dollars = Int where it >= 0

pub table Building | label: Str  | room: Room                                | cost: Int {
  quay             | "open quay" | Room { length: 6, width: 5, height: 2 }   | 0
  shed             | "shed"      | Room { length: 6, width: 6, height: 4 }   | 200
  icehouse         | "icehouse"  | Room { length: 9, width: 9, height: 5 }   | 900
  vault            | "vault"     | Room { length: 12, width: 12, height: 8 } | 3000
}

pub Building is Json

pub fn Building.next(self) -> Building? { Building.all.get(Int(self) + 1) }

pub data Port {
  town: Town,
  building: Building,
  stack: Stack,
  footprint: Footprint,
  sawdust: Sawdust = :bare,
  market: Market,
  has_agent: Bool = false,
}

pub Port is Json

// What one month did in a port.
pub data Outcome { sold: Pounds, takings: Dollars, melted: Pounds }

pub fn Port.new(town: Town) -> Port {
  claim result.stack.weight() == 0 and result.market.bought == 0 and result.town == town

  building: Building = if town == :boston { :icehouse } else { :quay }
  Port {
    town,
    building,
    stack: Stack(building.room),
    footprint: building.room.whole_floor(),
    market: Market(town),
  }
}

pub fn Port.cost_of_sawdust(self) -> Int { @building.room.squares() / 3 }

// Sawdust would blow off an open quay.
pub fn Port.takes_sawdust(self) -> Bool { @building != :quay and @sawdust != :buried }

// A few blocks aren't worth the trouble of keeping, to an agent or to the clerk.
pub fn Port.is_worth_packing(self) -> Bool { @stack.pounds() >= least_worth_packing }

pub fn Port.restack(edit self, footprint: Footprint) {
  @footprint = footprint
  @stack.restack(footprint)
}

pub fn Port.enlarge(edit self) {
  claim @stack.weight() == old @stack.weight()
  claim @market == old @market and @town == old @town

  building = @building.next() else return

  // allow(slow-guard): it adds up one floor's piles, a few times in a game.
  @stack.move_into(building.room, @footprint)
  @building = building
}

// The town buys what it wants, and the rest stands in the month's air.
pub fn Port.pass_month(edit self, date: Date) -> Outcome {
  claim @stack.weight() == old @stack.weight() - result.sold - result.melted
  claim @market.bought == old @market.bought + result.sold and @town == old @town
  claim if @market.demand > old @market.demand { result.sold > 0 }

  // The town buys all that it wants or all that's here, and its market records just that, once.
  claim result.sold == min(old @market.wanted(@town, date), old @stack.weight())
  claim @market == (old @market).after_sales(@town, date, result.sold)
  claim @market.follows_the_summer_rule(old @market, @town, date.month)

  // What isn't sold melts in this town's air on this date, under this store's sawdust.
  claim @stack.is_left_of(unsold(old @stack, result.sold), @town.degrees(date), old @sawdust)
  claim @sawdust.layers
    == if date.month % 12 == 11 { max(0, old @sawdust.layers - 1) } else { old @sawdust.layers }

  sold = @stack.take_out(@market.wanted(@town, date))
  takings = sold * @market.pricing.price(@town, date) / block_pounds
  @market.record_sales(@town, date, sold)
  melted = @stack.melt(@town.degrees(date), @sawdust)

  // Wet sawdust rots, at a layer a year.
  if date.month % 12 == 11 { @sawdust = @sawdust.thinner() }
  Outcome { sold, takings, melted }
}

// A claim can't call `take_out`, which edits, so it calls this.
fn unsold(take stack: Stack, sold: Pounds) -> Stack {
  _ = stack.take_out(sold)
  stack
}

// A claim can't call `pass_month`, which edits, so it calls this.
pub fn Port.after_month(take self, date: Date) -> Port {
  _ = @pass_month(date)
  self
}

pub fn Port.forecast(self, date: Date) -> Outcome {
  claim @after_month(date).market.bought == @market.bought + result.sold
  claim @after_month(date).stack.weight() == @stack.weight() - result.sold - result.melted

  var trial = copy self
  trial.pass_month(date)
}

// What a month at that temperature would melt, if none were sold.
pub fn Port.melt_at(self, degrees: Int) -> Pounds {
  var trial = copy @stack
  trial.melt(degrees, @sawdust)
}
