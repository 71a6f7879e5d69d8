// An agent's month in the town that he minds.
import ./calendar { Date, final_month }
import ./company { has_same_demand_and_sales }
import ./market { Pricing }
import ./orders { agents_wage, crew_wages }
import ./port { Dollars, Port }
import ./stack { block_pounds }

// Lets the town's agent work, if it has one. Returns what he takes from that cash.
pub fn work(edit port: Port, cash: Dollars, date: Date) -> Dollars {
  claim is_only_minded(old port, port)
  claim result == 0 or cash - result >= 25
  claim result == wage_due(port) + sawdust_worth(port) - sawdust_worth(old port)

  // He quits just when there's work, and his wage would leave under $25. He then does nothing.
  spec has_work = (old port).has_agent and (old port).stack.weight() > 0
  claim if has_work and cash < 35 {
    port == Port { ..old port, has_agent: false }
  } else {
    port.has_agent == (old port).has_agent
  }

  // He asks the price that the demand calls for. He only closes to keep a reserve for a habit, in a
  // mild year, so he never keeps a summer's customers from their ice.
  claim if has_work and cash >= 35 {
    (demand, possible) = (port.market.demand, port.town.appetite * 2000)
    month = date.month % 12
    match port.market.pricing {
      :dear => 3 * demand > 2 * possible
      :fair => 3 * demand <= 2 * possible and 2 * demand > possible
      :samples => 2 * demand <= possible
      :closed => date.winter == :mild
        and demand > 0
        and not port.town.is_summer(date.month)
        and if port.town == :rio { 2 <= month <= 10 } else { month <= 4 }
    }
  }

  if not port.has_agent or port.stack.is_empty() { return 0 }
  if cash - agents_wage < crew_wages {
    port.has_agent = false
    return 0
  }

  spent = pack(edit port, cash - agents_wage, date)
  restack(edit port)
  port.market.pricing = usual_pricing(port)
  if needs_a_reserve(port, date) { port.market.pricing = :closed }
  agents_wage + spent
}

// Nothing has changed but an agent's sawdust, stacking and price, or that he has quit. A town that
// has no agent or no ice is just as it was.
pub spec fn is_only_minded(before: Port, after: Port) -> Bool {
  if not before.has_agent or before.stack.weight() == 0 { return after == before }
  after.town == before.town
    and after.building == before.building
    and after.stack.room == before.stack.room
    and after.stack.weight() == before.stack.weight()
    and after.sawdust.layers >= before.sawdust.layers
    and has_same_demand_and_sales(before, after)
}

// What an agent who has just had his turn should have been paid.
pub spec fn wage_due(port: Port) -> Int {
  if port.has_agent and port.stack.weight() > 0 { 10 } else { 0 }
}

pub spec fn sawdust_worth(port: Port) -> Int { port.sawdust.layers * port.cost_of_sawdust() }

// Returns what the sawdust cost.
fn pack(edit port: Port, cash: Dollars, date: Date) -> Dollars {
  claim port == Port { ..old port, sawdust: port.sawdust }
  claim result == sawdust_worth(port) - sawdust_worth(old port)
  claim result == 0 or cash - result >= 25

  // He buries 20 tons or more if he can afford to, but not on a quay or in December 1815.
  claim if port.stack.weight() < 40_000 or port.building == :quay or date.month >= 119 {
    port.sawdust == (old port).sawdust
  } else {
    port.sawdust == :buried or cash - result - port.cost_of_sawdust() < 25
  }

  if not port.is_worth_packing() or date.month >= final_month { return 0 }
  var spent = 0
  while port.takes_sawdust() and cash - spent - port.cost_of_sawdust() >= crew_wages {
    spent += port.cost_of_sawdust()
    port.sawdust = port.sawdust.thicker()
  }

  spent
}

fn restack(edit port: Port) {
  // The ice is left as it lies, unless he can hide some of its faces.
  claim port == old port or port.stack.exposed_faces() < (old port).stack.exposed_faces()

  var restacked = copy port
  restacked.restack(port.stack.best_footprint())
  if restacked.stack.exposed_faces() < port.stack.exposed_faces() { port = restacked }
}

fn usual_pricing(port: Port) -> Pricing {
  (demand, possible) = (port.market.demand, port.town.appetite * block_pounds)
  if demand * 3 > possible * 2 { return :dear }
  if demand * 2 > possible { :fair } else { :samples }
}

// Whether this month's sales, at the port's price, would cost a mild year's summer its last ice.
fn needs_a_reserve(port: Port, date: Date) -> Bool {
  if date.winter != :mild or port.market.demand == 0 { return false }

  // The reserve is for a summer that begins later this year.
  summer = port.town.end_of_summer(date.month) - 2
  if summer <= date.month or summer / 12 != date.month / 12 { return false }
  lasts_closed(port, date, summer)
    and not lasts_closed(port.after_month(date), Date { ..date, month: date.month + 1 }, summer)
}

// Whether there would be ice as that month begins, if the stall stayed Closed and no ship came.
fn lasts_closed(take port: Port, from: Date, until: Int) -> Bool {
  port.market.pricing = :closed
  for month in from.month..until { _ = port.pass_month(Date { ..from, month }) }
  not port.stack.is_empty()
}
