// All that the player can do, what it costs, and when it's refused.
import ./calendar { Date }
import ./company { Company, ice_held }
import ./market { Pricing }
import ./room { Footprint }
import ./ship { Plan, Rig, Ship }
import ./stack { block_pounds }
import ./town { Town }

pub const crew_wages = 25
pub const agents_wage = 10
pub const max_ships = 6

// A ship is named by its place in the fleet.
pub type Order =
  | cut(crews: Int)
  | restack(Town, Footprint)
  | move_block(town: Town, from: Int, to: Int)
  | add_sawdust(Town)
  | build(Town)
  | set_pricing(Town, Pricing)
  | set_agent(Town, Bool)
  | buy_ship(Rig)
  | trade_ship(Int, Rig)
  | set_plan(Int, Plan)
  | sail(Int)
  | recall(Int)

pub table Refusal | reason: Str {
  no_money        | "You can't afford that."
  last_wages      | "With no ice, you must keep a crew's wages."
  thawed          | "The pond only bears in January and February."
  pond_is_cut     | "The pond has no more ice this month."
  store_is_full   | "There's no room for more ice."
  no_ice          | "There's no ice in Boston to load."
  fleet_is_full   | "Your wharf has no berth for another ship."
  left_to_agent   | "Your agent here sets the price and stacks the ice."
  game_is_over    | "The books are closed."
  impossible      | "That can't be done now."
}

// How many more crews would have both ice to cut and somewhere to put it.
pub fn crews_available(company: Company, date: Date) -> Int {
  if not date.is_cutting_season() { return 0 }
  to_fill = company.port(:boston).stack.space().ceil_div(date.winter.blocks_per_crew * block_pounds)
  min(date.winter.crews - company.crews_out, to_fill)
}

pub fn harvest(company: Company, date: Date, crews: Int) -> Int {
  min(crews * date.winter.blocks_per_crew * block_pounds, company.port(:boston).stack.space())
}

pub fn Order.cost(self, company: Company) -> Int {
  match self {
    :cut(crews) => crews * crew_wages
    :add_sawdust(town) => company.port(town).cost_of_sawdust()
    :build(town) => company.port(town).building.next()?.cost else 0
    :buy_ship(rig) => rig.cost
    :trade_ship(ship, rig) => rig.cost - company.ships[ship].rig.cost / 2
    :sail(ship) => company.ships[ship].fare(company.port(:boston).stack)
    :restack(_, _) | :move_block(_, _, _) | :set_pricing(_, _) | :set_plan(_, _) | :recall(_) => 0
    :set_agent(_, _) => 0
  }
}

// The only trade-ins that there are, and their prices.
pub spec fn trade_in_price(from: Rig, to: Rig) -> Int? {
  match (from, to) {
    (:sloop, :brig) => 1000
    (:sloop, :clipper) => 3300
    (:brig, :clipper) => 2900
    else => none
  }
}

// A trade-in needs only a ship in Boston and the money, however full the wharf is.
spec fn is_trade_in_allowed(company: Company, berth: Int, rig: Rig) -> Bool {
  ship = company.ships.get(berth) else return false
  price = trade_in_price(ship.rig, rig) else return false
  must_keep = if ice_held(company.ports, company.ships) == 0 { 25 } else { 0 }
  ship.leg == :docked and company.cash - price >= must_keep
}

pub fn Order.refusal(self, company: Company, date: Date) -> Refusal? {
  // Wages are only held back from a company that would have under $25 and no ice.
  claim if result == :last_wages {
    company.cash - @cost(company) < 25
      and ice_held(company.ports, company.ships) == 0
      and self is not :cut(_)
  }

  // An agent's town takes no order for its price, stacking or blocks, and he blocks nothing else.
  claim (result == :left_to_agent) == match self {
    :set_pricing(town, _) | :restack(town, _) | :move_block(town, _, _) =>
      company.port(town).has_agent
    else => false
  }

  claim if self is :trade_ship(berth, rig) {
    (result is none) == is_trade_in_allowed(company, berth, rig)
  }

  if @is_left_to_agent(company) { return :left_to_agent }
  if not @makes_sense(company) { return :impossible }
  store = company.port(:boston).stack
  match self {
    :cut(_) if not date.is_cutting_season() => :thawed
    :cut(crews) if crews > date.winter.crews - company.crews_out => :pond_is_cut
    :cut(crews) if crews > crews_available(company, date) => :store_is_full
    :buy_ship(_) if company.ships.size >= max_ships => :fleet_is_full
    :sail(ship) if store.is_empty() and company.ships[ship].hold.is_empty() => :no_ice
    _ if @cost(company) > company.cash => :no_money
    _ if @would_ruin(company) => :last_wages
    else => none
  }
}

fn Order.is_left_to_agent(self, company: Company) -> Bool {
  match self {
    :restack(town, _) | :move_block(town, _, _) | :set_pricing(town, _) =>
      company.port(town).has_agent
    else => false
  }
}

// Crews bring in ice, so they can be paid with the last dollar. No other order changes the ice.
fn Order.would_ruin(self, company: Company) -> Bool {
  self is not :cut(_) and company.cash - @cost(company) < crew_wages and company.remaining() == 0
}

fn Order.makes_sense(self, company: Company) -> Bool {
  match self {
    :cut(crews) => crews > 0
    :restack(town, footprint) => company.port(town).stack.room.fits(footprint)
    :move_block(town, from, to) => company.port(town).stack.can_move_block(from, to)
    :add_sawdust(town) => company.port(town).takes_sawdust()
    :build(town) => company.port(town).building.next() is not none
    :set_pricing(_, _) | :set_agent(_, _) | :buy_ship(_) => true
    :trade_ship(ship, rig) => company.ships.get(ship)?.can_trade_for(rig) else false
    :set_plan(ship, plan) => plan.tons <= (company.ships.get(ship)?.rig.room.blocks() else 0)
    :sail(ship) => company.ships.get(ship)?.leg == :docked
    :recall(ship) => company.ships.get(ship)?.leg == :anchored
  }
}
