// Everything that the player owns, and what a month does to it.
import json { Json }
import ./calendar { Date }
import ./melting { Pounds }
import ./orders { Order, harvest, max_ships }
import ./port { Dollars, Port }
import ./ship { Ship }
import ./town { Town }

const starting_cash = 800

pub type Company {
  pub readonly ports: List<Port>,
  pub readonly ships: List<Ship>,
  pub readonly cash: Dollars,
  pub readonly takings: Dollars = 0,
  // The crews that have been on the pond this month.
  pub readonly crews_out: Int = 0,
  pub readonly cut: Pounds = 0,
  pub readonly melted: Pounds = 0,
}
  // Pounds cut equal pounds sold, melted and remaining.
  claim @cut == @ports.sum(port => port.market.bought) + @melted + ice_held(@ports, @ships)
  claim @ports.size == Town.all.size and @ships.size <= max_ships
  claim every i, port in @ports { Int(port.town) == i }

pub Company is Json

pub spec fn ice_held(ports: [Port], ships: [Ship]) -> Int {
  ports.sum(port => port.stack.weight()) + ships.sum(ship => ship.hold.weight())
}

pub fn Company.new() -> Company {
  claim every port in result.ports { port.town == :boston or port.market.demand == 0 }

  Company { ports: Town.all.map(town => Port(town)), ships: [Ship(:sloop)], cash: starting_cash }
}

pub fn Company.port(self, town: Town) -> read Port { @ports[Int(town)] }

pub fn Company.sold(self) -> Int { @ports.sum(port => port.market.bought) }

pub fn Company.remaining(self) -> Int {
  claim @cut == @sold() + @melted + result

  @ports.sum(port => port.stack.pounds()) + @ships.sum(ship => ship.hold.pounds())
}

pub fn Company.carry_out(edit self, order: Order, date: Date) {
  claim fails == (order.refusal(old self, date) is not none)
  claim if fails { identical(self, old self) } else { @cash == old @cash - order.cost(old self) }

  // Ice comes only from the pond, in winter, and no order melts any.
  claim @cut == old @cut or (order is :cut(_) and date.is_cutting_season())
  claim @melted == old @melted

  // No order sells ice, raises demand or saves a town's summer.
  claim every i, before in old @ports { has_same_custom(before, @ports[i]) }
  claim every i, before in old @ships { is_untouched_if_away(before, @ships[i]) }

  if order.refusal(self, date) is some(refusal) { fail refusal }
  @cash -= order.cost(self)
  match order {
    :cut(crews) => @cut_ice(crews, date)
    :restack(town, footprint) => @ports[Int(town)].restack(footprint)
    :move_block(town, from, to) => @ports[Int(town)].stack.move_block(from, to)
    :add_sawdust(town) => @ports[Int(town)].sawdust = @port(town).sawdust.thicker()
    :build(town) => @ports[Int(town)].enlarge()
    :set_pricing(town, pricing) => @ports[Int(town)].market.pricing = pricing
    :buy_ship(rig) => @ships.push(Ship(rig))
    :set_plan(ship, plan) => @ships[ship].plan = plan
    :sail(ship) => @ships[ship].load_and_sail(edit @ports[Int(Town.boston)].stack)
    :recall(ship) => @ships[ship].turn_for_home()
  }
}

// Nothing about the market has changed but the price that's asked.
pub spec fn has_same_custom(before: Port, after: Port) -> Bool {
  after.market.demand == before.market.demand
    and after.market.bought == before.market.bought
    and after.market.had_ice_this_summer == before.market.had_ice_this_summer
}

// A ship that has sailed still has the same cargo, in the same sawdust, for the same port.
pub spec fn is_untouched_if_away(before: Ship, after: Ship) -> Bool {
  before.leg == :docked or (after.hold == before.hold and after.voyage == before.voyage)
}

fn Company.cut_ice(edit self, crews: Int, date: Date) {
  pounds = harvest(self, date, crews)
  edit boston = @ports[Int(Town.boston)]
  stowed = boston.stack.stow(pounds, boston.footprint)
  @cut += stowed
  @crews_out += crews
}

pub fn Company.pass_month(edit self, date: Date) {
  claim @cut == old @cut

  // However the ships move it about, time never adds to the company's ice.
  claim ice_held(@ports, @ships) <= ice_held(old @ports, old @ships)

  // A town's demand rises only in a month when that town has bought ice.
  claim every i, before in old @ports { is_earned(before, @ports[i]) }
  claim every i, before in old @ports { has_traded_once(before, @ports[i], date) }
  claim every i, before in old @ports {
    @ports[i].market.follows_the_summer_rule(before.market, before.town, date.month)
  }

  @crews_out = 0
  for i in 0..@ports.size {
    outcome = @ports[i].pass_month(date)
    @melted += outcome.melted
    @takings += outcome.takings
    @cash += outcome.takings
  }

  for i in 0..@ships.size {
    melted = @ships[i].pass_month(date)
    @melted += melted
    @unload(i)
  }
}

pub spec fn has_traded_once(before: Port, after: Port, date: Date) -> Bool {
  after.market == before.after_month(date).market
}

pub spec fn is_earned(before: Port, after: Port) -> Bool {
  after.market.demand <= before.market.demand or after.market.bought > before.market.bought
}

// A ship in harbor lands all that fits, and turns for home once it's empty.
fn Company.unload(edit self, index: Int) {
  edit ship = @ships[index]
  town = ship.harbor() else return
  edit port = @ports[Int(town)]
  ship.hold.move_to(edit port.stack, ship.hold.pounds(), port.footprint)
  if ship.leg == :anchored and ship.hold.is_empty() { ship.turn_for_home() }
}
