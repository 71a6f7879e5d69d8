// Everything that the player owns, and what a month does to it.
import json { Json }
import ./calendar { Date }
import ./melting { Pounds }
import ./orders { Order, harvest, max_ships }
import ./port { Dollars, Port }
import ./ship { Ship }
import ./town { Town }

const starting_cash = 800

pub type Company {
  pub readonly ports: List<Port>,
  pub readonly ships: List<Ship>,
  pub readonly cash: Dollars,
  pub readonly takings: Dollars = 0,
  // The crews that have been on the pond this month.
  pub readonly crews_out: Int = 0,
  pub readonly cut: Pounds = 0,
  pub readonly melted: Pounds = 0,
}
  // Pounds cut equal pounds sold, melted and remaining.
  claim @cut == @ports.sum(port => port.market.bought) + @melted + ice_held(@ports, @ships)
  claim @ports.size == Town.all.size and @ships.size <= max_ships
  claim every i, port in @ports { Int(port.town) == i }

pub Company is Json

pub spec fn ice_held(ports: [Port], ships: [Ship]) -> Int {
  ports.sum(port => port.stack.weight()) + ships.sum(ship => ship.hold.weight())
}

pub fn Company.new() -> Company {
  claim every port in result.ports { port.town == :boston or port.market.demand == 0 }

  Company { ports: Town.all.map(town => Port(town)), ships: [Ship(:sloop)], cash: starting_cash }
}

pub fn Company.port(self, town: Town) -> read Port { @ports[Int(town)] }

pub fn Company.sold(self) -> Int { @ports.sum(port => port.market.bought) }

pub fn Company.remaining(self) -> Int {
  claim @cut == @sold() + @melted + result

  @ports.sum(port => port.stack.pounds()) + @ships.sum(ship => ship.hold.pounds())
}

pub fn Company.carry_out(edit self, order: Order, date: Date) {
  claim if fails { identical(self, old self) } else { @cash == old @cash - order.cost(old self) }

  // Ice comes only from the pond, in winter, and no order melts any.
  claim @cut == old @cut or (order is :cut(_) and date.is_cutting_season())
  claim @melted == old @melted

  // No order sells ice or raises demand.
  claim every i, before in old @ports { has_same_custom(before, @ports[i]) }

  if order.refusal(self, date) is some(refusal) { fail refusal }
  @cash -= order.cost(self)
  match order {
    :cut(crews) => @cut_ice(crews, date)
    :restack(town, footprint) => @ports[Int(town)].restack(footprint)
    :move_block(town, from, to) => @ports[Int(town)].stack.move_block(from, to)
    :add_sawdust(town) => @ports[Int(town)].sawdust = @port(town).sawdust.thicker()
    :build(town) => @ports[Int(town)].enlarge()
    :set_pricing(town, pricing) => @ports[Int(town)].market.pricing = pricing
    :buy_ship(rig) => @ships.push(Ship(rig))
    :set_plan(ship, plan) => @ships[ship].plan = plan
    :sail(ship) => @ships[ship].load_and_sail(edit @ports[Int(Town.boston)].stack)
    :recall(ship) => @ships[ship].turn_for_home()
  }
}

pub spec fn has_same_custom(before: Port, after: Port) -> Bool {
  after.market.demand == before.market.demand and after.market.bought == before.market.bought
}

fn Company.cut_ice(edit self, crews: Int, date: Date) {
  pounds = harvest(self, date, crews)
  edit boston = @ports[Int(Town.boston)]
  stowed = boston.stack.stow(pounds, boston.footprint)
  @cut += stowed
  @crews_out += crews
}

pub fn Company.pass_month(edit self, date: Date) {
  claim @cut == old @cut

  // However the ships move it about, time never adds to the company's ice.
  claim ice_held(@ports, @ships) <= ice_held(old @ports, old @ships)

  // A town's demand rises only in a month when that town has bought ice.
  claim every i, before in old @ports { is_earned(before, @ports[i]) }

  @crews_out = 0
  for i in 0..@ports.size {
    outcome = @ports[i].pass_month(date)
    @melted += outcome.melted
    @takings += outcome.takings
    @cash += outcome.takings
  }

  for i in 0..@ships.size {
    melted = @ships[i].pass_month(date)
    @melted += melted
    @unload(i)
  }
}

pub spec fn is_earned(before: Port, after: Port) -> Bool {
  after.market.demand <= before.market.demand or after.market.bought > before.market.bought
}

// A ship in harbor lands all that fits, and turns for home once it's empty.
fn Company.unload(edit self, index: Int) {
  edit ship = @ships[index]
  town = ship.harbor() else return
  edit port = @ports[Int(town)]
  ship.hold.move_to(edit port.stack, ship.hold.pounds(), port.footprint)
  if ship.leg == :anchored and ship.hold.is_empty() { ship.turn_for_home() }
}
