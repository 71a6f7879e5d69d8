// Everything that the player owns, and what a month does to it.
import json { Json }
import ./agent { is_only_minded, sawdust_worth, wage_due }
import ./calendar { Date }
import ./melting { Pounds }
import ./news { News }
import ./orders { Order, harvest, max_ships, trade_price }
import ./port { Dollars, Port }
import ./ship { Rig, Ship }
import ./town { Town }

const starting_cash = 800

pub type Company {
  pub readonly ports: List<Port>,
  pub readonly ships: List<Ship>,
  pub readonly cash: Dollars,
  pub readonly takings: Dollars = 0,
  // The crews that have been on the pond this month.
  pub readonly crews_out: Int = 0,
  pub readonly cut: Pounds = 0,
  pub readonly melted: Pounds = 0,
}
  // Pounds cut equal pounds sold, melted and remaining.
  claim @cut == @ports.sum(port => port.market.bought) + @melted + ice_held(@ports, @ships)
  claim @ports.size == Town.all.size and @ships.size <= max_ships
  claim every i, port in @ports { Int(port.town) == i }
  claim every port in @ports { port.stack.room == port.building.room }
  claim every ship in @ships { ship.hold.room == ship.rig.room }

pub Company is Json

pub spec fn ice_held(ports: [Port], ships: [Ship]) -> Int {
  ports.sum(port => port.stack.weight()) + ships.sum(ship => ship.hold.weight())
}

pub fn Company.new() -> Company {
  claim every port in result.ports { port.town == :boston or port.market.demand == 0 }

  Company { ports: Town.all.map(town => Port(town)), ships: [Ship(:sloop)], cash: starting_cash }
}

pub fn Company.port(self, town: Town) -> read Port { @ports[Int(town)] }

pub fn Company.sold(self) -> Int { @ports.sum(port => port.market.bought) }

pub fn Company.remaining(self) -> Int {
  claim @cut == @sold() + @melted + result

  @ports.sum(port => port.stack.pounds()) + @ships.sum(ship => ship.hold.pounds())
}

pub fn Company.carry_out(edit self, order: Order, date: Date) {
  claim fails == (order.refusal(old self, date) is not none)
  claim if fails { identical(self, old self) } else { @cash == old @cash - order.cost(old self) }
  claim @cash <= old @cash
  claim if succeeds { is_delivered(order, old self, self) }
  claim if succeeds and order is :sail(_) { has_paid_just_the_fares(old self, self) }
  claim if succeeds and order is :trade_ship(berth, rig) { is_traded(berth, rig, old self, self) }

  // Ice comes only from the pond, in winter, and no order melts any.
  claim @cut == old @cut or (order is :cut(_) and date.is_cutting_season())
  claim @melted == old @melted

  // No order sells ice, raises demand or saves a town's summer.
  claim every i, before in old @ports { has_same_custom(before, @ports[i]) }

  // No order reaches a cargo that has sailed, or gets ice to a far town without a voyage.
  claim every i, before in old @ships { is_untouched_if_away(before, @ships[i]) }
  claim every i, before in old @ports { has_same_ice_if_abroad(before, @ports[i]) }

  if order.refusal(self, date) is some(refusal) { fail refusal }
  @cash -= order.cost(self)
  match order {
    :cut(crews) => @cut_ice(crews, date)
    :restack(town, footprint) => @ports[Int(town)].restack(footprint)
    :move_block(town, from, to) => @ports[Int(town)].stack.move_block(from, to)
    :add_sawdust(town) => @ports[Int(town)].sawdust = @port(town).sawdust.thicker()
    :build(town) => @ports[Int(town)].enlarge()
    :set_pricing(town, pricing) => @ports[Int(town)].market.pricing = pricing
    :set_agent(town, is_hired) => @ports[Int(town)].has_agent = is_hired
    :buy_ship(rig) => @ships.push(Ship(rig))
    :trade_ship(ship, rig) => @ships[ship].trade_for(rig)
    :set_plan(ship, plan) => @ships[ship].plan = plan
    :sail(ship) => @ships[ship].load_and_sail(edit @ports[Int(Town.boston)].stack)
    :recall(ship) => @ships[ship].turn_for_home()
  }
}

// You get the ship, building, sawdust, price or agent that you ordered, and no other order changes
// them.
pub spec fn is_delivered(order: Order, before: Company, after: Company) -> Bool {
  rigs = before.ships.map(ship => ship.rig)
  after.ships.map(ship => ship.rig) == match order {
    :buy_ship(rig) => rigs + [rig]
    :trade_ship(berth, rig) => rigs[..berth] + [rig] + rigs[berth + 1..]
    else => rigs
  } and every i, port in before.ports { is_fitted_as_ordered(order, port, after.ports[i]) }
}

// The price is paid, and the ship in that berth is replaced. Nothing else has changed.
pub spec fn is_traded(berth: Int, rig: Rig, before: Company, after: Company) -> Bool {
  after == Company { ..before, ships: after.ships, cash: after.cash }
    and trade_price(before.ships[berth].rig, rig) == before.cash - after.cash
    and after.ships.size == before.ships.size
    and after.ships[berth].is_successor_of(before.ships[berth], rig)
    and every i, ship in before.ships { i == berth or after.ships[i] == ship }
}

spec fn is_fitted_as_ordered(order: Order, before: Port, after: Port) -> Bool {
  town = before.town
  Int(after.building) == Int(before.building) + (if order == :build(town) { 1 } else { 0 })
    and after.sawdust.layers
      == before.sawdust.layers + (if order == :add_sawdust(town) { 1 } else { 0 })
    and after.market.pricing == match order {
      :set_pricing(named, pricing) if named == town => pricing
      else => before.market.pricing
    }
    and after.has_agent == match order {
      :set_agent(named, is_hired) if named == town => is_hired
      else => before.has_agent
    }
}

// The cash has fallen by just what's due for the ships that have sailed meanwhile.
pub spec fn has_paid_just_the_fares(before: Company, after: Company) -> Bool {
  before.cash - after.cash
    == after.ships.sum(ship => ship.fare_due()) - before.ships.sum(ship => ship.fare_due())
}

// Nothing about the market has changed but the price that's asked.
pub spec fn has_same_custom(before: Port, after: Port) -> Bool {
  after.market.demand == before.market.demand
    and after.market.bought == before.market.bought
    and after.market.had_ice_this_summer == before.market.had_ice_this_summer
}

// A ship that had sailed is still away, with the same cargo, sawdust and destination.
pub spec fn is_untouched_if_away(before: Ship, after: Ship) -> Bool {
  before.leg == :docked
    or (after.leg != :docked and after.hold == before.hold and after.voyage == before.voyage)
}

pub spec fn has_same_ice_if_abroad(before: Port, after: Port) -> Bool {
  before.town == :boston or after.stack.weight() == before.stack.weight()
}

fn Company.cut_ice(edit self, crews: Int, date: Date) {
  pounds = harvest(self, date, crews)
  edit boston = @ports[Int(Town.boston)]
  stowed = boston.stack.stow(pounds, boston.footprint)
  @cut += stowed
  @crews_out += crews
}

// Standing orders are followed as the month ends, so that there's time to cut ice or change them.
// Such a ship waits for its whole cargo, and stays home if that would be too late to sell.
pub fn Company.repeat_voyages(edit self, date: Date) -> List<News> {
  claim every i, before in old @ports { has_same_custom(before, @ports[i]) }
  claim every i, before in old @ports { has_same_ice_if_abroad(before, @ports[i]) }
  claim every i, before in old @ships { is_untouched_if_away(before, @ships[i]) }
  claim every i, before in old @ships {
    if before.plan.is_too_late(date) { @ships[i] == before }
  }

  claim ice_held(@ports, @ships) == ice_held(old @ports, old @ships)
  claim has_paid_just_the_fares(old self, self)
  claim every i, before in old @ports { @ports[i] == Port { ..before, stack: @ports[i].stack } }

  claim every item in result { item.fits_a_fleet_of(@ships.size) }

  var delays = List<News>()
  for i in 0..@ships.size {
    ship = @ships[i]
    if ship.leg != :docked or not ship.plan.repeats or ship.plan.is_too_late(date) { continue }
    if ship.pounds_to_load() > @port(:boston).stack.pounds() { continue }
    @carry_out(:sail(i), date) catch _ { delays.push(:unpaid(i)) }
  }

  delays
}

// Agents work in the order of the tabs, so the nearer towns have the first call on the money.
pub fn Company.let_agents_work(edit self, date: Date) {
  claim is_agents_work(old self, self)

  for i in 0..@ports.size {
    invariant every j in 0..i { is_only_minded((old @ports)[j], @ports[j]) }
    invariant every j in i..@ports.size { @ports[j] == (old @ports)[j] }
    invariant (old @cash) - @cash
      == @ports[..i].sum(wage_due) + @ports.sum(sawdust_worth) - (old @ports).sum(sawdust_worth)

    spent = agent.work(edit @ports[i], @cash, date)
    @cash -= spent
  }
}

// Agents have minded their own towns, and taken just their wages and the price of their sawdust,
// but none of the last $25. They've changed nothing else.
pub spec fn is_agents_work(before: Company, after: Company) -> Bool {
  after == Company { ..before, ports: after.ports, cash: after.cash }
    and ice_held(after.ports, after.ships) == ice_held(before.ports, before.ships)
    and after.cash >= min(before.cash, 25)
    and before.cash - after.cash
      == after.ports.sum(wage_due)
        + after.ports.sum(sawdust_worth)
        - before.ports.sum(sawdust_worth)
    and every i, port in before.ports { is_only_minded(port, after.ports[i]) }
}

pub fn Company.pass_month(edit self, date: Date) {
  claim @cut == old @cut and @ships.size == old @ships.size
  claim @cash - old @cash == @takings - old @takings

  // Each port trades and melts once, and each ship melts and moves once, before any ice is landed.
  claim every i, port in old @ports {
    is_port_after_landings(port.after_month(date), @ports[i], old @ships)
  }

  claim every i, ship in old @ships { is_ship_after_landings(ship.after_month(date), @ships[i]) }

  // Time changes no plan, and takes no ship out of Boston.
  claim every i, ship in old @ships {
    @ships[i].plan == ship.plan and (ship.leg != :docked or @ships[i].leg == :docked)
  }

  // However the ships move it about, time never adds to the company's ice.
  claim ice_held(@ports, @ships) <= ice_held(old @ports, old @ships)

  // A town's demand rises only in a month when that town has bought ice.
  claim every i, before in old @ports { is_earned(before, @ports[i]) }
  claim every i, before in old @ports {
    @ports[i].market.follows_the_summer_rule(before.market, before.town, date.month)
  }

  @crews_out = 0
  for i in 0..@ports.size {
    invariant every j, port in old @ports {
      @ports[j] == if j < i { port.after_month(date) } else { port }
    }

    invariant every j in 0..i {
      @ports[j].market.follows_the_summer_rule(
        (old @ports)[j].market,
        (old @ports)[j].town,
        date.month,
      )
    }

    outcome = @ports[i].pass_month(date)
    @melted += outcome.melted
    @takings += outcome.takings
    @cash += outcome.takings
  }

  spec traded = @ports
  for i in 0..@ships.size {
    invariant @ships.size == old @ships.size
    invariant every j, port in traded { @ports[j].market == port.market }
    invariant every j, port in traded { is_port_after_landings(port, @ports[j], old @ships) }
    invariant every j in 0..i {
      is_ship_after_landings((old @ships)[j].after_month(date), @ships[j])
    }

    invariant every j in i..@ships.size { @ships[j] == (old @ships)[j] }

    melted = @ships[i].pass_month(date)
    prove @ships[i] == (old @ships)[i].after_month(date)
    prove if @ships[i].harbor() is some(town) { (old @ships)[i].is_due_at(town) }
    @melted += melted
    @unload(i)
  }
}

// A port is as it was, unless one of those ships was due there and has added to its store.
pub spec fn is_port_after_landings(before: Port, after: Port, ships: [Ship]) -> Bool {
  has_only_gained_ice(before, after)
    and (after == before or any ship in ships { ship.is_due_at(before.town) })
}

spec fn has_only_gained_ice(before: Port, after: Port) -> Bool {
  after == Port { ..before, stack: after.stack } and after.stack.weight() >= before.stack.weight()
}

// A ship is as it was, unless it's in harbor, and it has taken no ice aboard.
pub spec fn is_ship_after_landings(before: Ship, after: Ship) -> Bool {
  after.hold.weight() <= before.hold.weight() and (after == before or before.harbor() is not none)
}

pub spec fn is_earned(before: Port, after: Port) -> Bool {
  after.market.demand <= before.market.demand or after.market.bought > before.market.bought
}

// A ship in harbor lands all that fits, and turns for home once it's empty.
fn Company.unload(edit self, index: Int) {
  spec harbor = (old @ships)[index].harbor()
  claim every i, port in old @ports {
    if harbor == port.town { has_only_gained_ice(port, @ports[i]) } else { @ports[i] == port }
  }

  claim is_ship_after_landings((old @ships)[index], @ships[index]) and @melted == old @melted
  claim @ships.size == old @ships.size
    and every i, ship in old @ships { i == index or @ships[i] == ship }

  edit ship = @ships[index]
  town = ship.harbor() else return
  edit port = @ports[Int(town)]
  ship.hold.move_to(edit port.stack, ship.hold.pounds(), port.footprint)
  if ship.leg == :anchored and ship.hold.is_empty() { ship.turn_for_home() }
}
