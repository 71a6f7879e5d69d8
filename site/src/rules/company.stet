// Everything that the player owns, and what a month does to it.
import json { Json }
import ./agent { is_only_minded, sawdust_worth, wage_due }
import ./calendar { Date }
import ./melting { Pounds }
import ./news { News }
import ./orders { Order, harvest, max_ships, trade_in_price }
import ./port { Dollars, Port }
import ./ship { Rig, Ship }
import ./town { Town }

part company_specs

const starting_cash = 800

pub type Company {
  pub readonly ports: List<Port>,
  pub readonly ships: List<Ship>,
  pub readonly cash: Dollars,
  pub readonly takings: Dollars = 0,
  // The crews that have been on the pond this month.
  pub readonly crews_out: Int = 0,
  pub readonly cut: Pounds = 0,
  pub readonly melted: Pounds = 0,
}
  // Pounds cut equal pounds sold, melted and remaining.
  claim @cut == @ports.sum(port => port.market.bought) + @melted + ice_held(@ports, @ships)
  claim @ports.size == Town.all.size and @ships.size <= max_ships
  claim every i, port in @ports { Int(port.town) == i }
  claim every port in @ports { port.stack.room == port.building.room }
  claim every ship in @ships { ship.hold.room == ship.rig.room }

pub Company is Json

pub spec fn ice_held(ports: [Port], ships: [Ship]) -> Int {
  ports.sum(port => port.stack.weight()) + ships.sum(ship => ship.hold.weight())
}

pub fn Company.new() -> Company {
  claim every port in result.ports { port.town == :boston or port.market.demand == 0 }

  Company { ports: Town.all.map(town => Port(town)), ships: [Ship(:sloop)], cash: starting_cash }
}

pub fn Company.port(self, town: Town) -> read Port { @ports[Int(town)] }

pub fn Company.sold(self) -> Int { @ports.sum(port => port.market.bought) }

pub fn Company.remaining(self) -> Int {
  claim @cut == @sold() + @melted + result

  @ports.sum(port => port.stack.pounds()) + @ships.sum(ship => ship.hold.pounds())
}

pub fn Company.carry_out(edit self, order: Order, date: Date) {
  claim fails == (order.refusal(old self, date) is not none)
  claim if fails { identical(self, old self) } else { @cash == old @cash - order.cost(old self) }
  claim @cash <= old @cash
  claim if succeeds { has_what_was_ordered(order, old self, self) }
  claim if succeeds and order is :sail(_) { has_paid_just_the_fares(old self, self) }
  claim if succeeds and order is :trade_ship(berth, rig) {
    is_traded_in(berth, rig, old self, self)
  }

  // Ice comes only from the pond, in winter, and no order melts any.
  claim @cut == old @cut or (order is :cut(_) and date.is_cutting_season())
  claim @melted == old @melted

  // No order sells ice, raises demand or saves a town's summer.
  claim every i, before in old @ports { has_same_demand_and_sales(before, @ports[i]) }

  // No order reaches a cargo that has sailed, or gets ice to a far town without a voyage.
  claim every i, before in old @ships { is_untouched_if_away(before, @ships[i]) }
  claim every i, before in old @ports { has_same_ice_if_abroad(before, @ports[i]) }

  if order.refusal(self, date) is some(refusal) { fail refusal }
  @cash -= order.cost(self)
  match order {
    :cut(crews) => @cut_ice(crews, date)
    :restack(town, footprint) => @ports[Int(town)].restack(footprint)
    :move_block(town, from, to) => @ports[Int(town)].stack.move_block(from, to)
    :add_sawdust(town) => @ports[Int(town)].sawdust = @port(town).sawdust.thicker()
    :build(town) => @ports[Int(town)].enlarge()
    :set_pricing(town, pricing) => @ports[Int(town)].market.pricing = pricing
    :set_agent(town, is_hired) => @ports[Int(town)].has_agent = is_hired
    :buy_ship(rig) => @ships.push(Ship(rig))
    :trade_ship(ship, rig) => @ships[ship].trade_for(rig)
    :set_plan(ship, plan) => @ships[ship].plan = plan
    :sail(ship) => @ships[ship].load_and_sail(edit @ports[Int(Town.boston)].stack)
    :recall(ship) => @ships[ship].turn_for_home()
  }
}

fn Company.cut_ice(edit self, crews: Int, date: Date) {
  pounds = harvest(self, date, crews)
  edit boston = @ports[Int(Town.boston)]
  stowed = boston.stack.stow(pounds, boston.footprint)
  @cut += stowed
  @crews_out += crews
}

// Standing orders are followed as the month ends, so that there's time to cut ice or change them.
// Such a ship waits for its whole cargo, and stays home if that would be too late to sell.
pub fn Company.repeat_voyages(edit self, date: Date) -> List<News> {
  claim every i, before in old @ports { has_same_demand_and_sales(before, @ports[i]) }
  claim every i, before in old @ports { has_same_ice_if_abroad(before, @ports[i]) }
  claim every i, before in old @ships { is_untouched_if_away(before, @ships[i]) }
  claim every i, before in old @ships {
    if before.plan.is_too_late(date) { @ships[i] == before }
  }

  claim ice_held(@ports, @ships) == ice_held(old @ports, old @ships)
  claim has_paid_just_the_fares(old self, self)
  claim every i, before in old @ports { @ports[i] == Port { ..before, stack: @ports[i].stack } }

  claim every item in result { item.fits_a_fleet_of(@ships.size) }

  var delays = List<News>()
  for i in 0..@ships.size {
    ship = @ships[i]
    if ship.leg != :docked or not ship.plan.repeats or ship.plan.is_too_late(date) { continue }
    if ship.pounds_to_load() > @port(:boston).stack.pounds() { continue }
    @carry_out(:sail(i), date) catch _ { delays.push(:unpaid(i)) }
  }

  delays
}

// Agents work in the order of the tabs, so the nearer towns have the first call on the money.
pub fn Company.let_agents_work(edit self, date: Date) {
  claim is_agents_work(old self, self)

  for i in 0..@ports.size {
    invariant every j in 0..i { is_only_minded((old @ports)[j], @ports[j]) }
    invariant every j in i..@ports.size { @ports[j] == (old @ports)[j] }
    invariant (old @cash) - @cash
      == @ports[..i].sum(wage_due) + @ports.sum(sawdust_worth) - (old @ports).sum(sawdust_worth)

    spent = agent.work(edit @ports[i], @cash, date)
    @cash -= spent
  }
}

// The rest of a month, once ships on Repeat have loaded and agents have worked.
pub fn Company.sell_melt_and_land(edit self, date: Date) {
  claim @cut == old @cut and @ships.size == old @ships.size
  claim @cash - old @cash == @takings - old @takings

  // Each port sells and melts once, and each ship melts and moves once, before any ice is landed.
  claim every i, port in old @ports {
    is_port_after_landings(port.after_month(date), @ports[i], old @ships)
  }

  claim every i, ship in old @ships { is_ship_after_landings(ship.after_month(date), @ships[i]) }

  // Time changes no plan, and takes no ship out of Boston.
  claim every i, ship in old @ships {
    @ships[i].plan == ship.plan and (ship.leg != :docked or @ships[i].leg == :docked)
  }

  // However the ships move it about, time never adds to the company's ice.
  claim ice_held(@ports, @ships) <= ice_held(old @ports, old @ships)

  // Only sales raise a demand, and only a summer without them breaks a habit.
  claim every i, before in old @ports { has_bought_if_demand_rose(before, @ports[i]) }
  claim every i, before in old @ports {
    @ports[i].market.follows_the_summer_rule(before.market, before.town, date.month)
  }

  @crews_out = 0
  for i in 0..@ports.size {
    invariant every j, port in old @ports {
      @ports[j] == if j < i { port.after_month(date) } else { port }
    }

    invariant every j in 0..i {
      @ports[j].market.follows_the_summer_rule(
        (old @ports)[j].market,
        (old @ports)[j].town,
        date.month,
      )
    }

    outcome = @ports[i].pass_month(date)
    @melted += outcome.melted
    @takings += outcome.takings
    @cash += outcome.takings
  }

  spec before_landings = @ports
  for i in 0..@ships.size {
    invariant @ships.size == old @ships.size
    invariant every j, port in before_landings { @ports[j].market == port.market }
    invariant every j, port in before_landings {
      is_port_after_landings(port, @ports[j], old @ships)
    }

    invariant every j in 0..i {
      is_ship_after_landings((old @ships)[j].after_month(date), @ships[j])
    }

    invariant every j in i..@ships.size { @ships[j] == (old @ships)[j] }

    melted = @ships[i].pass_month(date)
    prove @ships[i] == (old @ships)[i].after_month(date)
    prove if @ships[i].harbor() is some(town) { (old @ships)[i].is_due_at(town) }
    @melted += melted
    @unload(i)
  }
}

// A ship in harbor lands all that fits, and turns for home once it's empty.
fn Company.unload(edit self, index: Int) {
  spec harbor = (old @ships)[index].harbor()
  claim every i, port in old @ports {
    if harbor == port.town { has_only_gained_ice(port, @ports[i]) } else { @ports[i] == port }
  }

  claim is_ship_after_landings((old @ships)[index], @ships[index]) and @melted == old @melted
  claim @ships.size == old @ships.size
    and every i, ship in old @ships { i == index or @ships[i] == ship }

  edit ship = @ships[index]
  town = ship.harbor() else return
  edit port = @ports[Int(town)]
  ship.hold.move_to(edit port.stack, ship.hold.pounds(), port.footprint)
  if ship.leg == :anchored and ship.hold.is_empty() { ship.turn_for_home() }
}
