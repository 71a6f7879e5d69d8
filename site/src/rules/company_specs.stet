// What the claims on a company's orders and months mean. Each compares a before with an after.
part of company

// You get the ship, building, sawdust, price or agent that you ordered, and no other order changes
// them.
pub spec fn has_what_was_ordered(order: Order, before: Company, after: Company) -> Bool {
  rigs = before.ships.map(ship => ship.rig)
  after.ships.map(ship => ship.rig) == match order {
    :buy_ship(rig) => rigs + [rig]
    :trade_ship(berth, rig) => rigs[..berth] + [rig] + rigs[berth + 1..]
    else => rigs
  } and every i, port in before.ports { is_fitted_as_ordered(order, port, after.ports[i]) }
}

spec fn is_fitted_as_ordered(order: Order, before: Port, after: Port) -> Bool {
  town = before.town
  Int(after.building) == Int(before.building) + (if order == :build(town) { 1 } else { 0 })
    and after.sawdust.layers
      == before.sawdust.layers + (if order == :add_sawdust(town) { 1 } else { 0 })
    and after.market.pricing == match order {
      :set_pricing(named, pricing) if named == town => pricing
      else => before.market.pricing
    }
    and after.has_agent == match order {
      :set_agent(named, is_hired) if named == town => is_hired
      else => before.has_agent
    }
}

// The price is paid, and the ship in that berth is replaced. Nothing else has changed.
pub spec fn is_traded_in(berth: Int, rig: Rig, before: Company, after: Company) -> Bool {
  after == Company { ..before, ships: after.ships, cash: after.cash }
    and trade_in_price(before.ships[berth].rig, rig) == before.cash - after.cash
    and after.ships.size == before.ships.size
    and after.ships[berth].is_successor_of(before.ships[berth], rig)
    and every i, ship in before.ships { i == berth or after.ships[i] == ship }
}

// The cash has fallen by just what's due for the ships that have sailed meanwhile.
pub spec fn has_paid_just_the_fares(before: Company, after: Company) -> Bool {
  before.cash - after.cash
    == after.ships.sum(ship => ship.fare_due()) - before.ships.sum(ship => ship.fare_due())
}

// Nothing about the market has changed but the price that's asked.
pub spec fn has_same_demand_and_sales(before: Port, after: Port) -> Bool {
  after.market.demand == before.market.demand
    and after.market.bought == before.market.bought
    and after.market.had_ice_this_summer == before.market.had_ice_this_summer
}

// A ship that had sailed is still away, with the same cargo, sawdust and destination.
pub spec fn is_untouched_if_away(before: Ship, after: Ship) -> Bool {
  before.leg == :docked
    or (after.leg != :docked and after.hold == before.hold and after.voyage == before.voyage)
}

pub spec fn has_same_ice_if_abroad(before: Port, after: Port) -> Bool {
  before.town == :boston or after.stack.weight() == before.stack.weight()
}

// Agents have minded their own towns, and taken just their wages and the price of their sawdust,
// but none of the last $25. They've changed nothing else.
pub spec fn is_agents_work(before: Company, after: Company) -> Bool {
  after == Company { ..before, ports: after.ports, cash: after.cash }
    and ice_held(after.ports, after.ships) == ice_held(before.ports, before.ships)
    and after.cash >= min(before.cash, 25)
    and before.cash - after.cash
      == after.ports.sum(wage_due)
        + after.ports.sum(sawdust_worth)
        - before.ports.sum(sawdust_worth)
    and every i, port in before.ports { is_only_minded(port, after.ports[i]) }
}

// A port is as it was, unless one of those ships was due there and has added to its store.
pub spec fn is_port_after_landings(before: Port, after: Port, ships: [Ship]) -> Bool {
  has_only_gained_ice(before, after)
    and (after == before or any ship in ships { ship.is_due_at(before.town) })
}

spec fn has_only_gained_ice(before: Port, after: Port) -> Bool {
  after == Port { ..before, stack: after.stack } and after.stack.weight() >= before.stack.weight()
}

// A ship is as it was, unless it's in harbor, and it has taken no ice aboard.
pub spec fn is_ship_after_landings(before: Ship, after: Ship) -> Bool {
  after.hold.weight() <= before.hold.weight() and (after == before or before.harbor() is not none)
}

// A town's demand rises only in a month when that town has bought ice.
pub spec fn has_bought_if_demand_rose(before: Port, after: Port) -> Bool {
  after.market.demand <= before.market.demand or after.market.bought > before.market.bought
}
