// Trading a ship in. The scripted merchant's July 1811 has Favorite and Trident, sloops in Boston,
// Snowdrop, a brig in Boston, and three ships that are away.
import ./game { Game }
import ./merchant { played }
import ./orders { Order, Refusal }
import ./setups { after, home_with_ice_aboard, waiting_at_havana, with_cash }
import ./ship { Plan, Rig, Tons }

test "a trade at a full wharf takes its price, and changes only that ship" {
  (berth, rig, cash, tons) =
    each((0, Rig.brig, 12_740, 140), (0, Rig.clipper, 10_440, 350), (2, Rig.clipper, 10_840, 350))
  before = played(66)
  game = after(before, [:trade_ship(berth, rig)])
  (was, ship) = (before.company.ships[berth], game.company.ships[berth])
  expect before.company.cash == 13_740 and game.company.cash == cash
  expect ship.rig == rig and ship.hold.space() == tons * 2000
  expect ship.plan == Plan { ..was.plan, tons } and ship.landings == was.landings
  expect game.company.ships.size == 6 and game.company.ports == before.company.ports
  for i, other in before.company.ships { expect i == berth or game.company.ships[i] == other }
}

test "only a plan for the whole of the old hold grows with the ship" {
  (rig, planned, kept) = each(
    (Rig.sloop, Tons(1), 1),
    (Rig.sloop, Tons(59), 59),
    (Rig.sloop, Tons(60), 350),
    (Rig.brig, Tons(60), 60),
    (Rig.brig, Tons(139), 139),
    (Rig.brig, Tons(140), 350),
  )
  plan = Plan { to: :rio, tons: planned, sawdust: :dusted, repeats: each(false, true) }
  game =
    after(with_cash(Game(1), 9000), [:buy_ship(rig), :set_plan(1, plan), :trade_ship(1, :clipper)])
  expect game.company.ships[1].plan == Plan { ..plan, tons: kept }
}

test "a trade needs a ship that's in Boston, and a larger kind" {
  orders: List<Order> = [:buy_ship(:brig), :buy_ship(:clipper), :cut(3), :sail(0)]
  (berth, rig): (Int, Rig) = each(
    (0, :brig),
    (1, :sloop),
    (1, :brig),
    (2, :brig),
    (2, :clipper),
    (3, :clipper),
    (-1, :clipper),
  )
  expect after(
    with_cash(Game(1), 20_000),
    orders + [:trade_ship(berth, rig)],
  ) fails Refusal.impossible
}

test "a ship that's at anchor can't be traded" {
  game = waiting_at_havana()
  expect game.company.ships[1].leg == :anchored
  expect game.refusal(:trade_ship(1, :brig)) == :impossible
}

test "with no ice, a trade can leave one crew's wages, and with ice it can take the last dollar" {
  (cash, refusal): (Int, Refusal?) = each((1025, none), (1024, :last_wages), (999, :no_money))
  expect with_cash(Game(1), cash).refusal(:trade_ship(0, :brig)) == refusal
  expect after(with_cash(Game(1), 1025), [:cut(1), :trade_ship(0, :brig)]).company.cash == 0
}

test "a new ship sails in the same month, with her own hold and wages" {
  game = after(with_cash(Game(1), 5000), [:cut(20), :trade_ship(0, :clipper), :sail(0)])

  // Her 350 tons take two layers of sawdust, at $59 each.
  expect game.company.cash == 5000 - 500 - 3300 - 2 * 70 - 2 * 59
  expect game.company.ships[0].loaded == 350 * 2000
}

test "ice that Boston had no room for moves to the new ship, in the sawdust that it sailed with" {
  var before = home_with_ice_aboard()
  before.carry_out(:set_plan(1, Plan { to: :rio, tons: 60, sawdust: :bare }))
  game = after(before, [:trade_ship(1, each(Rig.brig, Rig.clipper))])
  ship = game.company.ships[1]
  expect before.company.ships[1].hold.pounds() == 92_896 and ship.hold.pounds() == 92_896
  expect ship.voyage.sawdust == :packed and game.entry() == before.entry()

  // Its 47 blocks stand three high on 4 by 4, and aren't spread over the larger floor.
  expect ship.hold.exposed_faces() == 16 + 4 * 4 * 3
}
