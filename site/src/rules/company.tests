import ./game { Game }
import ./setups { after, home_with_ice_aboard, with_cash }
import ./ship { Plan }

test "a plan for one ton doesn't bury a whole hold in one ton's sawdust" {
  plan = Plan { to: :havana, tons: 1, sawdust: :buried }
  company = after(home_with_ice_aboard(), [:set_plan(1, plan)]).company
  expect company.ships[1].leg == :docked and company.ships[1].hold.pounds() == 92_896

  // That's 47 blocks, at $8 a layer.
  expect Order.sail(1).cost(company) == 2 * 25 + 3 * 8
}

test "the wharf has berths for six ships" {
  game = after(with_cash(Game(1), 5000), List.filled(5, Order.buy_ship(:sloop)))
  expect after(game, [:buy_ship(:sloop)]) fails orders.Refusal.fleet_is_full
}
