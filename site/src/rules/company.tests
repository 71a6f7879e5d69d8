import ./ship { Plan }

const january = Date { month: 0, winter: :fair }
const february = Date { month: 1, winter: :fair }

fn give(edit company: Company, orders: [Order], date: Date) {
  for order in orders { company.carry_out(order, date) }
}

test "a plan for one ton doesn't bury a whole hold in one ton's sawdust" {
  // The second sloop finds Havana's quay full, and then Boston's icehouse.
  var company = Company { ..Company(), cash: 5000 }
  give(edit company, [:buy_ship(:sloop), :cut(6), :sail(0), :sail(1)], january)
  company.pass_month(january)
  give(edit company, [:recall(1), :cut(21)], february)
  company.pass_month(february)
  expect company.ships[1].leg == :docked and company.ships[1].hold.pounds() == 92_896

  // That's 47 blocks, at $8 a layer.
  give(edit company, [:set_plan(1, Plan { to: :havana, tons: 1, sawdust: :buried })], february)
  expect Order.sail(1).cost(company) == 2 * 25 + 3 * 8
}

test "the wharf has berths for six ships" {
  var company = Company { ..Company(), cash: 5000 }
  for _ in 0..5 { company.carry_out(:buy_ship(:sloop), january) }
  expect company.carry_out(:buy_ship(:sloop), january) fails orders.Refusal.fleet_is_full
}
