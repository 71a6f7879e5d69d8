import ./calendar { january }
import ./game { Game }
import ./room { Side }
import ./setups { after, with_cash }

test "crews are paid, and their ice goes into the icehouse" {
  company = after(Game(1), [:cut(3), :cut(2)]).company
  expect (company.cash, company.cut, company.remaining()) == (675, 200_000, 200_000)
}

test "the last crew cuts only what fits" {
  expect after(Game(1), [:cut(21)]).company.cut == 405 * block_pounds
  expect after(Game(1), [:cut(22)]) fails Refusal.store_is_full
}

test "a mild winter gives 30 tons a month, and March gives none" {
  var company = Company()
  company.carry_out(:cut(5), Date { month: 0, winter: :mild })
  expect company.cut == 60_000
  expect Order.cut(1).refusal(company, Date { month: 0, winter: :mild }) == :pond_is_cut
  company.sell_melt_and_land(Date { month: 0, winter: :mild })
  expect crews_available(company, Date { month: 1, winter: :mild }) == 5
  expect Order.cut(1).refusal(company, Date { month: 2, winter: :hard }) == :thawed
}

test "nothing is sold on credit" {
  expect after(Game(1), [:cut(16), :buy_ship(:sloop)]).company.cash == 0
  expect after(Game(1), [:buy_ship(:brig)]) fails Refusal.no_money
}

test "with no ice, a purchase can leave one crew's wages, but not a dollar less" {
  order: Order = each(Order.buy_ship(:sloop), Order.build(:havana), Order.add_sawdust(:boston))
  (left, refusal): (Int, Refusal?) =
    each((25, none), (24, :last_wages), (0, :last_wages), (-1, :no_money))
  expect with_cash(Game(1), order.cost(Company()) + left).refusal(order) == refusal
}

test "a ship can't sail empty, or twice, and a quay holds no sawdust" {
  expect after(Game(1), [:sail(0)]) fails Refusal.no_ice
  expect after(Game(1), [:cut(9), :sail(0), :sail(0)]) fails Refusal.impossible
  expect after(Game(1), [:add_sawdust(:havana)]) fails Refusal.impossible
}

test "ice that has landed teaches nobody until it's sold" {
  var company = after(Game(1), [:cut(3), :sail(0), :set_pricing(:havana, :closed)]).company
  company.sell_melt_and_land(january)
  company.sell_melt_and_land(Date { ..january, month: 1 })
  expect not company.port(:havana).stack.is_empty() and company.port(:havana).market.demand == 0
  expect company.ships[0].leg == :docked
}

test "a ship waits at a full quay, and can bring the rest home" {
  var company = after(Game(1), [:buy_ship(:sloop), :cut(6), :sail(0), :sail(1)]).company
  company.sell_melt_and_land(january)
  expect company.ships[1].leg == :anchored and company.port(:havana).stack.pounds() == 120_000
  company.carry_out(:recall(1), january)
  company.sell_melt_and_land(january)
  expect company.ships[1].hold.is_empty() and not company.port(:boston).stack.is_empty()
}

test "crews that are hired a few at a time share the month's ice" {
  mild = Date { month: 0, winter: :mild }
  var company = Company()
  for _ in 0..2 { company.carry_out(:cut(2), mild) }
  expect crews_available(company, mild) == 1
  expect Order.cut(2).refusal(company, mild) == :pond_is_cut
  expect crews_available(company, Date { ..mild, month: 2 }) == 0
}

test "an order needs a crew, a ship that exists, and a cargo or a footprint that fits" {
  order: Order = each(
    Order.cut(0),
    Order.cut(-1),
    Order.sail(1),
    Order.recall(0),
    Order.set_plan(0, Plan { to: :rio, tons: 61, sawdust: :bare }),
    Order.restack(:havana, Footprint { length: 7, width: 5 }),
    Order.restack(:havana, Footprint { length: 6, width: 6 }),
  )
  expect after(Game(1), [:cut(1), order]) fails Refusal.impossible
}

test "ice that's cut later is stacked within the chosen footprint, which may be the whole floor" {
  (side, faces) = each((Side(2), 4 + 8 * 5), (Side(9), 20 + 24))
  company =
    after(Game(1), [:restack(:boston, Footprint { length: side, width: side }), :cut(1)]).company
  expect company.port(:boston).stack.exposed_faces() == faces
}

test "an agent's town refuses orders for its price, stacking and blocks, and takes the rest" {
  (order, refusal): (Order, Refusal?) = each(
    (:set_pricing(:havana, :fair), :left_to_agent),
    (:restack(:havana, Footprint { length: 2, width: 2 }), :left_to_agent),
    (:move_block(:boston, 0, 1), :left_to_agent),
    (:set_pricing(:rio, :fair), none),
    (:add_sawdust(:boston), none),
    (:build(:havana), none),
    (:set_agent(:havana, false), none),
  )
  company = after(Game(1), [:cut(1), :set_agent(:boston, true), :set_agent(:havana, true)]).company
  expect company.cash == 775 and order.refusal(company, january) == refusal
}
