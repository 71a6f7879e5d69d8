import ./calendar { fair }

fn store_of(pounds: Pounds) -> Stack {
  room = Room { length: 9, width: 9, height: 5 }
  var store = Stack(room)
  _ = store.stow(pounds, room.whole_floor())
  store
}

fn sloop_bound_for(to: Destination, tons_in_store: Int) -> Ship {
  var store = store_of(tons_in_store * block_pounds), ship = Ship(:sloop)
  ship.plan.to = to
  ship.load_and_sail(edit store)
  ship
}

expect sloop_bound_for(:havana, 100).loaded == 120_000
expect sloop_bound_for(:havana, 7).loaded == 14_000
expect sloop_bound_for(:rio, 100).fare(store_of(0)) == 6 * 25 + 2 * 10

test "a layer of sawdust costs a dollar for each six tons or part of six, old or newly loaded" {
  (aboard, in_store, dollars_a_layer) =
    each((0, 12_000, 1), (0, 12_001, 2), (5000, 7000, 1), (5000, 7001, 2), (5000, 800_000, 10))
  var ship = Ship(:sloop)
  _ = ship.hold.stow(aboard, ship.rig.room.whole_floor())
  expect ship.fare(store_of(in_store)) == 2 * 25 + 2 * dollars_a_layer
}

test "a cargo shrinks in the air that's halfway to its port" {
  var ship = sloop_bound_for(:havana, 100)

  // That's 47 degrees, and each of 74 faces loses 8 pounds a degree in packed sawdust.
  expect ship.pass_month(Date { month: 0, winter: :fair }) == 74 * 15 * 8
  expect ship.landings == [Landing { town: :havana, month: 1, loaded: 120_000, landed: 111_120 }]
}

test "new orders don't turn a ship that's at sea" {
  var ship = sloop_bound_for(:rio, 100)
  ship.plan.to = :havana
  for month in 0..3 {
    expect ship.harbor() is none
    _ = ship.pass_month(Date { month, winter: :fair })
  }

  expect ship.harbor() == :rio
}

test "new orders change neither the air nor the sawdust of a cargo that's at sea" {
  var ship = sloop_bound_for(:havana, 100)
  ship.plan = Plan { ..ship.plan, to: :rio, sawdust: :buried }
  expect ship.pass_month(Date { month: 0, winter: :fair }) == 74 * 15 * 8
}

test "a hold melts on the way out, at anchor, on the way home and in Boston" {
  // In a mild January, Boston is 3 degrees above freezing, Havana 36, and the sea between them 19.
  date = Date { month: 0, winter: :mild }
  var ship = sloop_bound_for(:havana, 100)
  expect ship.leg == :outbound and ship.pass_month(date) == 74 * 19 * 8
  expect ship.leg == :anchored and ship.pass_month(date) == 74 * 36 * 8
  ship.turn_for_home()
  expect ship.leg == :homebound and ship.pass_month(date) == 74 * 19 * 8

  // By now each pile round the edge has lost a block, which leaves 66 faces.
  expect ship.leg == :docked and ship.pass_month(date) == 66 * 3 * 8
}

test "ice that's still aboard counts toward the next cargo" {
  var ship = Ship(:sloop)
  _ = ship.hold.stow(25 * block_pounds, ship.rig.room.whole_floor())
  expect ship.pounds_to_load() == 35 * block_pounds
  ship.plan.tons = 10
  expect ship.pounds_to_load() == 0
}

test "a small cargo is stacked snugly, and not spread over the hold" {
  expect sloop_bound_for(:havana, 8).hold.exposed_faces() == 4 + 4 * 4
}

test "a trial voyage lands in its true month, in any year and even after the game's end" {
  month = each(0, 10, 40, 119)
  var ship = Ship(:sloop)
  ship.plan.to = :calcutta
  expect ship.trial_voyage(store_of(120_000), fair(month), :fair).month == month + 5
}
