import ./calendar { fair }

fn used_to(demand: Pounds, pricing: Pricing) -> Market { Market { demand, pricing } }

test "a new town takes samples and nothing else" {
  expect Market(:havana).wanted(:havana, fair(7)) == 17_500
  expect used_to(0, each(Pricing.fair, Pricing.dear)).wanted(:havana, fair(7)) == 0
}

test "samples teach quickly, a fair price slowly, and a dear one loses customers" {
  for (pricing, demand) in [
    (Pricing.samples, 23_750),
    (:fair, 10_600),
    (:dear, 9600),
    (:closed, 9000),
  ] {
    var market = used_to(10_000, pricing)
    market.record_sales(:havana, fair(3), market.wanted(:havana, fair(3)))
    expect market.demand == demand
  }
}

expect Pricing.all.map(pricing => pricing.price(:havana, fair(7))) == [5, 20, 32, 0]

test "demand stops at the town's appetite" {
  var market = used_to(69_000, :samples)
  market.record_sales(:havana, fair(3), 69_000)
  expect market.demand == 70_000
}

test "a cold month sells nothing, and costs no customers" {
  var market = used_to(10_000, :samples)
  expect market.wanted(:charleston, fair(0)) == 0
  market.record_sales(:charleston, fair(0), 0)
  expect market.demand == 10_000
}

test "a town buys at exactly 60 degrees, and not at 58" {
  (february, december) = (fair(1), fair(11))
  expect (Town.new_orleans.degrees(february), Town.new_orleans.degrees(december)) == (58, 60)
  expect used_to(10_000, :fair).wanted(:new_orleans, february) == 0
  expect used_to(10_000, :fair).wanted(:new_orleans, december) == 10_000
  expect Pricing.fair.price(:new_orleans, december) == 9
}

test "one delivery saves a summer, but not the next one" {
  var market = used_to(10_000, :dear)
  for month in 5..19 {
    market.record_sales(:havana, fair(month), if month == 5 { 100 } else { 0 })
  }

  expect market.demand > 0
  market.record_sales(:havana, fair(19), 0)
  expect market.demand == 0
}
