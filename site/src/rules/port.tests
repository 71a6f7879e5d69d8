const august = Date { month: 7, winter: :fair }

fn havana_with(tons: Int) -> Port {
  var port = Port(:havana)
  _ = port.stack.stow(tons * block_pounds, port.footprint)
  port
}

test "a town buys before the ice melts, and no more than there is" {
  expect havana_with(4).forecast(august) == Outcome { sold: 8000, takings: 20, melted: 0 }
  expect havana_with(0).forecast(august) == Outcome { sold: 0, takings: 0, melted: 0 }
}

test "a full quay loses most of its ice in August" {
  var port = havana_with(60)
  port.market.pricing = :closed

  // Each face loses 1,160 pounds, which is more than the four corner piles have to give.
  expect port.pass_month(august).melted == 4 * 4000 + (14 * 3 + 12) * 1160
}

test "a layer of sawdust rots as the year ends" {
  var port = Port { ..Port(:boston), sawdust: :buried }
  for month in 0..11 { _ = port.pass_month(Date { month, winter: :fair }) }
  expect port.sawdust == :buried
  _ = port.pass_month(Date { month: 11, winter: :fair })
  expect port.sawdust == :packed
}

test "a larger building keeps the ice" {
  var port = havana_with(60)
  port.enlarge()
  expect (port.stack.pounds(), port.stack.space()) == (120_000, 168_000)
}

test "a reserve in Boston melts in January only if the winter is mild" {
  var port = Port(:boston)
  _ = port.stack.stow(125 * block_pounds, Footprint { length: 5, width: 5 })

  // At 35 degrees, each of a bare cube's 125 faces loses 60 pounds.
  expect port.forecast(Date { month: 0, winter: :mild }).melted == 125 * 60
  expect port.forecast(Date { month: 0, winter: :fair }).melted == 0
  expect port.forecast(Date { month: 0, winter: :hard }).melted == 0
}
