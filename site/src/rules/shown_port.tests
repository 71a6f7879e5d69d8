import ./setups { after, with_cash }

test "an agent's town shows his price and his packing, and the store as it lies" {
  game = after(Game(1), [:cut(15), :set_agent(:boston, true)])
  (boston, shown) = (game.company.port(:boston), shown_ports(game)[0])
  expect (boston.market.pricing, shown.port.market.pricing) == (:fair, :samples)
  expect shown.port == Port { ..boston, market: shown.port.market }
  expect (shown.packed.sawdust, shown.packed.stack.exposed_faces()) == (:buried, 219)
}

test "a town is shown just as it is, if it has no agent or he's about to quit" {
  (has_agent, cash) = each((false, 800), (true, 34))
  game = with_cash(after(Game(1), [:cut(15), :set_agent(:boston, has_agent)]), cash)
  expect shown_ports(game) == game.company.ports.map(port => ShownPort { port, packed: port })
}
