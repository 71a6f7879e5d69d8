// What the clerk suggests when there's no warning to act on.
part of advice

const final_february = final_month - 10

fn everyday_advice(game: Game) -> Advice {
  if game.month() >= final_month { return :let_time_pass }
  store = game.company.port(:boston).stack
  is_low = game.company.crews_out == 0 and store.pounds() * 3 < store.space()
  if is_low and game.refusal(:cut(1)) is none { return :cut_ice }
  if game.expects_mild_winter() and game.company.remaining() > 0 { return :hold_reserves }
  for port in game.company.ports {
    if for_port(game, port) is some(advice) { return advice }
  }

  for i, ship in game.company.ships {
    if ship.plan.repeats or ship.plan.is_too_late(game.date()) { continue }
    if game.refusal(:sail(i)) is none { return :sail(i) }
  }

  if game.month() > final_february { return :let_time_pass }
  if game.refusal(:buy_ship(:brig)) is none and game.company.ships.size < 3 { return :expand }
  if game.company.remaining() == 0 { :wait_for_winter } else { :let_time_pass }
}

fn for_port(game: Game, port: Port) -> Advice? {
  if port.stack.is_empty() { return none }
  (town, demand) = (port.town, port.market.demand)
  gives_samples = port.market.pricing == :samples
  if not port.has_agent {
    if demand == 0 and not gives_samples { return :offer_samples(town) }

    // He says so at just two thirds, where an agent waits for more before he asks Dear.
    if gives_samples and demand * 3 >= town.appetite * block_pounds * 2 {
      return :raise_price(town)
    }
  }

  if not port.is_worth_packing() { return none }
  if port.building == :quay and game.refusal(:build(town)) is none { return :build_shed(town) }
  if port.has_agent { return none }
  if is_sprawling(port) { return :restack(town) }
  if game.refusal(:add_sawdust(town)) is none { :add_sawdust(town) } else { none }
}

// Whether restacking would hide over a tenth of the faces.
fn is_sprawling(take port: Port) -> Bool {
  faces = port.stack.exposed_faces()
  port.restack(port.stack.snug_footprint_in(port.stack.room))
  port.stack.exposed_faces() * 10 < faces * 9
}
