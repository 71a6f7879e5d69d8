// What the claims on a game's month mean. Each compares the game before with the company after.
part of game

// Once ships have loaded and agents have worked, each port passes one month in this year's weather.
spec fn has_each_port_passed_a_month(before: Game, after: Company) -> Bool {
  every i, port in before.after_agents().ports {
    if port.after_month(before.date()) returns later {
      is_port_after_landings(later, after.ports[i], before.after_loading().ships)
    }
  }
}

spec fn has_each_ship_passed_a_month(before: Game, after: Company) -> Bool {
  every i, ship in before.after_loading().ships {
    if ship.after_month(before.date()) returns later {
      is_ship_after_landings(later, after.ships[i])
    }
  }
}

spec fn has_each_town_followed_the_summer_rule(before: Game, after: Company) -> Bool {
  every i, port in before.company.ports {
    after.ports[i].market.follows_the_summer_rule(port.market, port.town, before.date().month)
  }
}

// Each town buys what its forecast said, and its store loses just that and the forecast melt.
spec fn has_each_forecast_come_true(before: Game, after: Company) -> Bool {
  every i, port in before.after_agents().ports {
    if before.forecast(port.town) returns shown {
      is_as_forecast(shown, port, after.ports[i], before.after_loading().ships)
    }
  }
}

// The store may hold more than was forecast, but only if one of those ships was due there.
spec fn is_as_forecast(forecast: Outcome, before: Port, after: Port, ships: [Ship]) -> Bool {
  left = before.stack.weight() - forecast.sold - forecast.melted
  after.market.bought == before.market.bought + forecast.sold
    and after.stack.weight() >= left
    and (after.stack.weight() == left or any ship in ships { ship.is_due_at(before.town) })
}

// The month's takings come in, and nothing goes out but Repeat's fares and what the agents took.
spec fn has_cash_changed_as_due(before: Game, after: Company) -> Bool {
  has_paid_just_the_fares(before.company, before.after_loading())
    and after.cash - before.after_agents().cash == after.takings - before.company.takings
}

// A ship whose cargo would be too late to sell stays home, and keeps her plan.
spec fn have_late_ships_stayed_home(before: Game, after: Company) -> Bool {
  every i, ship in before.company.ships {
    if ship.leg == :docked and ship.plan.is_too_late(before.date()) {
      after.ships[i].leg == :docked and after.ships[i].plan == ship.plan
    }
  }
}
