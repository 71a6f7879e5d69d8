// The ice that has reached the far towns, which Years of trade draws as one bar for each arrival.
import ./ship { Landing, Ship }
import ./town { Town }

// The cargoes that reached one town in one month are added up as one.
pub fn arrivals(ships: [Ship]) -> List<Landing> {
  // No arrival can hide another, since no two have the same town and month.
  claim every later in 0..result.size {
    every earlier in 0..later {
      not is_at(result[earlier], result[later].town, result[later].month)
    }
  }

  // Every pound that sailed, and every pound that landed, is counted in its own town and month.
  claim has_same_totals(result, ships.flat_map(ship => ship.landings))

  cargoes = ships.flat_map(ship => ship.landings)
  var joined = List<Landing>()
  for at, cargo in cargoes {
    invariant has_same_totals(joined, cargoes[..at])

    if joined.find_where(other => other.town == cargo.town and other.month == cargo.month)
        is some(i) {
      joined[i].loaded += cargo.loaded
      joined[i].landed += cargo.landed
    } else {
      joined.push(cargo)
    }
  }

  joined
}

spec fn has_same_totals(these: [Landing], those: [Landing]) -> Bool {
  every town: Town {
    every month: Int {
      loaded_for(these, town, month) == loaded_for(those, town, month)
        and landed_at(these, town, month) == landed_at(those, town, month)
    }
  }
}

spec fn is_at(landing: Landing, town: Town, month: Int) -> Bool {
  landing.town == town and landing.month == month
}

spec fn loaded_for(landings: [Landing], town: Town, month: Int) -> Int {
  landings.sum(landing => if is_at(landing, town, month) { landing.loaded } else { 0 })
}

spec fn landed_at(landings: [Landing], town: Town, month: Int) -> Int {
  landings.sum(landing => if is_at(landing, town, month) { landing.landed } else { 0 })
}
