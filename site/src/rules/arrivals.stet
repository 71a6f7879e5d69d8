// The ice that has reached the far towns, which Years of trade draws as one bar for each arrival.
import ./ship { Landing, Ship }
import ./town { Town }

pub fn arrivals(ships: [Ship]) -> List<Landing> {
  // No arrival can hide another, since no two have the same town and month.
  claim every later in 0..result.size {
    every earlier in 0..later { not is_at(result[earlier], result[later].town, result[later].month) }
  }

  // Every pound that sailed, and every pound that landed, is counted in its own town and month.
  spec cargoes = ships.flat_map(ship => ship.landings)
  claim every town: Town {
    every month: Int {
      loaded_for(result, town, month) == loaded_for(cargoes, town, month)
        and landed_at(result, town, month) == landed_at(cargoes, town, month)
    }
  }

  ships.flat_map(ship => ship.landings)
}

spec fn is_at(landing: Landing, town: Town, month: Int) -> Bool {
  landing.town == town and landing.month == month
}

spec fn loaded_for(landings: [Landing], town: Town, month: Int) -> Int {
  landings.sum(landing => if is_at(landing, town, month) { landing.loaded } else { 0 })
}

spec fn landed_at(landings: [Landing], town: Town, month: Int) -> Int {
  landings.sum(landing => if is_at(landing, town, month) { landing.landed } else { 0 })
}
