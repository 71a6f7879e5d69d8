// All seven towns at a glance.
import fields
import ./market { Pricing }
import ./port { Port }
import ./ship { Ship }
import ./shown_port { ShownPort }
import ./town { Town }

// The ice is in pounds, and so is the month's demand.
pub data TownRow { town: Town, in_store: Int, aboard: Int, demand: Int, pricing: Pricing }

pub TownRow is fields.Fields

pub fn town_rows(ports: [ShownPort], ships: [Ship]) -> List<TownRow> {
  ports.map(shown => town_row(shown.port, ships))
}

fn town_row(port: Port, ships: [Ship]) -> TownRow {
  TownRow {
    town: port.town,
    in_store: port.stack.pounds(),
    aboard: ships.sum(ship => if ship.bound_for() == port.town { ship.hold.pounds() } else { 0 }),
    demand: port.market.demand,
    pricing: port.market.pricing,
  }
}
