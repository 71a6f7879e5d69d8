// All seven towns at a glance.
import fields
import ./company { Company }
import ./market { Pricing }
import ./town { Town }

// The ice is in pounds, and so is the month's demand.
pub data TownRow { town: Town, in_store: Int, aboard: Int, demand: Int, pricing: Pricing }

pub TownRow is fields.Fields

// The ice is as it lies now. The prices are those marked once the company's agents have worked.
pub fn town_rows(company: Company, minded: Company) -> List<TownRow> {
  company.ports.map(port => TownRow {
    town: port.town,
    in_store: port.stack.pounds(),
    aboard: company.ships.sum(ship => if ship.bound_for() == port.town {
      ship.hold.pounds()
    } else {
      0
    }),
    demand: port.market.demand,
    pricing: minded.port(port.town).market.pricing,
  })
}
