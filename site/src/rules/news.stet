// What the player is told at the start of a month.
import json { Json }
import ./calendar { Date, Winter }
import ./company { Company }
import ./orders { Order }
import ./port { Port }
import ./ship { Landing }
import ./town { Town }
import ./warnings

pub type News =
  | winter(Winter)
  | mild_winter_ahead
  | last_month_to_cut
  | landed(ship: Int, landing: Landing)
  | awaits_orders(ship: Int)
  | unpaid(ship: Int)
  | first_customers(Town)
  | ran_out(Town)
  | habit_at_risk(Town)
  | stall_closed(Town)
  | boston_needs_ice
  | habit_broken(Town)
  | agent_quit(Town)

pub News is Json

// Whether time should stop running, so that the player can act on it.
pub fn News.is_urgent(self) -> Bool {
  // Run never goes past a warning about a habit, or past the almanac.
  claim if self is :habit_at_risk(_) | :stall_closed(_) | :boston_needs_ice | :mild_winter_ahead {
    result
  }

  // Nor does it go past the last month to cut, or an agent who has quit.
  claim if self is :last_month_to_cut | :agent_quit(_) { result }

  match self {
    :winter(_) | :mild_winter_ahead | :last_month_to_cut | :awaits_orders(_) => true
    :habit_at_risk(_) | :stall_closed(_) | :boston_needs_ice | :agent_quit(_) => true
    :landed(_, _) | :unpaid(_) | :first_customers(_) | :ran_out(_) | :habit_broken(_) => false
  }
}

// Whether any ship that it names is one of that many.
pub fn News.fits_a_fleet_of(self, ships: Int) -> Bool {
  match self {
    :landed(ship, _) | :awaits_orders(ship) | :unpaid(ship) => 0 <= ship < ships
    else => true
  }
}

// What has changed over a month, as told on the date that follows it.
pub fn between(before: Company, after: Company, date: Date, next_winter: Winter) -> List<News> {
  claim every item in result { item.fits_a_fleet_of(after.ships.size) }

  var news = List<News>()
  for i, ship in after.ships {
    for landing in ship.landings[before.ships[i].landings.size..] { news.push(:landed(i, landing)) }
    has_come_home = ship.leg == :docked and before.ships[i].leg != :docked
    if has_come_home and not ship.plan.repeats { news.push(:awaits_orders(i)) }
  }

  if is_last_month_to_cut(after, date) { news.push(:last_month_to_cut) }
  for i, port in after.ports {
    news.append(warnings.raised(after, port.town, date, next_winter))
    news.append(from_port(before.ports[i], port))
  }

  news
}

fn from_port(before: Port, after: Port) -> List<News> {
  (had_habit, has_habit) = (before.market.demand > 0, after.market.demand > 0)
  town = after.town
  var news = List<News>()
  if before.has_agent and not after.has_agent { news.push(:agent_quit(town)) }
  if has_habit and not had_habit { news.push(:first_customers(town)) }
  if had_habit and not has_habit { news.push(:habit_broken(town)) }
  if has_habit and after.stack.is_empty() and not before.stack.is_empty() {
    news.push(:ran_out(town))
  }

  news
}

// Whether it's February, and a crew can be sent.
fn is_last_month_to_cut(company: Company, date: Date) -> Bool {
  date.month % 12 == 1 and Order.cut(1).refusal(company, date) is none
}
