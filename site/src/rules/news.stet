// What the player is told at the start of a month.
import json { Json }
import ./calendar { Date, Winter }
import ./company { Company }
import ./port { Port }
import ./ship { Landing }
import ./town { Town }

pub type News =
  | winter(Winter)
  | mild_winter_ahead
  | landed(ship: Int, landing: Landing)
  | awaits_orders(ship: Int)
  | unpaid(ship: Int)
  | first_customers(Town)
  | ran_out(Town)
  | habit_at_risk(Town)
  | habit_broken(Town)

pub News is Json

// Whether time should stop running, so that the player can act on it.
pub fn News.is_urgent(self) -> Bool {
  match self {
    :winter(_) | :mild_winter_ahead | :awaits_orders(_) | :habit_at_risk(_) => true
    :landed(_, _) | :unpaid(_) | :first_customers(_) | :ran_out(_) | :habit_broken(_) => false
  }
}

// What has changed over a month, as told on the date that follows it.
pub fn between(before: Company, after: Company, date: Date) -> List<News> {
  var news = List<News>()
  for i, ship in after.ships {
    for landing in ship.landings[before.ships[i].landings.size..] { news.push(:landed(i, landing)) }
    has_come_home = ship.leg == :docked and before.ships[i].leg != :docked
    if has_come_home and not ship.plan.repeats { news.push(:awaits_orders(i)) }
  }

  for i, port in after.ports {
    is_awaiting_ship =
      after.ships.any(ship => ship.leg == :outbound and ship.voyage.to == port.town)
    if is_last_chance(port, date) and not is_awaiting_ship { news.push(:habit_at_risk(port.town)) }
    news.append(from_port(before.ports[i], port))
  }

  news
}

fn from_port(before: Port, after: Port) -> List<News> {
  (had_habit, has_habit) = (before.market.demand > 0, after.market.demand > 0)
  town = after.town
  var news = List<News>()
  if has_habit and not had_habit { news.push(:first_customers(town)) }
  if had_habit and not has_habit { news.push(:habit_broken(town)) }
  if has_habit and after.stack.is_empty() and not before.stack.is_empty() {
    news.push(:ran_out(town))
  }

  news
}

// Whether a ship would have to sail this month, to save the town from a summer without ice.
fn is_last_chance(port: Port, date: Date) -> Bool {
  is_unserved =
    port.market.demand > 0 and port.stack.is_empty() and not port.market.had_ice_this_summer
  is_unserved
    and port.town != :boston
    and port.town.is_end_of_summer(date.month + port.town.months_away)
}
