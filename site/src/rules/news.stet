// What the player is told at the start of a month.
import json { Json }
import ./calendar { Date, Winter }
import ./company { Company }
import ./port { Port }
import ./ship { Landing }
import ./town { Town }

pub type News =
  | winter(Winter)
  | mild_winter_ahead
  | landed(ship: Int, landing: Landing)
  | awaits_orders(ship: Int)
  | unpaid(ship: Int)
  | first_customers(Town)
  | ran_out(Town)
  | habit_at_risk(Town)
  | habit_broken(Town)

pub News is Json

// Whether time should stop running, so that the player can act on it.
pub fn News.is_urgent(self) -> Bool {
  match self {
    :winter(_) | :mild_winter_ahead | :awaits_orders(_) | :habit_at_risk(_) => true
    :landed(_, _) | :unpaid(_) | :first_customers(_) | :ran_out(_) | :habit_broken(_) => false
  }
}

// What has changed over a month, as told on the date that follows it.
pub fn between(before: Company, after: Company, date: Date) -> List<News> {
  var news = List<News>()
  for i, ship in after.ships {
    for landing in ship.landings[before.ships[i].landings.size..] { news.push(:landed(i, landing)) }
    has_come_home = ship.leg == :docked and before.ships[i].leg != :docked
    if has_come_home and not ship.plan.repeats { news.push(:awaits_orders(i)) }
  }

  for i, port in after.ports { news.append(from_port(before.ports[i], port, date)) }
  news
}

fn from_port(before: Port, after: Port, date: Date) -> List<News> {
  (had_habit, has_habit) = (before.market.demand > 0, after.market.demand > 0)
  town = after.town
  var news = List<News>()
  if has_habit and not had_habit { news.push(:first_customers(town)) }
  if had_habit and not has_habit { news.push(:habit_broken(town)) }
  if not has_habit or not after.stack.is_empty() { return news }

  // A ship that sailed now would arrive just in time for the last month of summer.
  is_last_chance = town.is_end_of_summer(date.month + town.months_away)
  if is_last_chance and not after.market.had_ice_this_summer and town != :boston {
    news.push(:habit_at_risk(town))
  } else if not before.stack.is_empty() {
    news.push(:ran_out(town))
  }

  news
}
