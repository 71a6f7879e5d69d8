// What the player is told at the start of a month.
import json { Json }
import ./calendar { Date, Winter, last_month }
import ./company { Company }
import ./orders { Order }
import ./port { Port }
import ./ship { Landing }
import ./town { Town }

pub type News =
  | winter(Winter)
  | mild_winter_ahead
  | last_month_to_cut
  | landed(ship: Int, landing: Landing)
  | awaits_orders(ship: Int)
  | unpaid(ship: Int)
  | first_customers(Town)
  | ran_out(Town)
  | habit_at_risk(Town)
  | stall_closed(Town)
  | boston_needs_ice
  | habit_broken(Town)
  | agent_quit(Town)

pub News is Json

// Whether time should stop running, so that the player can act on it.
pub fn News.is_urgent(self) -> Bool {
  // Run never goes past a warning about a habit, or past the almanac.
  claim if self is :habit_at_risk(_) | :stall_closed(_) | :boston_needs_ice | :mild_winter_ahead {
    result
  }

  // Nor does it go past the last month to cut, or an agent who has quit.
  claim if self is :last_month_to_cut | :agent_quit(_) { result }

  match self {
    :winter(_) | :mild_winter_ahead | :last_month_to_cut | :awaits_orders(_) => true
    :habit_at_risk(_) | :stall_closed(_) | :boston_needs_ice | :agent_quit(_) => true
    :landed(_, _) | :unpaid(_) | :first_customers(_) | :ran_out(_) | :habit_broken(_) => false
  }
}

// Whether any ship that it names is one of that many.
pub fn News.fits_a_fleet_of(self, ships: Int) -> Bool {
  match self {
    :landed(ship, _) | :awaits_orders(ship) | :unpaid(ship) => 0 <= ship < ships
    else => true
  }
}

// What has changed over a month, as told on the date that follows it.
pub fn between(before: Company, after: Company, date: Date, next_winter: Winter) -> List<News> {
  claim every item in result { item.fits_a_fleet_of(after.ships.size) }

  var news = List<News>()
  for i, ship in after.ships {
    for landing in ship.landings[before.ships[i].landings.size..] { news.push(:landed(i, landing)) }
    has_come_home = ship.leg == :docked and before.ships[i].leg != :docked
    if has_come_home and not ship.plan.repeats { news.push(:awaits_orders(i)) }
  }

  if is_last_month_to_cut(after, date) { news.push(:last_month_to_cut) }
  if must_cut_for_boston(after, date) { news.push(:boston_needs_ice) }
  for i, port in after.ports {
    if is_last_chance(after, port.town, date, next_winter) { news.push(:habit_at_risk(port.town)) }
    if must_open(after, port.town, date) { news.push(:stall_closed(port.town)) }
    news.append(from_port(before.ports[i], port))
  }

  news
}

fn from_port(before: Port, after: Port) -> List<News> {
  (had_habit, has_habit) = (before.market.demand > 0, after.market.demand > 0)
  town = after.town
  var news = List<News>()
  if before.has_agent and not after.has_agent { news.push(:agent_quit(town)) }
  if has_habit and not had_habit { news.push(:first_customers(town)) }
  if had_habit and not has_habit { news.push(:habit_broken(town)) }
  if has_habit and after.stack.is_empty() and not before.stack.is_empty() {
    news.push(:ran_out(town))
  }

  news
}

// Whether a ship would have to sail this month, to save the town from a summer without ice.
pub fn is_last_chance(company: Company, town: Town, date: Date, next_winter: Winter) -> Bool {
  (market, arrival) = (company.port(town).market, date.month + town.months_away)
  if town == :boston or market.demand == 0 or market.had_ice_this_summer { return false }
  if arrival >= last_month or not town.is_end_of_summer(arrival) { return false }

  // Ice that's in store or on its way counts only if it lasts into the summer.
  if not has_summer_ice(company, town, date, next_winter, with_repeats: false) { return true }

  // If it lasts by an agent's care, Repeat's fares may leave too little to pay him.
  company.port(town).has_agent
    and not has_summer_ice(company, town, date, next_winter, with_repeats: true)
}

// Whether some month of the town's summer would begin with ice in its store.
fn has_summer_ice(
  take trial: Company,
  town: Town,
  date: Date,
  next_winter: Winter,
  with_repeats: Bool,
) -> Bool {
  for month in date.month..=town.end_of_summer(date.month) {
    if town.is_summer(month) and not trial.port(town).stack.is_empty() { return true }
    winter = if month / 12 == date.month / 12 { date.winter } else { next_winter }
    if with_repeats { _ = trial.repeat_voyages(Date { month, winter }) }
    trial.let_agents_work(Date { month, winter })
    trial.pass_month(Date { month, winter })
  }

  false
}

// Whether a Closed stall is keeping the town's ice from it, in a summer that would break its habit.
fn must_open(company: Company, town: Town, date: Date) -> Bool {
  port = company.port(town)
  market = port.market
  if not town.is_summer(date.month) or town.end_of_summer(date.month) >= last_month { return false }
  if market.demand == 0 or market.had_ice_this_summer { return false }
  if market.pricing != :closed or port.stack.is_empty() { return false }
  if not port.has_agent { return true }

  // An agent will open it, unless he's about to quit or Repeat leaves him no ice.
  var trial = copy company
  _ = trial.repeat_voyages(date)
  trial.let_agents_work(date)
  trial.port(town).market.pricing == :closed
}

// Whether it's February, and a crew can be sent.
fn is_last_month_to_cut(company: Company, date: Date) -> Bool {
  date.month % 12 == 1 and Order.cut(1).refusal(company, date) is none
}

// Whether it's February, and with no more orders Boston's customers would find no ice in June.
pub fn must_cut_for_boston(company: Company, date: Date) -> Bool {
  if date.month % 12 != 1 or company.port(:boston).market.demand == 0 { return false }

  // Ships on Repeat need no orders to carry the ice away.
  var trial = copy company
  for month in date.month..date.month + 4 {
    _ = trial.repeat_voyages(Date { ..date, month })
    trial.let_agents_work(Date { ..date, month })
    trial.pass_month(Date { ..date, month })
  }

  trial.port(:boston).stack.is_empty()
}
