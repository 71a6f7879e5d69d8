// The three warnings that a town may lose its habit: when each is raised, and how long it holds.
import ./calendar { Date, Winter, final_month }
import ./company { Company }
import ./game { Game }
import ./lookahead { Lookahead }
import ./news { News }
import ./town { Town }

// A warning is told and saved as the piece of news that has the same name.
pub type Warning = habit_at_risk(Town) | stall_closed(Town) | boston_needs_ice

pub fn warning_in(item: News) -> Warning? {
  match item {
    :habit_at_risk(town) => :habit_at_risk(town)
    :stall_closed(town) => :stall_closed(town)
    :boston_needs_ice => :boston_needs_ice
    else => none
  }
}

pub fn Warning.town(self) -> Town {
  match self {
    :habit_at_risk(town) | :stall_closed(town) => town
    :boston_needs_ice => :boston
  }
}

// The warnings about that town that a month begins with.
pub fn raised(company: Company, town: Town, date: Date, next_winter: Winter) -> List<News> {
  var news = List<News>()
  if is_habit_at_risk(company, town, date, next_winter) { news.push(:habit_at_risk(town)) }
  if is_stall_closed(company, town, date, next_winter) { news.push(:stall_closed(town)) }
  if town == :boston and does_boston_need_ice(company, date, next_winter) {
    news.push(:boston_needs_ice)
  }

  news
}

// Whether the habit is still in danger, after the orders that have been given this month.
pub fn Warning.still_holds(self, game: Game) -> Bool {
  (date, next_winter) = (game.date(), game.expected_winter())
  match self {
    // A ship that Repeat will send this month is as good as sent.
    :habit_at_risk(town) => is_habit_at_risk(game.after_loading(), town, date, next_winter)

    // Only a sale answers this, and shipping the stall's ice away doesn't.
    :stall_closed(town) => game.forecast(town).sold == 0
    :boston_needs_ice => does_boston_need_ice(game.company, date, next_winter)
  }
}

// This month's warnings that no longer hold.
pub fn answered(game: Game) -> List<Warning> {
  game.news.filter_map(warning_in).filter(warning => not warning.still_holds(game))
}

// This month's warnings that still hold, in the order of the tabs.
pub fn unanswered(game: Game) -> List<Warning> {
  game.news.filter_map(warning_in)
    .filter(warning => warning.still_holds(game))
    .sorted_by(warning => Int(warning.town()))
}

// Whether a ship would have to sail this month, to save the town from a summer without ice.
fn is_habit_at_risk(company: Company, town: Town, date: Date, next_winter: Winter) -> Bool {
  (market, arrival) = (company.port(town).market, date.month + town.months_away)
  if town == :boston or market.demand == 0 or market.had_ice_this_summer { return false }
  if arrival > final_month or not town.is_end_of_summer(arrival) { return false }

  // Ice that's in store or on its way counts only if it lasts into the summer.
  if not has_summer_ice(Lookahead(company, date, next_winter, with_repeats: false), town) {
    return true
  }

  // If it lasts by an agent's care, Repeat's fares may leave too little to pay him.
  company.port(town).has_agent and not has_summer_ice(Lookahead(company, date, next_winter), town)
}

// Whether some month of the town's summer would begin with ice in its store.
fn has_summer_ice(take ahead: Lookahead, town: Town) -> Bool {
  today = ahead.date.month
  for month in today..=town.end_of_summer(today) {
    ahead.go_to(month)
    if town.is_summer(month) and not ahead.company.port(town).stack.is_empty() { return true }
  }

  false
}

// Whether a Closed stall is keeping the town's ice from it, in a summer that would break its habit.
fn is_stall_closed(company: Company, town: Town, date: Date, next_winter: Winter) -> Bool {
  port = company.port(town)
  market = port.market
  if not town.is_summer(date.month) or town.end_of_summer(date.month) > final_month { return false }
  if market.demand == 0 or market.had_ice_this_summer { return false }
  if market.pricing != :closed or port.stack.is_empty() { return false }
  if not port.has_agent { return true }

  // An agent will open it, unless he's about to quit or Repeat leaves him no ice.
  var ahead = Lookahead(company, date, next_winter)
  ahead.follow_standing_orders()
  ahead.company.port(town).market.pricing == :closed
}

// Whether it's February, and with no more orders Boston's customers would find no ice in June.
fn does_boston_need_ice(company: Company, date: Date, next_winter: Winter) -> Bool {
  if date.month % 12 != 1 or company.port(:boston).market.demand == 0 { return false }

  // Ships on Repeat need no orders to carry the ice away.
  var ahead = Lookahead(company, date, next_winter)
  ahead.go_to(date.month + 4)
  ahead.company.port(:boston).stack.is_empty()
}
