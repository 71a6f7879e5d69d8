// Ten years of trade: a company, the winters that it will meet, and its books so far.
import json { Json }
import ./calendar { Date, Month, Winter, draw_winters, months_in_game, years }
import ./company {
  Company, has_bought_if_demand_rose, has_paid_just_the_fares, has_same_demand_and_sales,
  has_same_ice_if_abroad, has_what_was_ordered, ice_held, is_agents_work, is_port_after_landings,
  is_ship_after_landings, is_traded_in, is_untouched_if_away,
}
import ./news { News }
import ./orders { Order, crew_wages }
import ./port { Outcome, Port }
import ./ship { Landing, Ship }
import ./town { Town }

part game_specs

// The books at the close of a month. All but `remaining` and `demands` are totals since the start.
pub data Entry {
  cut: Int,
  sold: Int,
  melted: Int,
  remaining: Int,
  takings: Int,
  demands: List<Int>,
}

pub Entry is Json

pub type Game {
  pub readonly company: Company,
  pub readonly winters: List<Winter>,
  pub readonly books: List<Entry> = [],
  pub readonly news: List<News>,
}
  claim @winters.size == years and @books.size <= months_in_game
  claim every entry in @books { entry.demands.size == Town.all.size }
  claim every item in @news { item.fits_a_fleet_of(@company.ships.size) }

pub Game is Json

pub fn Game.new(seed: Int) -> Game {
  claim result.month() == 0 and result.company.cut == 0
  claim every port in result.company.ports { not port.has_agent }
  claim every port in result.company.ports { port.town == :boston or port.market.demand == 0 }

  winters = draw_winters(seed)
  Game { company: Company(), winters, news: [:winter(winters[0])] }
}

pub fn Game.month(self) -> Month { @books.size }

pub fn Game.date(self) -> Date {
  claim result.month == @books.size
  claim if result.month < 120 { result.winter == @winters[result.month / 12] }

  Date { month: @month(), winter: @winters.get(@month() / 12) else :fair }
}

pub spec fn Game.ice(self) -> Int { ice_held(@company.ports, @company.ships) }

// With no ice to sell and too little to pay a crew, the company can never earn again.
pub fn Game.is_ruined(self) -> Bool {
  claim result == (@company.cash < 25 and @ice() == 0)

  // Nobody loses the game with a pound of ice anywhere, or with the price of a crew.
  claim if result {
    every port in @company.ports { port.stack.weight() == 0 }
  }

  claim if result {
    every ship in @company.ships { ship.hold.weight() == 0 }
  }

  claim if result { Order.cut(1).cost(@company) > @company.cash }

  @company.cash < crew_wages and @company.remaining() == 0
}

pub fn Game.is_over(self) -> Bool {
  // The claims about a month say nothing of a game that's over, so it mustn't be over too soon.
  claim result == (@books.size == 120 or (@company.cash < 25 and @ice() == 0))

  @month() == months_in_game or @is_ruined()
}

pub fn Game.refusal(self, order: Order) -> orders.Refusal? {
  if @is_over() { :game_is_over } else { order.refusal(@company, @date()) }
}

pub fn Game.carry_out(edit self, order: Order) {
  // An order fails just when it has a refusal, and otherwise takes just its quoted cost.
  claim fails == ((old self).refusal(order) is not none)
  claim if fails {
    identical(self, old self)
  } else {
    @company.cash == old @company.cash - order.cost(old @company)
  }

  claim @company.cash <= old @company.cash
  claim if succeeds { has_what_was_ordered(order, old @company, @company) }
  claim if succeeds and order is :sail(_) { has_paid_just_the_fares(old @company, @company) }
  claim if succeeds and order is :trade_ship(berth, rig) {
    is_traded_in(berth, rig, old @company, @company)
  }

  // No order ends the game.
  claim @is_over() == (old self).is_over()

  // Only an order to cut, in January or February, changes how much ice there is.
  claim @ice() == (old self).ice() or (order is :cut(_) and @month() % 12 <= 1)
  claim @ice() - (old self).ice() == @company.cut - old @company.cut

  // No order reaches a town's habit, the ice that has left Boston, the calendar or the weather.
  claim every i, before in old @company.ports {
    has_same_demand_and_sales(before, @company.ports[i])
  }

  claim every i, before in old @company.ports { has_same_ice_if_abroad(before, @company.ports[i]) }
  claim every i, before in old @company.ships { is_untouched_if_away(before, @company.ships[i]) }
  claim @books == old @books and @winters == old @winters

  if @is_over() { fail orders.Refusal.game_is_over }
  @company.carry_out(order, @date())
}

// Ships on Repeat load, agents work, towns buy, the rest melts, and then ships arrive and unload.
pub fn Game.pass_month(edit self) {
  spec loaded = (old self).after_loading()
  spec minded = (old self).after_agents()
  claim if (old self).is_over() {
    identical(self, old self)
  } else {
    @month() == (old self).month() + 1
      and @winters == old @winters
      and is_agents_work(loaded, minded)
      and has_each_port_passed_a_month(old self, @company)
      and has_each_ship_passed_a_month(old self, @company)
      and has_each_town_followed_the_summer_rule(old self, @company)
      and has_each_forecast_come_true(old self, @company)
      and has_cash_changed_as_due(old self, @company)
  }

  // A month adds no ice, even when ships on Repeat sail in it.
  claim @company.cut == old @company.cut and @ice() <= (old self).ice()
  claim every i, before in old @company.ports {
    has_bought_if_demand_rose(before, @company.ports[i])
  }

  claim have_late_ships_stayed_home(old self, @company)

  if @is_over() { return }
  before = copy @company
  delays = @company.repeat_voyages(@date())
  prove @company == loaded
  @company.let_agents_work(@date())
  prove identical(@company, minded)
  @company.sell_melt_and_land(@date())
  @books.push(@entry())
  if @month() < months_in_game {
    @news = @weather_news() + delays + news.between(before, @company, @date(), @expected_winter())
  } else {
    @news = []
  }
}

// What this month will do in a port, once ships on Repeat have loaded and agents have worked.
pub fn Game.forecast(self, town: Town) -> Outcome {
  spec port = @after_agents().ports[Int(town)]
  spec later = port.after_month(@date())
  claim later.market.bought == port.market.bought + result.sold
  claim later.stack.weight() == port.stack.weight() - result.sold - result.melted

  @after_agents().port(town).forecast(@date())
}

// The fair price at the height of the town's coming summer.
pub fn Game.best_price(self, town: Town) -> Int {
  is_past = @month() % 12 > town.hottest_month()
  town.best_price(if is_past { @expected_winter() } else { @date().winter })
}

// How a docked ship's planned voyage would end, if it began now.
pub fn Game.trial_voyage(self, ship: Ship) -> Landing {
  ship.trial_voyage(@company.port(:boston).stack, @date(), @expected_winter())
}

// The company once its agents have worked too, which is how the month's weather finds it.
pub fn Game.after_agents(self) -> Company {
  var trial = @after_loading()
  if not @is_over() { trial.let_agents_work(@date()) }
  trial
}

// The company once its ships on Repeat have sailed.
pub fn Game.after_loading(self) -> Company {
  claim every i, before in @company.ports { has_same_demand_and_sales(before, result.ports[i]) }

  var trial = copy @company
  _ = trial.repeat_voyages(@date())
  trial
}

fn Game.weather_news(self) -> List<News> {
  if @month() % 12 == 0 { return [:winter(@date().winter)] }
  if @month() % 12 == almanac_month and @expects_mild_winter() { return [:mild_winter_ahead] }
  []
}

// The almanac comes out in September, and is never wrong.
const almanac_month = 8

pub fn Game.expects_mild_winter(self) -> Bool {
  @month() % 12 >= almanac_month and @winters.get(@month() / 12 + 1) == :mild
}

// A forecast that looks past December knows only what the almanac has told.
pub fn Game.expected_winter(self) -> Winter {
  if @expects_mild_winter() { :mild } else { :fair }
}

// The books as they stand now.
pub fn Game.entry(self) -> Entry {
  Entry {
    cut: @company.cut,
    sold: @company.sold(),
    melted: @company.melted,
    remaining: @company.remaining(),
    takings: @company.takings,
    demands: @company.ports.map(port => Int(port.market.demand)),
  }
}
