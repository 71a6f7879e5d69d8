// A town's habit of buying ice: how it's taught, fed and broken.
import json { Json }
import ./calendar { Date, Month }
import ./melting { Pounds }
import ./stack { block_pounds }
import ./town { Town }

// The columns are percentages: of the fair price that's asked, of the demand that will pay it, and
// of each sale that's added to the demand.
pub table Pricing | label: Str | price_percent: Int | buying_percent: Int | teaching_percent: Int {
  samples         | "Samples"  | 25                 | 100                 | 50
  fair            | "Fair"     | 100                | 100                 | 6
  dear            | "Dear"     | 160                | 60                  | 0
  closed          | "Closed"   | 0                  | 0                   | 0
}

pub Pricing is Json

// The demand is in pounds a month. Only `record_sales` changes it, or what the town has bought.
pub type Market {
  pub readonly demand: Pounds,
  pub readonly bought: Pounds = 0,
  pub readonly had_ice_this_summer: Bool = false,
  pub pricing: Pricing,
}

pub Market is Json

// Only Boston starts with any use for ice.
pub fn Market.new(town: Town) -> Market {
  claim result.bought == 0 and (town == :boston or result.demand == 0)

  if town == :boston { return Market { demand: 6 * block_pounds, pricing: :fair } }
  Market { demand: 0, pricing: :samples }
}

// In dollars a ton.
pub fn Pricing.price(self, town: Town, date: Date) -> Int {
  claim result >= 0

  (town.fair_price(date) * @price_percent).ceil_div(100)
}

// What the town would take this month. Samples also draw people who have no habit yet.
pub fn Market.wanted(self, town: Town, date: Date) -> Pounds {
  claim if @demand == 0 and @pricing != :samples { result == 0 }

  // Nobody buys below 60 degrees. From there up, samples always find takers, and everyone who has
  // the habit pays a fair price.
  claim if town.degrees(date) < 60 or @pricing == :closed { result == 0 }
  claim if town.degrees(date) >= 60 and @pricing == :samples { result > @demand }
  claim if town.degrees(date) >= 60 and @pricing == :fair { result == @demand }

  if not town.is_warm(date) { return 0 }
  curious = if @pricing == :samples { town.appetite * block_pounds / 4 } else { 0 }
  @demand * @pricing.buying_percent / 100 + curious
}

// Lets a month pass in which that much ice reached the town's customers.
pub fn Market.record_sales(edit self, town: Town, date: Date, sold: Pounds) {
  claim @bought == old @bought + sold
  claim @follows_the_summer_rule(old self, town, date.month)
  claim if @demand > old @demand { sold > 0 }

  // Samples do teach a town, if there's more than a pound of them and enough for its customers.
  claim if @pricing == :samples and sold >= max(2, old @demand) {
    @demand > old @demand or @demand == town.appetite * block_pounds
  }

  // A tenth of those who go without in a warm month give up the habit.
  lost = if town.is_warm(date) { max(0, @demand - sold) / 10 } else { 0 }
  taught = sold * @pricing.teaching_percent / 100
  @demand = min(@demand - lost + taught, town.appetite * block_pounds)
  @bought += sold

  @had_ice_this_summer = town.is_summer(date.month) and (@had_ice_this_summer or sold > 0)
  if town.is_end_of_summer(date.month) and not @had_ice_this_summer { @demand = 0 }
}

// A market remembers whether it has bought ice since this summer began. If it hasn't by the
// summer's end, its habit is broken, and nothing else breaks one.
pub spec fn Market.follows_the_summer_rule(
  self,
  earlier: Market,
  town: Town,
  month: Month,
) -> Bool {
  was_served = earlier.had_ice_this_summer or @bought > earlier.bought
  @bought >= earlier.bought
    and @had_ice_this_summer == (town.is_summer(month) and was_served)
    and if town.is_end_of_summer(month) and not was_served {
      @demand == 0
    } else {
      @demand > 0 or earlier.demand == 0
    }
}

// A claim can't call `record_sales`, which edits, so it calls this.
pub fn Market.after_sales(take self, town: Town, date: Date, sold: Pounds) -> Market {
  @record_sales(town, date, sold)
  self
}
