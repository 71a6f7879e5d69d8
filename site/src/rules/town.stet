// The towns, their climates, and what ice is worth in them.
import json { Json }
import ./calendar { Date, Month, Winter }

// A town's appetite is the most tons a month that it can be taught to want. Its worth is the fair
// price of a ton, in dollars, when the air is at 90 degrees.
pub table Town | label: Str | months_away: Int | coldest: Int | hottest: Int | appetite: Int
    | worth: Int {
  boston      | "Boston"      | 0 | 26 | 80 | 15 | 12
  charleston  | "Charleston"  | 1 | 54 | 88 | 25 | 22
  havana      | "Havana"      | 1 | 68 | 90 | 35 | 20
  martinique  | "Martinique"  | 2 | 80 | 88 | 25 | 28
  new_orleans | "New Orleans" | 2 | 57 | 92 | 60 | 36
  rio         | "Rio"         | 3 | 70 | 88 | 50 | 50
  calcutta    | "Calcutta"    | 5 | 74 | 96 | 80 | 70
}

pub Town is Json

// Nobody buys ice in air that's cooler than this.
pub const coolest_for_selling = 60

// How far each month is from the coldest toward the hottest, as a percentage.
const warmth = [0, 4, 20, 42, 65, 85, 96, 100, 82, 56, 32, 10]

// Rio is south of the equator, so its year is half a year out of step.
fn Town.season(self, month: Int) -> Int {
  (month + if self == :rio { 6 } else { 0 }) % 12
}

pub fn Town.is_summer(self, month: Int) -> Bool { 5 <= @season(month) <= 7 }

pub fn Town.is_end_of_summer(self, month: Int) -> Bool { @season(month) == 7 }

// The last month of the summer that's under way, or else of the next.
pub fn Town.end_of_summer(self, month: Int) -> Int { month + (7 - @season(month)).floor_mod(12) }

// Summer is June to August, and in Rio it's December to February.
pub proof fn summer_is_three_months(town: Town, month: Month) {
  claim town.is_summer(month)
    == if town == :rio { month % 12 is 11 | 0 | 1 } else { month % 12 is 5 | 6 | 7 }
  claim town.is_end_of_summer(month) == (month % 12 == if town == :rio { 1 } else { 7 })
}

pub fn Town.degrees(self, date: Date) -> Int {
  usual = @coldest + (@hottest - @coldest) * warmth[@season(date.month)] / 100
  is_wintry = self == :boston and date.is_cutting_season()
  if is_wintry { usual + date.winter.degrees_over_usual } else { usual }
}

pub fn Town.is_warm(self, date: Date) -> Bool { @degrees(date) >= coolest_for_selling }

// No town loses its habit because a summer month was too cool to sell in.
pub proof fn summer_is_always_warm(town: Town, date: Date) {
  require town.is_summer(date.month)
  claim town.is_warm(date)
}

// In dollars a ton.
pub fn Town.fair_price(self, date: Date) -> Int {
  claim result >= 0

  if not @is_warm(date) { return 0 }
  @worth * (@degrees(date) - 50) * date.winter.price_percent / (40 * 100)
}

// Both prices are rounded down to the dollar, which is all that keeps this from being exact.
pub proof fn a_mild_winter_raises_prices_by_half(town: Town, month: Month) {
  spec usual = town.fair_price(Date { month, winter: :fair })
  spec raised = town.fair_price(Date { month, winter: :mild })
  claim usual * 3 / 2 <= raised and raised * 2 < (usual + 1) * 3
  claim town.fair_price(Date { month, winter: :hard }) == usual
}

pub fn Town.hottest_month(self) -> Month {
  if self == :rio { 1 } else { 7 }
}

// The fair price in the town's hottest month.
pub fn Town.best_price(self, winter: Winter) -> Int {
  @fair_price(Date { month: @hottest_month(), winter })
}
