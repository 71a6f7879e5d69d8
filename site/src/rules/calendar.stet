// The game's ten years are counted in months, from January 1806.
import json { Json }
import random

pub const first_year = 1806
pub const years = 10
pub const months_in_game = years * 12
pub const final_month = months_in_game - 1

const month_names: List<Text> = [
  "January", "February", "March", "April", "May", "June",
  "July", "August", "September", "October", "November", "December",
]

// A game that has run its course stands at the month after the final one.
pub type Month = Int where 0 <= it <= months_in_game

// A winter sets how many crews the pond will bear in a month, and how many blocks each can cut.
// After a mild one nobody has ice, so prices are high all year.
pub table Winter | crews: Int | blocks_per_crew: Int | degrees_over_usual: Int
    | price_percent: Int {
  hard | 30 | 25 | -8 | 100
  fair | 25 | 20 | 0  | 100
  mild | 5  | 6  | 9  | 150
}

pub Winter is Json

// A month, and the winter that its year began with. Together they decide the weather.
pub data Date { month: Month, winter: Winter }

pub fn Date.is_cutting_season(self) -> Bool { @month % 12 <= 1 }

// The winter of the year that holds that month, which is this year or the next.
pub fn Date.winter_in(self, month: Int, next_winter: Winter) -> Winter {
  if month / 12 == @month / 12 { @winter } else { next_winter }
}

pub fn month_name(month: Int) -> Text { month_names[month % 12] }

pub fn month_and_year(month: Int) -> Text { "{month_name(month)} {first_year + month / 12}" }

// One of the third to fifth winters is mild, and one of the seventh to ninth.
pub fn draw_winters(seed: Int) -> List<Winter> {
  var rng = random.new(seed)
  var winters: List<Winter> = [:fair]
  for _ in 1..years {
    winters.push(if rng.chance(0.4) { :hard } else { :fair })
  }

  winters[2 + rng.below(3)] = :mild
  winters[6 + rng.below(3)] = :mild
  winters
}
