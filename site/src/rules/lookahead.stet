// A copy of the company that's given no more orders, to see what would become of it. Unlike a game,
// it goes on after ruin, and its next winter is only the one that's expected.
import ./calendar { Date, Month, Winter }
import ./company { Company }

pub type Lookahead {
  pub readonly company: Company,
  pub readonly date: Date,
  next_winter: Winter,
  with_repeats: Bool,
}

pub fn Lookahead.new(
  take company: Company,
  date: Date,
  next_winter: Winter,
  with_repeats: Bool = true,
) -> Lookahead {
  Lookahead { company, date, next_winter, with_repeats }
}

// Ships on Repeat load, and then agents work, as they do before a month's customers come.
pub fn Lookahead.follow_standing_orders(edit self) {
  if @with_repeats { _ = @company.repeat_voyages(@date) }
  @company.let_agents_work(@date)
}

// Passes whole months until that one begins.
pub fn Lookahead.go_to(edit self, month: Month) {
  while @date.month < month {
    @follow_standing_orders()
    @company.sell_melt_and_land(@date)
    @date = Date { month: @date.month + 1, winter: @date.winter_in(@date.month + 1, @next_winter) }
  }
}
