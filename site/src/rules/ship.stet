// Ships, and the voyages on which their cargoes shrink.
import json { Json }
import ./calendar { Date, Winter, months_in_game }
import ./melting { Pounds, Sawdust }
import ./room { Room }
import ./stack { Stack, block_pounds }
import ./town { Town }

// The wages are for a month at sea.
pub table Rig | label: Str | room: Room                               | cost: Int | wages: Int {
  sloop       | "sloop"    | Room { length: 5, width: 4, height: 3 }  | 400       | 25
  brig        | "brig"     | Room { length: 7, width: 5, height: 4 }  | 1200      | 40
  clipper     | "clipper"  | Room { length: 10, width: 7, height: 5 } | 3500      | 70
}

pub Rig is Json

pub fn Rig.is_larger_than(self, other: Rig) -> Bool { @room.blocks() > other.room.blocks() }

pub type Destination = Town where it != :boston
pub type Tons = Int where 1 <= it <= 350

// A ship's orders for its next voyage.
pub data Plan { to: Destination, tons: Tons, sawdust: Sawdust, repeats: Bool = false }

pub Plan is Json

// Whether a cargo that sailed on that date would land with no month left in which it could be sold.
pub fn Plan.is_too_late(self, date: Date) -> Bool {
  claim result
    == every month in date.month + @to.months_away..120 { @to.degrees(Date { ..date, month }) < 60 }

  for month in date.month + @to.months_away..months_in_game {
    if @to.is_warm(Date { ..date, month }) { return false }
  }

  true
}

pub type Leg = docked | outbound | anchored | homebound

pub Leg is Json

pub data Landing { town: Town, month: Int, loaded: Pounds, landed: Pounds }

pub Landing is Json

pub type Ship {
  pub readonly rig: Rig,
  pub hold: Stack,
  pub plan: Plan,
  // The plan that it last sailed under, which new orders don't change.
  pub readonly voyage: Plan,
  pub readonly loaded: Pounds = 0,
  pub readonly leg: Leg = :docked,
  pub readonly months_from_home: Int = 0,
  pub readonly landings: List<Landing> = [],
}
  // A ship is never beyond either end of its voyage, so it can't sail past its port.
  claim match @leg {
    :docked => @months_from_home == 0
    :outbound => 0 <= @months_from_home < @voyage.to.months_away
    :anchored => @months_from_home == @voyage.to.months_away
    :homebound => 0 < @months_from_home <= @voyage.to.months_away
  }
  claim every method except [load_and_sail] { @voyage == old @voyage }

pub Ship is Json

pub fn Ship.new(rig: Rig) -> Ship {
  claim result.hold.weight() == 0

  plan = Plan { to: :havana, tons: rig.room.blocks(), sawdust: :packed }
  Ship { rig, hold: Stack(rig.room), plan, voyage: plan }
}

pub fn Ship.can_trade_for(self, rig: Rig) -> Bool { @leg == :docked and rig.is_larger_than(@rig) }

// The new ship takes over the old one's plan and landings, and any ice that's still aboard.
pub fn Ship.trade_for(edit self, rig: Rig) {
  require @can_trade_for(rig)
  claim @is_successor_of(old self, rig)

  if @plan.tons == @rig.room.blocks() { @plan.tons = rig.room.blocks() }
  @hold.move_into(rig.room, @hold.snug_footprint_in(rig.room))
  @rig = rig
}

// Whether this ship is of that kind, lies in Boston, and has lost nothing that the former one had.
pub spec fn Ship.is_successor_of(self, former: Ship, rig: Rig) -> Bool {
  was_for_full_hold = former.plan.tons == former.rig.room.blocks()
  (@rig == rig and @hold.room == rig.room and @leg == :docked)
    and @plan == Plan { ..former.plan, tons: @plan.tons }
    and @plan.tons == (if was_for_full_hold { rig.room.blocks() } else { former.plan.tons })
    and @hold.weight() == former.hold.weight()
    and @voyage == former.voyage
    and @landings == former.landings
}

// The wages there and back, and sawdust for what's aboard once she has loaded from that store.
pub fn Ship.fare(self, store: Stack) -> Int {
  pounds = @hold.pounds() + min(min(@pounds_to_load(), store.pounds()), @hold.space())
  2 * @plan.to.months_away * @rig.wages + @plan.sawdust.layers * pounds.ceil_div(6 * block_pounds)
}

// What a ship that has just sailed should have paid. A dollar buys a layer of sawdust for each six
// tons in her hold, or part of six.
pub spec fn Ship.fare_due(self) -> Int {
  if @leg == :docked { return 0 }
  2 * @voyage.to.months_away * @rig.wages + @voyage.sawdust.layers * @hold.weight().ceil_div(12_000)
}

// The ice that the plan needs, beyond any that's still aboard.
pub fn Ship.pounds_to_load(self) -> Pounds { max(0, @plan.tons * block_pounds - @hold.pounds()) }

pub fn Ship.load_and_sail(edit self, edit store: Stack) {
  require @leg == :docked
  claim @hold.weight() + store.weight() == old @hold.weight() + old store.weight()

  // The hold is topped up to the plan, as far as there's ice and room. What's aboard stays aboard.
  spec within_reach = old @hold.weight() + min(old store.weight(), old @hold.space())
  claim @hold.weight() == max(old @hold.weight(), min(@plan.tons * block_pounds, within_reach))
  claim @loaded == @hold.weight() and @voyage == old @plan and @leg == :outbound

  // No ice sails in sawdust that wasn't paid for, and no sawdust is paid for that isn't used.
  claim (old self).fare(old store) == @fare_due()

  store.move_to(edit @hold, @pounds_to_load(), @rig.room.whole_floor())
  @loaded = @hold.pounds()
  @hold.restack(@hold.snug_footprint_in(@rig.room))
  @voyage = @plan
  @leg = :outbound
}

pub fn Ship.turn_for_home(edit self) {
  require @leg == :anchored

  @leg = :homebound
}

// At sea, the air is between Boston's and the far port's, by how far the ship is in mid-month.
pub fn Ship.degrees(self, date: Date) -> Int {
  spec boston = Town.boston.degrees(date)
  spec port = @voyage.to.degrees(date)
  spec halves = 2 * @voyage.to.months_away
  claim result == match @leg {
    :docked => boston
    :outbound => boston + (port - boston) * (2 * @months_from_home + 1) / halves
    :anchored => port
    :homebound => boston + (port - boston) * (2 * @months_from_home - 1) / halves
  }

  // The sea is never colder than both ends of the voyage, or hotter than both.
  claim min(boston, port) <= result <= max(boston, port)

  (home, away) = (Town.boston.degrees(date), @voyage.to.degrees(date))
  half_months = 2 * @months_from_home + @leg.heading()
  home + (away - home) * half_months / (2 * @voyage.to.months_away)
}

fn Leg.heading(self) -> Int {
  match self {
    :outbound => 1
    :homebound => -1
    :docked | :anchored => 0
  }
}

// Returns the pounds that melted.
pub fn Ship.pass_month(edit self, date: Date) -> Pounds {
  claim @hold.weight() == old @hold.weight() - result

  // Wherever the ship is, its hold melts, in the sawdust that was paid for when it sailed.
  claim @hold.is_left_of(old @hold, (old self).degrees(date), old @voyage.sawdust)
  claim every town: Town { (@harbor() == town) == (old self).is_due_at(town) }

  melted = @hold.melt(@degrees(date), @voyage.sawdust)
  @months_from_home += @leg.heading()
  if @leg == :homebound and @months_from_home == 0 { @leg = :docked }
  if @leg == :outbound and @months_from_home == @voyage.to.months_away {
    @leg = :anchored
    @landings.push(Landing {
      town: @voyage.to,
      month: date.month + 1,
      loaded: @loaded,
      landed: @hold.pounds(),
    })
  }

  melted
}

// A claim can't call `pass_month`, which edits, so it calls this.
pub fn Ship.after_month(take self, date: Date) -> Ship {
  _ = @pass_month(date)
  self
}

// How the planned voyage would end if it began now.
pub fn Ship.trial_voyage(self, take store: Stack, date: Date, next_winter: Winter) -> Landing {
  var trial = copy self
  trial.load_and_sail(edit store)
  arrival = date.month + @plan.to.months_away
  for month in date.month..arrival {
    // The voyage may outlast the game's dates, and its weather needs only the month of the year.
    _ = trial.pass_month(Date { month: month % 12, winter: date.winter_in(month, next_winter) })
  }

  landing = trial.landings.last() else panic("a voyage ends with a landing")
  Landing { ..landing, month: arrival }
}

// Whether the ship will lie in that town's harbor as this month ends.
pub spec fn Ship.is_due_at(self, town: Town) -> Bool {
  match @leg {
    :docked | :homebound => town == :boston and @months_from_home <= 1
    :outbound | :anchored => town == @voyage.to and @months_from_home >= town.months_away - 1
  }
}

// The town that she's making for, or lying in.
pub fn Ship.bound_for(self) -> Town {
  match @leg {
    :outbound | :anchored => @voyage.to
    :homebound | :docked => :boston
  }
}

pub fn Ship.harbor(self) -> Town? {
  match @leg {
    :docked => :boston
    :anchored => @voyage.to
    :outbound | :homebound => none
  }
}
