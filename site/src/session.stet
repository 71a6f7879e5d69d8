// The game that's being played, and the only ways to change it.
import storage
import extra/undo
import ./rules/game { Game }
import ./rules/orders { Order }
import ./rules/shown_port { shown_ports }
import ./rules/town { Town }

const transition_ms = 700.0
const running_month = 1s

live saved = storage.slot("game", Game(0), on.outside_change: follow_other_tab())

pub var game: Game = @saved.found else new_game()
pub live has_lost_save = @saved.is_unreadable and @game.month() == 0
pub live company = @game.company
pub live date = @game.date()
pub live ports = shown_ports(@game)

// The town whose port is on show.
pub var town = Town.boston
pub live forecast = @game.forecast(@town)

// The pictures move from this company to the present one, as the progress runs from 0 to 1.
pub var before = @game.company
pub var progress = 1.0

// Only this month's orders can be undone, so that nobody can look ahead at the weather.
var history = undo.History<Game>.new()
var last_slider: Slider? = none
pub live can_undo = @history.can_undo()

pub var is_running = false

fn new_game() -> Game { Game(Random.below(1_000_000)) }

pub fn visit(town: Town) { @town = town }

// A control is disabled while its order would be refused, so a refusal here needs no message.
pub fn give(order: Order) {
  var next = @game
  next.carry_out(order) catch _ { return }
  if next == @game { return }
  slider = slider_behind(order)
  if slider is none or slider != @last_slider { @history.record(@game) }
  @last_slider = slider
  move_to(next)
}

// A slider gives an order at each notch, and they're undone together.
type Slider = length(Town) | width(Town) | cargo(ship: Int)

fn slider_behind(order: Order) -> Slider? {
  match order {
    :restack(town, to) if to.length != @company.port(town).footprint.length => :length(town)
    :restack(town, _) => :width(town)
    :set_plan(ship, plan) if plan.tons != @company.ships[ship].plan.tons => :cargo(ship)
    else => none
  }
}

pub fn take_back() {
  var earlier = @game
  @last_slider = none
  if @history.undo(edit earlier) { move_to(earlier) }
}

pub fn pass_month() {
  if @game.is_over() { return }
  var next = @game
  next.pass_month()
  forget_orders()
  move_to(next)
  if @game.month() % 12 == 0 { @town = :boston }
  if @game.news.any(item => item.is_urgent()) { @is_running = false }
}

pub fn set_running(is_running: Bool) { @is_running = is_running and not @game.is_over() }

task let_months_pass {
  run while @is_running

  loop {
    // allow(stops-itself): urgent news stops the clock, and there's nothing left to do after it.
    pass_month()
    await sleep(running_month)
  }
}

pub fn start_over() {
  forget_orders()
  @is_running = false
  @town = :boston
  move_to(new_game())
}

fn follow_other_tab() {
  forget_orders()
  @is_running = false
  @game = @saved.found else return
  @before = @game.company
}

fn forget_orders() {
  @history.clear()
  @last_slider = none
}

// A tab that was frozen hasn't heard what others saved meanwhile. Returns true if it was behind.
fn catch_up() -> Bool {
  shown = copy @game
  @saved.read_again()
  @game != shown
}

// A move that was made on an outdated game is dropped, since saving it would erase the later play.
fn move_to(take next: Game) {
  if catch_up() { return }
  @before = @game.company
  @game = next
  @saved.set(@game)
  if @game.is_over() { @is_running = false }
  animate()
}

action animate() {
  restart if running

  @progress = 0.0
  start = await Window.next_frame()
  while @progress < 1.0 {
    left = max(0.0, 1.0 - (await Window.next_frame() - start) / transition_ms)
    @progress = 1.0 - left * left
  }
}
