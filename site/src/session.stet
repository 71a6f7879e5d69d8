// The game that's being played, and the only ways to change it.
import ./rules/game { Game }
import ./rules/orders { Order }
import ./rules/town { Town }

const transition_ms = 700.0

pub var game = Game(Random.below(1_000_000))
pub live company = @game.company
pub live date = @game.date()

// The town whose port is on show.
pub var town = Town.boston

// The pictures move from this company to the present one, as the progress runs from 0 to 1.
pub var before = @game.company
pub var progress = 1.0

pub fn visit(town: Town) { @town = town }

pub fn allows(order: Order) -> Bool { @game.refusal(order) is none }

// A control is disabled while its order would be refused, so a refusal here needs no message.
pub fn give(order: Order) {
  var next = @game
  next.carry_out(order) catch _ { return }
  move_to(next)
}

pub fn pass_month() {
  var next = @game
  next.pass_month()
  move_to(next)
}

fn move_to(take next: Game) {
  @before = @game.company
  @game = next
  animate()
}

action animate() {
  restart if running

  @progress = 0.0
  start = await Window.next_frame()
  while @progress < 1.0 {
    left = max(0.0, 1.0 - (await Window.next_frame() - start) / transition_ms)
    @progress = 1.0 - left * left
  }
}
