// Puts a port's picture together, from the back to the front.
import ../pictures/figures { draw_crews }
import ../pictures/pen { Pen }
import ../pictures/scenery { draw_scenery }
import ../pictures/tongs { Tongs, draw_tongs }
import ../pictures/yard { draw_yard }
import ../rules/port { Port }
import ../session

pub fn paint_yard(pen: Pen, port: Port, tongs: Tongs?, seconds: F64) {
  town = port.town
  draw_scenery(pen, town, session.date, seconds)
  if town == :boston { draw_crews(pen, session.company.crews_out, seconds) }
  draw_yard(pen, session.before.port(town), port, session.date, session.progress, seconds)
  if tongs is some(held) and not session.game.is_over() { draw_tongs(pen, port.stack, held) }
}
