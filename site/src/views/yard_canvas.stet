// The picture of a port's store, in which blocks can be dragged from pile to pile.
import browser
import ../pictures/figures { draw_crews }
import ../pictures/isometric { square_under, yard_height, yard_width }
import ../pictures/pen { Pen, Point, pen_for, sharpness }
import ../pictures/scenery { draw_scenery }
import ../pictures/tongs { draw_carried_block, draw_pointed_pile }
import ../pictures/yard { draw_yard }
import ../rules/town { Town }
import ../session
import ../words { tons }

pub view YardCanvas(town: Town) {
  var pointer: Point? = none
  var lifted: Int? = none
  live port = session.company.port(town)
  live pointed = if @pointer is some(point) { square_under(@port.stack, point) } else { none }

  fn follow(event: PointerEvent) {
    @pointer = (event.x * yard_width / event.width, event.y * yard_height / event.height)
  }

  fn lift(event: PointerEvent) {
    follow(event)
    square = @pointed else return
    if event.button == 0 and @port.stack.piles[square] > 0 { @lifted = square }
  }

  fn set_down() {
    from = @lifted.take() else return
    session.give(:move_block(town, from, @pointed else return))
  }

  // The block that was lifted may have melted or been shipped.
  task let_go_when_the_stack_changes {
    restart on @port.stack

    @lifted = none
  }

  fn draw(pen: Pen, seconds: F64) {
    draw_scenery(pen, town, session.date, seconds)
    if town == :boston { draw_crews(pen, session.company.crews_out, seconds) }
    draw_yard(pen, session.before.port(town), @port, session.date, session.progress, seconds)
    square = @pointed else return
    if session.game.is_over() { return }
    if @lifted is some(from) and from != square {
      draw_carried_block(pen, @port.stack, from, square)
    } else {
      draw_pointed_pile(pen, @port.stack, square)
    }
  }

  fn paint(canvas: HTMLCanvasElement) {
    pen = pen_for(canvas) else return
    stillness = window.match_media("(prefers-reduced-motion: reduce)")
    loop {
      now = await Window.next_frame()
      draw(pen, if stillness.matches { 0.0 } else { now / 1000.0 })
    }
  }

  <canvas
    id="yard"
    width={yard_width * sharpness}
    height={yard_height * sharpness}
    role="img"
    aria-label="The {@port.building.label} in {town.label}, with {tons(@port.stack.pounds())} of ice"
    on.pointerdown={lift(event)}
    on.pointermove={follow(event)}
    on.pointerup={set_down()}
    on.pointercancel={@lifted = none}
    on.pointerleave={@pointer = none}
    on.mount={await paint(element)}
  ></canvas>
}
