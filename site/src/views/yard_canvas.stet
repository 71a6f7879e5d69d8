// The picture of a port's store, in which a drag or the keys move blocks from pile to pile.
import browser
import ../pictures/figures { draw_crews }
import ../pictures/isometric { square_under, yard_height, yard_width }
import ../pictures/pen { Pen, Point, pen_for, sharpness }
import ../pictures/scenery { draw_scenery }
import ../pictures/tongs { draw_carried_block, draw_pointed_pile }
import ../pictures/yard { draw_yard }
import ../rules/orders { Refusal }
import ../rules/town { Town }
import ../session
import ../words { tons }

pub view YardCanvas(town: Town) {
  var pointer: Point? = none
  var cursor: (Int, Int)? = none  // Where the arrow keys are on the floor.
  var lifted: Int? = none

  live port = session.ports[Int(town)].port
  live pointed = match (@cursor, @pointer) {
    (some((x, y)), _) => @port.stack.room.square_at(x, y)
    (none, some(point)) => square_under(@port.stack, point)
    (none, none) => none
  }

  fn follow(event: PointerEvent) {
    @cursor = none
    @pointer = (event.x * yard_width / event.width, event.y * yard_height / event.height)
  }

  // The cursor starts in the middle of the floor.
  fn move_cursor(along: Int, across: Int) {
    room = @port.stack.room
    (x, y) = @cursor else (room.length / 2, room.width / 2)
    @cursor = ((x + along).clamp(0, room.length - 1), (y + across).clamp(0, room.width - 1))
  }

  fn press(event: KeyEvent) {
    if event.ctrl or event.alt or event.meta { return }
    match event.key {
      "ArrowLeft" => move_cursor(-1, 0)
      "ArrowRight" => move_cursor(1, 0)
      "ArrowUp" => move_cursor(0, -1)
      "ArrowDown" => move_cursor(0, 1)
      "Enter" | " " => if @lifted is none { lift() } else { set_down() }
      "Escape" => @lifted = none
      else => return
    }

    event.prevent_default()
  }

  fn leave() {
    @cursor = none
    @lifted = none
  }

  fn lift() {
    square = @pointed else return
    if @port.stack.piles[square] > 0 and not @port.has_agent { @lifted = square }
  }

  fn set_down() {
    from = @lifted.take() else return
    session.give(:move_block(town, from, @pointed else return))
  }

  // The block that was lifted may have melted, been shipped or been left to an agent.
  task let_go_when_the_stack_changes {
    restart on @port.stack, @port.has_agent

    @lifted = none
  }

  fn draw(pen: Pen, seconds: F64) {
    draw_scenery(pen, town, session.date, seconds)
    if town == :boston { draw_crews(pen, session.company.crews_out, seconds) }
    draw_yard(pen, session.before.port(town), @port, session.date, session.progress, seconds)
    square = @pointed else return
    if session.game.is_over() { return }
    if @port.has_agent {
      if @cursor is not none or @port.stack.piles[square] > 0 {
        draw_pointed_pile(pen, @port.stack, square, Refusal.left_to_agent.reason)
      }
    } else if @lifted is some(from) and from != square {
      draw_carried_block(pen, @port.stack, from, square)
    } else if @cursor is not none {
      hint = if @lifted is none {
        "Arrows choose a pile, and Enter lifts a block."
      } else {
        "Arrows carry the block, and Enter sets it down."
      }

      draw_pointed_pile(pen, @port.stack, square, hint)
    } else if @port.stack.piles[square] > 0 {
      draw_pointed_pile(pen, @port.stack, square, "Drag to move a block.")
    }
  }

  fn paint(canvas: HTMLCanvasElement) {
    pen = pen_for(canvas) else return
    stillness = window.match_media("(prefers-reduced-motion: reduce)")
    loop {
      now = await Window.next_frame()
      draw(pen, if stillness.matches { 0.0 } else { now / 1000.0 })
    }
  }

  <canvas
    id="yard"
    width={yard_width * sharpness}
    height={yard_height * sharpness}
    role="application"
    aria-label="The {@port.building.label} in {town.label}, with {tons(@port.stack.pounds())} of ice"
    tabindex="0"
    on.keyup={if event.key == "Tab" { move_cursor(0, 0) }}
    on.blur={leave()}
    on.keydown={press(event)}
    on.pointerdown={
      follow(event)
      if event.button == 0 { lift() }
    }
    on.pointermove={follow(event)}
    on.pointerup={set_down()}
    on.pointercancel={@lifted = none}
    on.pointerleave={@pointer = none}
    on.mount={await paint(element)}
  ></canvas>
}
