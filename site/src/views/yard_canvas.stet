// The picture of a port's store, in which a drag or the keys move blocks from pile to pile.
import browser
import ../pictures/isometric { yard_height, yard_width }
import ../pictures/pen { Point, pen_for, sharpness }
import ../rules/orders { Order }
import ../rules/port { Port }
import ../rules/town { Town }
import ../session
import ../words { tons }
import ./hand { Hand }
import ./yard_hints { tongs_for }
import ./yard_painting { paint_yard }

pub view YardCanvas(town: Town) {
  var hand = Hand()
  live port = session.ports[Int(town)].port
  live tongs = tongs_for(@hand, @port)

  // The block that was lifted may have melted, been shipped or been left to an agent.
  task let_go_when_the_stack_changes {
    restart on @port.stack, @port.has_agent

    @hand.let_go()
  }

  fn animate(canvas: HTMLCanvasElement) {
    pen = pen_for(canvas) else return
    stillness = window.match_media("(prefers-reduced-motion: reduce)")
    loop {
      now = await Window.next_frame()
      paint_yard(pen, @port, @tongs, if stillness.matches { 0.0 } else { now / 1000.0 })
    }
  }

  <canvas
    id="yard"
    width={yard_width * sharpness}
    height={yard_height * sharpness}
    role="application"
    aria-label="The {@port.building.label} in {town.label}, with {tons(@port.stack.pounds())} of ice"
    tabindex="0"
    on.keyup={if event.key == "Tab" { @hand.move_cursor(@port.stack.room, 0, 0) }}
    on.blur={@hand.lose_focus()}
    on.keydown={if press_key(edit @hand, @port, event) is some(order) { session.give(order) }}
    on.pointerdown={press_pointer(edit @hand, @port, event)}
    on.pointermove={@hand.point_at(point_of(event))}
    on.pointerup={if @hand.set_down(@port) is some(order) { session.give(order) }}
    on.pointercancel={@hand.let_go()}
    on.pointerleave={@hand.lose_pointer()}
    on.mount={await animate(element)}
  ></canvas>
}

fn point_of(event: PointerEvent) -> Point {
  (event.x * yard_width / event.width, event.y * yard_height / event.height)
}

fn press_pointer(edit hand: Hand, port: Port, event: PointerEvent) {
  hand.point_at(point_of(event))
  if event.button == 0 { hand.lift(port) }
}

// Returns the order that moves a block, if the key sets one down.
fn press_key(edit hand: Hand, port: Port, event: KeyEvent) -> Order? {
  if event.ctrl or event.alt or event.meta { return none }
  room = port.stack.room
  var order: Order? = none
  match event.key {
    "ArrowLeft" => hand.move_cursor(room, -1, 0)
    "ArrowRight" => hand.move_cursor(room, 1, 0)
    "ArrowUp" => hand.move_cursor(room, 0, -1)
    "ArrowDown" => hand.move_cursor(room, 0, 1)
    "Enter" | " " => if hand.lifted is none { hand.lift(port) } else { order = hand.set_down(port) }
    "Escape" => hand.let_go()
    else => return none
  }

  event.prevent_default()
  order
}
