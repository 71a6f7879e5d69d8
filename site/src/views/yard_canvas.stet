import browser
import ../pictures/figures { draw_crews }
import ../pictures/isometric { yard_height, yard_width }
import ../pictures/pen { pen_for, sharpness }
import ../pictures/scenery { draw_scenery }
import ../pictures/yard { draw_yard }
import ../rules/port { Port }
import ../session
import ../words { tons }

fn paint(canvas: HTMLCanvasElement) {
  pen = pen_for(canvas) else return
  stillness = window.match_media("(prefers-reduced-motion: reduce)")
  loop {
    now = await Window.next_frame()
    seconds = if stillness.matches { 0.0 } else { now / 1000.0 }
    (before, port) = (session.before.port(session.town), session.company.port(session.town))
    draw_scenery(pen, session.town, session.date, seconds)
    if session.town == :boston { draw_crews(pen, session.company.crews_out, seconds) }
    draw_yard(pen, before, port, session.date, session.progress, seconds)
  }
}

pub view YardCanvas(port: Port) {
  <canvas
    id="yard"
    width={yard_width * sharpness}
    height={yard_height * sharpness}
    role="img"
    aria-label="The {port.building.label} in {port.town.label}, with {tons(port.stack.pounds())} of ice"
    on.mount={await paint(element)}
  ></canvas>
}
