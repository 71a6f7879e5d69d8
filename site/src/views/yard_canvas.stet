import browser
import ../pictures/isometric { yard_height, yard_width }
import ../pictures/pen { pen_for, sharpness }
import ../pictures/yard { draw_yard }
import ../rules/port { Port }
import ../session
import ../words { tons }

fn paint(canvas: HTMLCanvasElement) {
  pen = pen_for(canvas) else return
  loop {
    seconds = await Window.next_frame() / 1000.0
    (before, port) = (session.before.port(session.town), session.company.port(session.town))
    draw_yard(pen, before, port, session.date, session.progress, seconds)
  }
}

pub view YardCanvas(port: Port) {
  <canvas
    id="yard"
    width={yard_width * sharpness}
    height={yard_height * sharpness}
    role="img"
    aria-label="The {port.building.label} in {port.town.label}, with {tons(port.stack.pounds())} of ice"
    on.mount={await paint(element)}
  ></canvas>
}
