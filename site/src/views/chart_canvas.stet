import browser
import ../pictures/chart { draw_chart }
import ../pictures/geography { chart_height, chart_width, town_near }
import ../pictures/pen { pen_for, sharpness }
import ../rules/town { Town }
import ../session

fn town_under(event: PointerEvent) -> Town? {
  town_near((event.x * chart_width / event.width, event.y * chart_height / event.height))
}

pub view ChartCanvas() {
  var is_over_town = false

  task paint {
    restart on session.game, session.town, session.progress

    await next_draw()
    pen = pen_for(document.element("canvas#chart")) else return
    draw_chart(pen, session.before, session.company, session.date, session.town, session.progress)
  }

  // The port's tabs and the list of ships give the same facts and choices without a pointer.
  <canvas
    id="chart"
    width={chart_width * sharpness}
    height={chart_height * sharpness}
    role="presentation"
    class.over-town={@is_over_town}
    on.pointermove={@is_over_town = town_under(event) is not none}
    on.click={if town_under(event) is some(town) { session.visit(town) }}
  ></canvas>
}
