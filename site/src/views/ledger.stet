// The years of trade, as a picture and as figures.
import browser
import extra/data_table
import ../pictures/chronicle { chronicle_height, chronicle_width, draw_chronicle }
import ../pictures/pen { pen_for, sharpness }
import ../rules/accounts { Year, yearly }
import ../session
import ../words { dollars, tons }

pub view Ledger() {
  <section class="panel ledger" aria-label="Years of trade">
    <header>
      <h2>"Years of trade"</h2>
      <dl class="figures balance">
        <div><dt>"Pounds cut"</dt><dd>{session.company.cut.with_commas()}</dd></div>
        <div><dt>"Sold"</dt><dd>{session.company.sold().with_commas()}</dd></div>
        <div><dt>"Melted"</dt><dd>{session.company.melted.with_commas()}</dd></div>
        <div><dt>"Remaining"</dt><dd>{session.company.remaining().with_commas()}</dd></div>
      </dl>
    </header>
    <div class="sideways"><Chronicle/></div>
    <p class="muted">
      "An amber ribbon is a town's demand. Each bar on it is all the cargoes that reached the town in one month: white for what arrived, and blue for what melted on the way. Past 350 tons, a bar grows wider and no taller."
    </p>
    <Accounts/>
  </section>
}

view Chronicle() {
  task paint {
    restart on session.game.books, session.game.winters

    await next_draw()
    pen = pen_for(document.element("canvas#chronicle")) else return
    draw_chronicle(pen, session.game)
  }

  <canvas
    id="chronicle"
    width={chronicle_width * sharpness}
    height={chronicle_height * sharpness}
    role="img"
    aria-label="Your ice, your cargoes and each town's demand, month by month"
  ></canvas>
}

view Accounts() {
  live columns = [
    data_table.column("year", "Year"),
    data_table.column("winter", "Winter"),
    data_table.column("cut", "Cut", numeric: true),
    data_table.column("sold", "Sold", numeric: true),
    data_table.column("melted", "Melted", numeric: true),
    data_table.column("remaining", "Remaining", numeric: true),
    data_table.column("takings", "Takings", numeric: true),
  ]
  live table = data_table.table(yearly(session.game), row => "{row.year}", @columns)

  <data_table.Table table={@table} label="Yearly accounts" cards={false} class="accounts">
    view cell(row, field) { {cell_text(row, field)} }
  </data_table.Table>
}

fn cell_text(row: Year, field: Str) -> Text {
  match field {
    "winter" => row.winter.name
    "cut" => tons(row.cut)
    "sold" => tons(row.sold)
    "melted" => tons(row.melted)
    "remaining" => tons(row.remaining)
    "takings" => dollars(row.takings)
    else => "{row.year}"
  }
}
