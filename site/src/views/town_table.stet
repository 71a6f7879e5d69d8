import browser
import extra/data_table
import ../rules/overview { TownRow, town_rows }
import ../rules/town { Town }
import ../session
import ../words { tons }
import ./agent_switch { AgentSwitch, wage_label }
import ./price_label { PriceLabel }

// The port may be a long way up the page.
action open_port(town: Town) {
  restart if running

  session.visit(town)
  await next_draw()
  tab: HTMLElement = document.element(`#port button[aria-selected="true"]`)
  tab.focus()
  Window.scroll_into_view("port")
}

pub view TownTable() {
  live columns = [
    data_table.column("town", "Town", sortable: false),
    data_table.column("in_store", "In store", sortable: false),
    data_table.column("aboard", "Aboard", sortable: false),
    data_table.column("demand", "Demand", sortable: false),
    data_table.column("pricing", "Price", sortable: false),
    data_table.column("agent", "Agent", has_data: false),
  ]
  live rows = town_rows(session.ports, session.company.ships)
  live table = data_table.table(@rows, row => Text(row.town.name), @columns)

  <section class="panel towns" aria-label="All the towns">
    <data_table.Table table={@table} label="The seven towns" cards={false}>
      view cell(row, field) { <Cell row={row} field={field}/> }
    </data_table.Table>
    <p class="muted">
      "Aboard is the ice in ships that are bound there, or at anchor there. An agent costs {wage_label}."
    </p>
  </section>
}

view Cell(row: TownRow, field: Str) {
  live town = row.town

  match field {
    "town" => <button class="link" aria-label="Open {@town.label}" on.click={open_port(@town)}>
      {@town.label}
    </button>
    "in_store" => "{tons(row.in_store)}"
    "aboard" => "{tons(row.aboard)}"
    "demand" => "{tons(row.demand)}"
    "pricing" => <PriceLabel pricing={row.pricing} town={@town}/>
    else => <AgentSwitch town={@town} aria-label="Agent in {@town.label}, {wage_label}"/>
  }
}
