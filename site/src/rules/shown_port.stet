// A port as the page shows it. Its agent works as the month ends, and the page counts on that work
// for the price and the melt, but not for how the store looks.
import ./game { Game }
import ./port { Port }

pub data ShownPort {
  // The store as it lies now, with the price that this month's customers will find marked.
  port: Port,
  // The store as its agent will pack and stack it, or as it lies if he won't.
  packed: Port,
}

// These are in the order of the tabs.
pub fn shown_ports(game: Game) -> List<ShownPort> {
  minded = game.after_agents()
  game.company.ports.map(port => {
    later = minded.port(port.town)
    ShownPort {
      port: Port { ..port, market: later.market },
      packed: if later.has_agent and not later.stack.is_empty() { later } else { port },
    }
  })
}
