import ../rules/game { Game }
import ../rules/titles { title }
import ../session
import ../words { dollars, percent, tons }

fn verdict(game: Game) -> Text {
  company = game.company
  if game.is_ruined() {
    return "You have no ice left, and too little money to pay a crew."
  }

  towns = company.ports.count(port => port.market.demand > 0).with_noun("town", "towns")
  "After ten years you have {dollars(company.cash)}, and customers in {towns}. You cut "
    + "{tons(company.cut)} of winter, sold {percent(company.sold(), company.cut)} of it, and lost "
    + "{percent(company.melted, company.cut)} to the warm air."
}

pub view Ending() {
  <section class="ending" aria-label="The end" tabindex="-1" autofocus>
    <h2>{title(session.game)}</h2>
    <p>{verdict(session.game)}</p>
    <button on.click={session.start_over()}>"Play again"</button>
  </section>
}
