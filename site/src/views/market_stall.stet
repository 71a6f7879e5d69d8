import ../rules/calendar { Date }
import ../rules/market { Pricing }
import ../rules/port { Port }
import ../rules/stack { block_pounds }
import ../rules/town { coolest_for_selling }
import ../session
import ../words { dollars, tons }
import ./price_label { PriceLabel }

table effect(pricing: Pricing) -> Str {
  :samples => "A quarter of the price. The curious try it, and the habit spreads fast."
  :fair    => "Everyone with the habit buys, and word spreads slowly."
  :dear    => "Three customers in five pay 60% more. The rest drift away."
  :closed  => "Keeps your ice for a hotter month, while customers drift away."
}

fn outlook(port: Port, date: Date) -> Text {
  if session.game.is_over() { return "The books are closed." }
  outcome = session.forecast
  if outcome.sold > 0 {
    return "This month, {tons(outcome.sold)} will sell for {dollars(outcome.takings)}."
  }

  if port.stack.is_empty() {
    best = dollars(session.game.best_price(port.town))
    return "There's no ice here. At the height of summer, a fair price is {best} a ton."
  }

  if not port.town.is_warm(date) {
    return "It's {port.town.degrees(date)}°F, and nobody wants ice below {coolest_for_selling}°F."
  }

  if port.market.pricing == :closed { return "You're keeping your ice, and selling none." }
  "Nobody here has a use for ice. Try samples."
}

pub view MarketStall(port: Port) {
  <section class="market" aria-label="The market">
    <div class="controls">
      <p id="demand">
        "Demand " <b>{tons(port.market.demand)}</b> " a month, of a possible {port.town.appetite}"
      </p>
      <progress
        aria-label="Demand"
        max={port.town.appetite * block_pounds}
        value={port.market.demand}
      ></progress>
    </div>
    <div class="segmented" role="group" aria-label="Price">
      for pricing in Pricing.all {
        refusal = session.game.refusal(:set_pricing(port.town, pricing))
        <button
          aria-pressed={port.market.pricing == pricing}
          disabled={refusal is not none}
          data-tip={refusal?.reason else effect(pricing)}
          on.click={session.give(:set_pricing(port.town, pricing))}
        >
          <PriceLabel pricing={pricing} town={port.town}/>
        </button>
      }
    </div>
    <p id="outlook" class="muted">{outlook(port, session.date)}</p>
  </section>
}
