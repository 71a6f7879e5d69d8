import ../rules/orders { crews_available, harvest }
import ../session
import ../words { tons }
import ./order_button { OrderButton }

pub view Pond() {
  var wanted = 9
  live available = crews_available(session.company, session.date)
  live affordable = min(@available, session.company.cash / orders.crew_wages)
  live crews = min(@wanted, @affordable)

  <section class="pond" aria-label="The pond">
    <h3>"The pond"</h3>
    if session.game.refusal(:cut(1)) is some(refusal) {
      <p>
        if refusal == :no_money { "You can't afford another crew." } else { {refusal.reason} }
      </p>
    } else {
      <label class="slider">
        <span>{@crews.with_noun("crew", "crews")}</span>
        <input
          type="range"
          aria-label="Crews"
          min="1"
          max={@affordable}
          value={@crews}
          on.input={@wanted = value}
        />
      </label>
      <OrderButton
        class="icy"
        order={:cut(@crews)}
        label="Cut {tons(harvest(session.company, session.date, @crews))}"
      />
    }
  </section>
}
